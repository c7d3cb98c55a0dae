#!/bin/sh
# Surveys one job that's in 10,000 folders. Each hidden file is near just one of the shown ones.
set -eu

cat > shop.json <<'END'
{"cutting_extensions": ["nc", "tap"], "machines": [
  {"name": "mill", "columns": 40, "extensions": ["nc"]}
]}
END

seq 5000 | tr 0-9 a-j | sed 's|^|jobs/customer_|' > folders
sed 's|$|/new|' folders | xargs mkdir -p
while read -r folder; do
  : > "$folder/4471_r9.nc"
  : > "$folder/new/4471_r10.tap"
done < folders
mkdir jobs/drag
: > jobs/drag/4471_r11.nc

code=0
"$PROGRAM" survey shop.json jobs > report || code=$?
test "$code" = 1
test "$(grep -c 'An old revision shows' report)" = 5000
test "$(grep '4471_r9.nc' report | sort -u | wc -l)" = 5000
