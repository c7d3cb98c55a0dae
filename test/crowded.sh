#!/bin/sh
# Surveys a folder of 20,000 look-alikes, and then a folder of the names that it suggests.
set -eu

cat > shop.json <<'END'
{"cutting_extensions": ["nc"], "machines": [
  {"name": "mill", "columns": 8, "upper_case": true, "max_name_length": 28},
  {"name": "router", "columns": 16, "cut_mark": "~", "extension_style": "kept"}
]}
END

mkdir jobs renamed
awk 'BEGIN {
  for (pattern = 4000; pattern < 4500; pattern++)
    for (revision = 1; revision <= 20; revision++) {
      printf "jobs/pump_housing_P%d_cope_rev%d.nc\n", pattern, revision
      printf "jobs/pump_housing_P%d_drag_rev%d.nc\n", pattern, revision
    }
}' | while read -r path; do : > "$path"; done

code=0
"$PROGRAM" survey shop.json jobs > report || code=$?
test "$code" = 1

sed -n 's/.* -> //p' report | while read -r name; do : > "renamed/$name"; done
test "$(ls renamed | wc -l)" = 20000
"$PROGRAM" survey shop.json renamed > report
test "$(cat report)" = "No risks found"
