#!/bin/sh
# Takes setup sheets along on a real disk.
set -eu
. "$(dirname "$0")/helpers.sh"

describe() {
  echo '{"cutting_extensions": ["nc", "tap"], "sheet_extensions": ["pdf"], "machines": ['"$1"']}'
}

describe '{"name": "mill", "columns": 12, "extensions": ["nc"]}' > sheets.json

# A sheet is left if it's a link, if a link leads to it, or if a pipe has its new name.
mkdir odd
for part in cope core drag side; do : > "odd/4471_housing_$part.nc"; done
for part in cope drag side; do echo "$part" > "odd/4471_housing_$part.pdf"; done
ln -s 4471_housing_cope.pdf odd/4471_housing_core.pdf
mkfifo odd/drag_4471_housing.pdf
state odd > before
expect_end 1 'Renamed 5' apply sheets.json odd odd-sheets.journal
test "$(grep -c "pdf: left, since it can't follow its cutting file" out)" = 3
test "$(cat odd/4471_housing_core.pdf odd/side_4471_housing.pdf | xargs)" = 'cope side'
expect_end 0 'Restored 5' undo odd odd-sheets.journal
state odd | cmp before -

# A folder of 10,000 cutting files and their sheets is split into 500, and put back.
mkdir paired
awk 'BEGIN {
  for (pattern = 1; pattern <= 500; pattern++)
    for (revision = 1; revision <= 20; revision++)
      printf "paired/104471-%04d_housing_cope_r%d\n", pattern, revision
}' | while read -r stem; do : > "$stem.nc"; : > "$stem.pdf"; done
state paired > before
expect_end 0 'Renamed 20000' apply sheets.json paired paired.journal --split
find paired -name '*.nc' | sed 's/nc$/pdf/' | sort > wanted
find paired -name '*.pdf' | sort | cmp wanted -
expect_end 0 'Restored 20000' undo paired paired.journal
state paired | cmp before -

# Each of 10,000 sheets would sort ahead of a cutting file on the mill, which has room for 99.
describe '{"name": "saw", "columns": 12, "extensions": ["tap"]},
  {"name": "mill", "columns": 80, "extensions": ["nc", "pdf"], "max_rows": 100}' > rows.json
mkdir ahead
: > ahead/sprue.nc
seq 10000 19999 | while read -r pattern; do
  : > "ahead/wide_housing_$pattern.tap"
  : > "ahead/wide_housing_$pattern.pdf"
done
expect_end 1 'Renamed 10099' apply rows.json ahead ahead.journal
test "$(grep -c "left, since it can't follow" out)" = 9901
"$PROGRAM" show rows.json ahead --machine mill > out
grep -q '|  sprue.nc$' out
