#!/bin/sh
# Runs apply and undo on a real disk.
set -eu
. "$(dirname "$0")/helpers.sh"

echo '{"cutting_extensions": ["nc"], "machines": [{"name": "mill", "columns": 12}]}' > shop.json

# Names needn't be UTF-8. Links go on working, even an absolute one by another path to the top.
mkdir -p jobs/customer_acme_pumps jobs/customer_acme_valves
for part in cope drag "$(printf 'x\377\n"')"; do
  echo "$part" > "jobs/customer_acme_pumps/4471_housing_$part.nc"
done
ln -s jobs share
ln -s "$(pwd -P)/share/customer_acme_pumps/4471_housing_cope.nc" jobs/customer_acme_valves/a.nc
state jobs > before
expect_end 1 'Would rename 3' apply shop.json share odd.journal --dry-run
state jobs | cmp before -
expect_end 1 'Renamed 3' apply shop.json share odd.journal
test "$(cat jobs/valves_customer_acme/a.nc)" = cope
expect_end 0 'Restored 3' undo jobs odd.journal
state jobs | cmp before -

# A file that takes an old name isn't mistaken for the one that had it, whose inode it may get.
mkdir edited
for part in cope drag; do echo X1 > "edited/4471_housing_$part.nc"; done
sleep 1
expect_end 0 'Renamed 2' apply shop.json edited edited.journal
sed -i s/1/2/ edited/cope_4471_housing.nc
echo X3 > edited/4471_housing_cope.nc
expect_end 1 'Restored 1' undo edited edited.journal
test "$(head -n 1 out)" = 'cope_4471_housing.nc: not restored'

# A folder of 20,000 files is split into 500, and put back.
mkdir crowded
awk 'BEGIN {
  for (pattern = 1; pattern <= 500; pattern++)
    for (revision = 1; revision <= 20; revision++) {
      printf "crowded/104471-%04d_housing_cope_r%d.nc\n", pattern, revision
      printf "crowded/104471-%04d_housing_drag_r%d.nc\n", pattern, revision
    }
}' | while read -r path; do : > "$path"; done
state crowded > before
expect_end 0 'Renamed 20000' apply shop.json crowded crowded.journal --split
expect_end 0 'No risks found' survey shop.json crowded
expect_end 0 'Restored 20000' undo crowded crowded.journal
state crowded | cmp before -

# Each of 10,000 old revisions would take a row that those before it gave up, so all are left.
cat > short.json <<'END'
{"cutting_extensions": ["nc", "tap"], "machines": [
  {"name": "mill", "columns": 12, "extensions": ["nc"], "max_name_length": 32, "max_rows": 1}
]}
END
mkdir outdated
seq 10000 19999 | while read -r pattern; do
  : > "outdated/${pattern}_pump_housing_cope_rough_r9.nc"
  : > "outdated/${pattern}_pump_housing_cope_rough_r10.tap"
done
expect_end 1 'Renamed 0' apply short.json outdated outdated.journal
test "$(grep -c 'r9.nc: left, since mill would show this old revision' out)" = 10000

# A router shortens the later revisions' names, and a second run still leaves all 10,000.
cat > two.json <<'END'
{"cutting_extensions": ["nc", "tap"], "machines": [
  {"name": "mill", "columns": 12, "extensions": ["nc"], "max_name_length": 32},
  {"name": "router", "columns": 24, "max_name_length": 32}
]}
END
expect_end 1 'Renamed 10000' apply two.json outdated first.journal
expect_end 1 'Renamed 0' apply two.json outdated second.journal
test "$(grep -c 'r9.nc: left, since mill would show this old revision' out)" = 10000
