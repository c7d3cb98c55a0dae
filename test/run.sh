#!/bin/sh
# Tests the output and exit codes of the built program, $PROGRAM. It runs in an empty folder.
set -eu

# Runs a command, saves what it prints in the files out and err, and checks its exit code.
expect_exit() {
  expected_code=$1
  shift
  code=0
  "$@" > out 2> err || code=$?
  if [ "$code" != "$expected_code" ]; then
    echo "$*: expected exit code $expected_code, but got $code: $(cat err)"
    exit 1
  fi
}

expect_text() {
  grep -qF -- "$2" "$1" || { echo "expected '$2' in $1, but got: $(cat "$1")"; exit 1; }
}

echo '{"cutting_extensions": ["nc"], "machines": [{"name": "mill", "columns": 8}]}' > shop.json
mkdir jobs
echo X1 > jobs/4471_housing_r9.nc

expect_exit 0 "$PROGRAM" show shop.json jobs
expect_text out '|4471_hou|  4471_housing_r9.nc'

expect_exit 2 "$PROGRAM" show shop.json missing
expect_text err 'no such file or folder'

expect_exit 0 "$PROGRAM" --help
expect_text out usage

# Names needn't be UTF-8, and mustn't be able to forge a line or drive the terminal.
echo X2 > "jobs/4471_housing_$(printf '\377\n\033')x.nc"
expect_exit 1 "$PROGRAM" survey shop.json jobs
expect_text out '1. Rows look alike, and their contents differ'
expect_text out '4471_housing_\xff\x0a\x1bx.nc'

# Links are compared by what they lead to. A pipe or a loop of links doesn't hang the survey.
mkdir linked
echo X1 > linked/5120_bonnet.nc
ln linked/5120_bonnet.nc linked/5120_bonnet_hard.nc
ln -s 5120_bonnet.nc linked/5120_bonnet_soft.nc
ln -s . linked/loop
mkfifo linked/5120_bonnet_pipe.nc
ln -s linked share
ls -lR --full-time linked > before
expect_exit 1 "$PROGRAM" survey shop.json share
expect_text out '1 risk,'
expect_text out '1. Rows look alike, but their contents are identical'
ls -lR --full-time linked | diff before -

# A link out of the tree isn't followed, and the survey says that it's incomplete.
cp linked/5120_bonnet.nc outside.nc
ln -s ../outside.nc linked/5120_bonnet_outside.nc
expect_exit 3 "$PROGRAM" survey shop.json linked
expect_text out "1. Rows look alike, and their contents couldn't be compared"
expect_text out '5120_bonnet_outside.nc: access is denied'

# Nor are two folders called identical if such a link may lead to more cutting files in one.
mkdir -p partly/valve_bodies_new partly/valve_bodies_old
cp outside.nc partly/valve_bodies_new
cp outside.nc partly/valve_bodies_old
ln -s ../../jobs partly/valve_bodies_new/more
expect_exit 3 "$PROGRAM" survey shop.json partly
expect_text out "1. Rows look alike, and their contents couldn't be compared"

# The disk's order is the one that `ls -U` shows.
sed 's/"columns"/"order": "disk", "columns"/' shop.json > unsorted.json
mkdir stick
for name in q c x a m f; do : > "stick/$name.nc"; done
ls -U stick > stored
expect_exit 0 "$PROGRAM" show unsorted.json stick
sed -n 's/.*|  //p' out | diff stored -

# Large files that differ only in their last byte.
mkdir large
truncate -s 50M large/6000_finish_a.nc large/6000_finish_b.nc
printf a >> large/6000_finish_a.nc
printf b >> large/6000_finish_b.nc
expect_exit 1 "$PROGRAM" survey shop.json large
expect_text out '1. Rows look alike, and their contents differ'

# Files whose paths are too long for one system call are still compared.
levels=$(for level in 1 2 3 4 5 6 7 8 9 10; do printf '%0250d/' "$level"; done)
mkdir -p "deep/$levels" "deeper/$levels"
cp linked/5120_bonnet.nc linked/5120_bonnet_hard.nc "deeper/$levels"
mv deeper "deep/$levels"
expect_exit 1 "$PROGRAM" survey shop.json deep
expect_text out '1. Rows look alike, but their contents are identical'
rm -r deep
