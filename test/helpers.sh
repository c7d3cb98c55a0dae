# Helpers for the scripts that change a tree. This has no #! line, so it isn't run as a test.

# Runs the program, and checks its exit code and its last line.
expect_end() {
  expected="$1 $2"
  shift 2
  code=0
  "$PROGRAM" "$@" > out || code=$?
  test "$code $(tail -n 1 out)" = "$expected" || { echo "$*: exit $code: $(tail out)"; exit 1; }
}

# Prints each path in a tree, with its inode, its kind and its modification time.
state() {
  find "$1" -printf '%p %i %y %T@\n' | LC_ALL=C sort
}
