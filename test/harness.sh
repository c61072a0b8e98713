# What the shell scripts have in common. Each runs the built program, $PROGRAM, in an empty folder.
set -eu

framex() { "$PROGRAM" "$@"; }

# expect_exit CODE COMMAND...
# What the command prints is left in the files out and err.
expect_exit() {
  expected_code=$1
  shift
  code=0
  "$@" > out 2> err || code=$?
  if [ "$code" != "$expected_code" ]; then
    echo "$*: expected exit code $expected_code, but got $code: $(cat err)"
    exit 1
  fi
}

# double FILE TIMES
double() {
  for _ in $(seq "$2"); do cat "$1" "$1" > twice; mv twice "$1"; done
}
