#!/bin/sh
# Tests the output and exit codes of the built program, $PROGRAM. It runs in an empty folder.
set -eu

# Runs a command, saves what it prints in the files out and err, and checks its exit code.
expect_exit() {
  expected_code=$1
  shift
  code=0
  "$@" > out 2> err || code=$?
  if [ "$code" != "$expected_code" ]; then
    echo "$*: expected exit code $expected_code, but got $code: $(cat err)"
    exit 1
  fi
}

expect_text() {
  grep -qF -- "$2" "$1" || { echo "expected '$2' in $1, but got: $(cat "$1")"; exit 1; }
}

cat > stale.litmus <<'END'
shared x
thread t { write x 1  r = read x }
forbid r == 0
END
echo 'acyclic po | rf | co | fr as sequential' > strong.model
echo '# no rules' > weak.model

expect_exit 0 "$PROGRAM" stale.litmus strong.model
expect_text out 'The forbidden result is EXCLUDED'

expect_exit 1 "$PROGRAM" stale.litmus weak.model
expect_text out 'The forbidden result is ALLOWED'

echo 'acyclic po* as typo' > empty.model
expect_exit 4 "$PROGRAM" stale.litmus empty.model
expect_text out 'the model allows no graph at all'

expect_exit 2 "$PROGRAM" missing.litmus weak.model
expect_text err 'no such file or folder'

if [ -c /dev/full ]; then
  expect_exit 3 sh -c '"$PROGRAM" stale.litmus strong.model > /dev/full'
  expect_text err 'the output is incomplete'
fi

expect_exit 0 "$PROGRAM" --help
expect_text out usage
