#!/bin/sh
# Tests the output and exit codes of the built program, $PROGRAM. It runs in an empty folder.
set -eu

# Runs a command, saves what it prints in the files out and err, and checks its exit code.
expect_exit() {
  expected_code=$1
  shift
  code=0
  "$@" > out 2> err || code=$?
  if [ "$code" != "$expected_code" ]; then
    echo "$*: expected exit code $expected_code, but got $code: $(cat err)"
    exit 1
  fi
}

expect_text() {
  grep -qF -- "$2" "$1" || { echo "expected '$2' in $1, but got: $(cat "$1")"; exit 1; }
}

printf 'WP-1\tworking\nWP-2\tdry\n' > wells.tsv
expect_exit 0 "$PROGRAM" init hq
expect_exit 0 "$PROGRAM" load hq wells.tsv
expect_exit 0 "$PROGRAM" list hq
diff wells.tsv out

"$PROGRAM" list hq | sed s/dry/mended/ | "$PROGRAM" load hq - > out
expect_text out '1 changed, 1 unchanged'

# This listing is longer than a pipe holds, and its reader edits the store before it reads on.
expect_exit 0 "$PROGRAM" init large
seq 100000 199999 | awk '{ print "WP-" $1 "\tdry" }' | "$PROGRAM" load large - > out
"$PROGRAM" list large | {
  read -r key _
  expect_exit 0 timeout 20 "$PROGRAM" put large "$key" mended
  [ "$(wc -l)" -eq 99999 ]
}

expect_exit 1 "$PROGRAM" get hq WP-3
expect_exit 3 "$PROGRAM" list missing
expect_text err 'no such file or folder'

expect_exit 3 sh -c '"$PROGRAM" list hq > /dev/full'
expect_text err 'standard output'

expect_exit 0 "$PROGRAM" --help
expect_text out usage
