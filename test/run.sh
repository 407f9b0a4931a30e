#!/bin/sh
# Tests the output and exit codes of the built program, $PROGRAM. It runs in an empty folder.
set -eu

# Runs a command, saves what it prints in the files out and err, and checks its exit code.
expect_exit() {
  expected_code=$1
  shift
  code=0
  "$@" > out 2> err || code=$?
  if [ "$code" != "$expected_code" ]; then
    echo "$*: expected exit code $expected_code, but got $code: $(cat err)"
    exit 1
  fi
}

printf 'hole,from_mm,to_mm,domain\nA,0,400,granite\nA,400,1000,fault\n' > domains
printf 'hole,run_from_mm,run_to_mm,piece_from_mm,piece_to_mm\nA,0,1000,350,500\n' > pieces
printf 'domain,rqd_percent,sound_mm,total_mm,runs\nfault,25.0,150,600,1\ngranite,0.0,0,400,1\n' > expected
expect_exit 0 "$PROGRAM" domains pieces
diff expected out

expect_exit 1 "$PROGRAM" domains pieces pieces
test ! -s out
grep -q 'overlap' err

expect_exit 2 "$PROGRAM" domains missing
grep -q 'no such file or folder' err

if [ -w /dev/full ]; then
  expect_exit 3 sh -c '"$PROGRAM" domains pieces > /dev/full'
fi
