#!/bin/sh
# Tries the built program, $PROGRAM, on the files in demo/. It runs in an empty folder.
set -eu
demo=$(dirname "$0")/../demo

# Runs the program, saves what it prints in the file out, and checks its exit code.
expect_exit() {
  expected_code=$1
  shift
  code=0
  "$PROGRAM" "$@" > out 2>&1 || code=$?
  if [ "$code" != "$expected_code" ]; then
    echo "$*: expected exit code $expected_code, but got $code: $(cat out)"
    exit 1
  fi
}

expect_text() {
  grep -qF -- "$1" out || { echo "expected '$1', but got: $(cat out)"; exit 1; }
}

expect_exit 0 balance "$demo" --on 2026-07-01
expect_text 'ASC     whole     9500.000'

expect_exit 1 check "$demo" BAP peeled 3000 --on 2026-07-01
expect_text 'Buy: 269.233 kg whole'

expect_exit 0 journal "$demo" --on 2026-07-01
expect_text '2026-06-15,W1,repaid,BAP,whole,2500.000,D2'

expect_exit 2 balance missing
expect_text 'no such file or folder'
