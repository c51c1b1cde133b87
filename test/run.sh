#!/bin/sh
# Tries the built program, $PROGRAM, on the files in demo/. It runs in an empty folder.
set -eu
demo=$(dirname "$0")/../demo

# Runs the program, saves what it prints in the file out, and checks its exit code.
expect_exit() {
  expected_code=$1
  shift
  code=0
  "$PROGRAM" "$@" > out 2>&1 || code=$?
  if [ "$code" != "$expected_code" ]; then
    echo "$*: expected exit code $expected_code, but got $code: $(cat out)"
    exit 1
  fi
}

expect_text() {
  grep -qF -- "$1" out || { echo "expected '$1', but got: $(cat out)"; exit 1; }
}

expect_exit 0 balance "$demo" --on 2026-07-01
expect_text 'ASC     whole     9500.000'

expect_exit 2 balance missing
expect_text 'no such file or folder'
