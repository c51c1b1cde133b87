#!/bin/sh
# Tries the built program on the files in demo/.
set -eu
. "$(dirname "$0")/helpers.sh"
demo=$(dirname "$0")/../demo

expect_exit 0 balance "$demo" --on 2026-07-01
expect_line 'ASC     whole     9500\.000'

expect_exit 1 check "$demo" BAP peeled 3000 --on 2026-07-01
expect_line 'Buy: 269\.233 kg whole'

expect_exit 0 journal "$demo" --on 2026-07-01
expect_line '2026-06-15,W1,repaid,BAP,whole,2500\.000,D2'

expect_exit 2 balance missing
expect_line 'no such file or folder'
