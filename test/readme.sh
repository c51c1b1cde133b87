#!/bin/sh
# Runs README.md's sh blocks in turn, and compares what they print with its text blocks.
set -eu
project=$(dirname "$0")/..

blocks_of() {
  awk -v kind="$1" '/^```/ { is_inside = $0 == "```" kind; next } is_inside' "$project/README.md"
}

# The program is already built, so this takes the place of the block that builds it.
mkdir demo tmp
cp "$project"/demo/*.csv demo
ln -s "$PROGRAM" tmp/shrimp

blocks_of text > expected
[ -s expected ]

# An answer that isn't Yes exits with 1, so only what's printed counts.
blocks_of sh | grep -v '^stet build' | sh > printed 2>&1 || true
diff expected printed
