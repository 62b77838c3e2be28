#!/bin/sh
# Runs the built program, $PROGRAM, in an empty folder.
set -eu

"$PROGRAM" --help | grep -q usage

# A file and a pipe get the same bytes.
"$PROGRAM" skull --size 300 -o map.png
"$PROGRAM" skull --size 300 -o - | cmp - map.png

# Runs that write one file at once leave a whole map.
"$PROGRAM" other --size 300 -o other.png
"$PROGRAM" skull --size 300 -o shared.png &
first=$!
"$PROGRAM" other --size 300 -o shared.png
wait "$first"
cmp -s shared.png map.png || cmp shared.png other.png
