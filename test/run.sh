#!/bin/sh
# Runs the built program, $PROGRAM, in an empty folder.
set -eu

"$PROGRAM" --help | grep -q usage

# A file and a pipe get the same bytes.
"$PROGRAM" skull --size 300 -o map.png
"$PROGRAM" skull --size 300 -o - | cmp - map.png

# Runs that write one file at once leave a whole map.
"$PROGRAM" other --size 300 -o other.png
"$PROGRAM" skull --size 300 -o shared.png &
first=$!
"$PROGRAM" other --size 300 -o shared.png
wait "$first"
cmp -s shared.png map.png || cmp shared.png other.png

# A link stays a link, and what isn't a plain file is written where it is.
ln -s linked.png link.png
"$PROGRAM" skull --size 300 -o link.png
test -L link.png
cmp linked.png map.png
"$PROGRAM" skull --size 300 -o /dev/null
"$PROGRAM" skull --size 300 -o /dev/stdout | cmp - map.png
mkfifo pipe
"$PROGRAM" skull --size 300 -o pipe &
cmp pipe map.png
wait $!

# A pipe gets a larger map in several batches.
"$PROGRAM" skull --size 1100 -o large.png
"$PROGRAM" skull --size 1100 -o - | cmp - large.png

# A run that's out of room partway through says so, and leaves just what was there.
mkdir full
cp map.png full/old.png
ln -s old.png full/link.png
for name in old.png link.png new.png; do
  code=0
  (ulimit -f 400 && exec "$PROGRAM" skull -o "full/$name") 2> message || code=$?
  test "$code" = 1
  grep -q "too large" message
  cmp full/old.png map.png
  test "$(ls -A full | tr '\n' ' ')" = "link.png old.png "
done
