#!/bin/sh
# Writes keys of the real size with the built program. Those in expected/ came from the owner.
set -eu

expected=$(dirname "$0")/expected

key_is() {
  name=$1
  shift
  "$PROGRAM" "$@" --key - > key.csv
  diff "$expected/$name.csv" key.csv
}

key_is skull-rock "Skull Rock" --mountains north --coast ragged --grid hex --cells 8
key_is skull-rock "Skull Rock" --mountains north --coast ragged --grid hex --cells 8 \
  --size 320 --labels -o map.png
key_is 1742 1742 --coast shattered --peaks towering --grid hex --cells 16
key_is 1742-hills 1742 --peaks hills --grid hex --cells 14
key_is 468688 468688 --mountains north --octaves 6 --grid square --cells 7
for size in 2 2000 16777216; do
  key_is lull Lull --coast smooth --peaks flat --grid hex --cells 2 --size $size
done

# A cell of lake alone, the usual 25 cells, lines through pixels' centers, and both ends of the sea.
key_is 48-lake 48 --coast shattered --mountains center --octaves 2 --grid hex --cells 16
spire="Spire --peaks towering --mountains center"
key_is spire-highest-sea $spire --grid hex --sea-level 9000
key_is spire-squares $spire --grid square --cells 32 --sea-level 8000
key_is spire-lowest-sea Spire --octaves 20 --mountains southwest --grid hex --cells 3 \
  --sea-level -9000

# It exits with this code and these words, prints nothing, and leaves the files as they were.
stops() {
  code=$1 words=$2 found=0
  shift 2
  (cd files && "$PROGRAM" Lull --size 50 "$@") > printed 2> message || found=$?
  test "$found" = "$code"
  grep -q -e "$words" message
  test ! -s printed
  test "$(ls -A files)" = "$names"
  test "$(cat files/old.png files/old.csv)" = "$(printf 'map\nkey')"
}

mkdir files files/folder
echo map > files/old.png
echo key > files/old.csv
ln files/old.png files/hard
ln -s old.png files/link
ln -s new files/link-to-nothing
ln -s . files/here
names=$(ls -A files)

stops 2 --grid --key -
stops 2 80 --grid hex --cells 81 --key -

# The last one is where `stops` sends standard output.
for pair in "- -" "old.png link" "old.png hard" "new here/new" "new link-to-nothing" \
  "- /dev/stdout" "- /dev/fd/1" "- ../printed"; do
  set -- $pair
  stops 2 "same place" --grid hex -o "$1" --key "$2"
  stops 2 "same place" --grid hex -o "$2" --key "$1"
done

for bad in folder lost/new old.csv/new; do
  for good in old.png link new -; do
    stops 1 "$bad" --grid hex -o "$good" --key "$bad"
    stops 1 "$bad" --grid hex -o "$bad" --key "$good"
  done
done

# Each may go to a file or a pipe, and the key doesn't change the map.
lull="Lull --coast smooth --peaks flat --grid hex --cells 2 --size 300"
"$PROGRAM" $lull -o alone.png
"$PROGRAM" $lull -o - --key beside.csv | cmp - alone.png
cmp beside.csv "$expected/lull.csv"
"$PROGRAM" $lull -o beside.png --key - | cmp - "$expected/lull.csv"
cmp beside.png alone.png

# A map that runs out of room partway through leaves the old key too.
(ulimit -f 4 && stops 1 "too large" --grid hex -o old.png --key old.csv)
