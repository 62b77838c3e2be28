#!/bin/sh
# Writes keys of the real size with the built program. Those in expected/ came from the owner.
set -eu

expected=$(dirname "$0")/expected

# key_is NAME ARGUMENTS… prints the key that's in expected/NAME.csv.
key_is() {
  name=$1
  shift
  "$PROGRAM" "$@" --key - > key.csv
  diff "$expected/$name.csv" key.csv
}

key_is skull-rock "Skull Rock" --mountains north --coast ragged --grid hex --cells 8
key_is 1742 1742 --coast shattered --peaks towering --grid hex --cells 16
key_is 1742-hills 1742 --peaks hills --grid hex --cells 14
key_is 468688 468688 --mountains north --octaves 6 --grid square --cells 7

# This one has a cell of lake alone.
key_is 48-lake 48 --coast shattered --mountains center --octaves 2 --grid hex --cells 16

# Neither --size nor a labeled map changes the key.
lull="Lull --coast smooth --peaks flat --grid hex --cells 2"
for size in 2 2000 16777216; do
  key_is lull $lull --size $size
done
key_is skull-rock "Skull Rock" --mountains north --coast ragged --grid hex --cells 8 \
  --size 320 --labels -o map.png

# Floods and ebbs.
isles="1742 --coast shattered --grid hex --cells 10"
key_is 1742-flood $isles --sea-level 1000
key_is 1742-ebb $isles --sea-level -300
key_is skull-rock-flood "Skull Rock" --mountains north --coast ragged --grid square --cells 8 \
  --sea-level 300 --size 320 --labels -o map.png

# Both ends of --sea-level. The first has the usual 25 cells.
spire="Spire --peaks towering --mountains center"
key_is spire-highest-sea $spire --grid hex --sea-level 9000
key_is spire-lowest-sea Spire --octaves 20 --mountains southwest --grid hex --cells 3 \
  --sea-level -9000

# These lines go through pixels' centers.
key_is spire-squares $spire --grid square --cells 32 --sea-level 8000

# Lull's summit is 2,096 feet high. Once it's drowned, the map is still drawn.
key_is lull-summit $lull --sea-level 2095
key_is lull-drowned $lull --sea-level 2096 --size 200 -o drowned.png
test -s drowned.png

# --sea-level 0 is the same as none, for the key and for its map.
key_is lull $lull --sea-level 0
"$PROGRAM" $lull -o usual.png
"$PROGRAM" $lull --sea-level 0 -o - | cmp - usual.png
