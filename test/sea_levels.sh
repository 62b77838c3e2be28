#!/bin/sh
# Raises and lowers the sea with the built program. The keys came from the owner.
set -eu

expected=$(dirname "$0")/expected

key_is() {
  file=$1
  shift
  "$PROGRAM" "$@" --key - > key.csv
  diff "$file" key.csv
}

isles="1742 --coast shattered --grid hex --cells 10"
key_is "$expected/1742-flood.csv" $isles --sea-level 1000
key_is "$expected/1742-ebb.csv" $isles --sea-level -300
key_is "$expected/skull-rock-flood.csv" "Skull Rock" --mountains north --coast ragged \
  --grid square --cells 8 --sea-level 300 --size 320 --labels -o map.png

# Lull's summit is 2,096 feet high. Once it's drowned, the map is still drawn.
lull="Lull --coast smooth --peaks flat --grid hex --cells 2"
echo cell,terrain,land,summit,water,isle > drowned.csv
echo 0101,forest,1,2096,sea,1 | cat drowned.csv - > summit.csv
key_is "$expected/lull.csv" $lull --sea-level 0
key_is summit.csv $lull --sea-level 2095
key_is drowned.csv $lull --sea-level 2096 --size 200 -o drowned.png
test -s drowned.png

"$PROGRAM" $lull -o usual.png
"$PROGRAM" $lull --sea-level 0 -o - | cmp - usual.png
