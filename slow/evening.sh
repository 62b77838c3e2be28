#!/bin/sh
# Times a game master's evening of maps: 48 at 2,000 pixels, and then a poster.
#     slow/evening.sh PROGRAM FOLDER
# To compare two builds, give each its own folder, and then run `diff -r` on those.
set -eu

program=$1
folder=$2
mkdir -p "$folder"

now_ms() { echo $(($(date +%s%N) / 1000000)); }

start=$(now_ms)
number=0
set -- north south center east northwest southeast west northeast southwest
for coast in smooth natural ragged shattered; do
  for peaks in flat hills high towering; do
    for grid in "" --grid=square --grid=hex; do
      "$program" "isle $number" --coast $coast --peaks $peaks --mountains "$1" $grid \
        -o "$folder/$number.png"
      number=$((number + 1))
      set -- "$@" "$1"
      shift
    done
  done
done

middle=$(now_ms)
"$program" poster --size 10800 --octaves 10 --coast ragged --mountains north \
  --grid hex --cells 36 -o "$folder/poster.png"
end=$(now_ms)
echo "maps $((middle - start)) ms, poster $((end - middle)) ms, in all $((end - start)) ms"
