#!/bin/sh
# Draws maps of many kinds with the built program. The checksums are of the files that its first
# version wrote, which did everything the plain way.
set -eu

while read -r checksum arguments; do
  "$PROGRAM" $arguments -o map.png
  if [ "$(cksum < map.png | cut -d ' ' -f 1)" != "$checksum" ]; then
    echo "this map's file has changed: $arguments"
    exit 1
  fi
done <<MAPS
4207095953 a --size 2
1768523060 b --size 17 --grid hex --cells 3
19902631 c --size 33 --octaves 1 --grid square --cells 100
1959263164 d --size 257 --octaves 20 --coast shattered --peaks towering
2362746292 e --size 999 --octaves 5 --coast smooth --peaks flat --grid square --cells 7
271477296 f --size 1000 --grid hex --cells 9000000000000000000
2752380485 g --size 2000 --coast ragged --mountains north --grid hex
2204614278 h --size 2000 --coast shattered --mountains center --peaks hills --grid square
318845278 i --size 5003 --octaves 12 --coast ragged --peaks towering --grid hex --cells 1
MAPS
