# Notes

## Open questions
None.

## Rules that must always hold
1. The same seed and wishes always bring back the same island, and the same map and key to the byte. Asking for a key doesn't change the map.
2. There's open sea all the way around my map's border, at every sea level.
3. The vector code's heights are exactly those of the plain point-by-point version.
4. I get an island that I can play on, with the mountains and the coast that I wished for, unless I ask for a flood that drowns it.
5. Water looks like water, and land like land, however it's shaded.
6. It's the same island at every sea level: raising the sea never turns water into land, and `--sea-level 0` is the same as none.
7. The key tells the truth about the map. The two agree on what's land and what's water, every pixel of land counts in exactly one line, under the name that its cell has on the map, and the key is the same at every `--size`.
8. Exit 0 means that each output holds just what I asked for there, whole, and the map opens in any picture viewer that can hold its size. A run that fails doesn't spoil a file that I had. If either output can't be opened, the run exits with 1, and neither gets a byte. A descriptor that wasn't open when I started the command can't be opened, whatever its number.
9. A map 2,000 pixels square with eight octaves is ready in seconds, and a key in under a second.

## Other rules
### The island
- A seed is taken exactly as it's typed, so `Skull` and `skull`, or `7` and `07`, are different islands.
- `--octaves` counts as a wish. More of them add detail, and leave the island's broad shape.
- Open sea is the deepest water, with no land or shallows in it.
- On about one island in 170, the mountains lie nearer to the next compass point than to the wished one. They stay so, since keeping every seed's island matters more.
- The land swells under the mountains, so `--mountains` moves the coast a little, even with `--peaks flat`.
- A map of only a few pixels may show no land.
- The sun is in the northwest, and only land is shaded.
- The limits on `--size` and `--octaves` are where 32-bit floats run out of precision.

### The sea level
- Water's color goes by how far its bed is from the surface to the sea floor, at -10,000 feet. So the open sea has the same color at every sea level, and the shallows span fewer feet as the sea falls.
- The sea bed is steeper than the lowlands, so it looks rugged once it's bared. Near -9000, the shore may run straight where the ground sinks toward the map's edges.
- `--sea-level` reads its number as the other options do, so `+300` and `0300` are 300.

### The grid and its labels
- A grid covers the sea too, and starts at the northwest corner. Hexes stand on a point. `--cells` without `--grid` is refused.
- A grid's lines are a thousandth of the map wide, or a tenth of a cell if that's less, but never under a pixel.
- Without `--key` or `--labels`, a grid's cells may be of any size. Those under about 3 pixels only tint the map.
- A cell that the map's edge cuts has only its pixels that are on the map, and the key's `land` is a share of those.
- A name is dark with a pale rim, in browns on land and in blues on water, so rule 5 holds under it too. The rim counts as part of the name, so it also keeps off the lines and the outer 1%.
- A cell keeps its name and its line in the key even if its label is left off.

### The outputs
- A file that's already there is replaced.
- The key's file is opened first and written last, so no key is printed or saved for a map that failed.
- The map and the key go to the same place if their names lead to one file, however they're spelled or linked. `-` counts as wherever standard output goes. Two new names that differ only in case count as two places, even on a disk that ignores case.
- A standard output or error that's open only for reading counts as closed. A closed one is no place at all, so it's never the same place as the other output, except in `-o - --key -`.
- /dev/null takes an output only by that name, or as standard output or error. By way of any other descriptor or link, it can't be opened.
