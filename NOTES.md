# Notes

## Open questions
- SPEC.md doesn't say how much "open sea" is. Here it's the deepest water, with no land or shallows in it, over at least the outer 1% of the map on each side.
- SPEC.md doesn't say how far toward their side the mountains have to be. On about one island in 170, the highest 2% of the map lies nearer to the next compass point than to the wished one, as with `468688 --mountains north`, where it's in the northeast. They're left so, since a mend would change every seed's island.
- Should a grid be refused if its cells are under about 3 pixels wide, as with `--size 400 --grid square --cells 400`? It's drawn now, and only tints the whole map. Refusing it would stop a small preview of a finely gridded map.
- Should Ctrl-C remove the unfinished file? It now leaves a hidden `.NAME.….saving~` beside the map, until that name is next written. Removing it would have the run go on to the end of a batch of bands first.
- Should `--size` stop lower? The largest needs 1.6 GB for each core and would take about two weeks, and rounding speckles its shading. No viewer is likely to open it, despite rule 6.

## Rules that must always hold
1. The same seed and wishes always bring back the same island.
2. There's open sea all the way around my map's border.
3. The vector code's heights are exactly those of the plain point-by-point version.
4. I get an island that I can play on, with the mountains and the coast that I wished for.
5. Water looks like water, and land like land, however it's shaded.
6. The map opens in any picture viewer, and a run that fails doesn't spoil the file that I had.
7. A map 2,000 pixels square with eight octaves is ready in seconds.

## Other rules
- A seed is taken exactly as it's typed, so `Skull` and `skull`, or `7` and `07`, are different islands.
- `--octaves` counts as a wish. More of them add detail, and leave the island's broad shape.
- The land swells under the mountains, so `--mountains` moves the coast a little, even with `--peaks flat`.
- Any ground at or below sea level is water, so an island can have lakes. A map of only a few pixels may show no land.
- The sun is in the northwest, and only land is shaded.
- A grid covers the sea too, and starts at the northwest corner. Hexes stand on a point. `--cells` without `--grid` is refused.
- A grid's lines are a thousandth of the map wide, or a tenth of a cell if that's less, but never under a pixel.
- A file that's already there is replaced.
- The limits on `--size` and `--octaves` are where 32-bit floats run out of precision.
