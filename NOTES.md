# Notes

## Open questions
- SPEC.md doesn't say how much "open sea" is. Here it's the deepest water, with no land or shallows in it, over at least the outer 1% of the map on each side.

## Rules that must always hold
1. The same seed and wishes always bring back the same island.
2. There's open sea all the way around my map's border.
3. The vector code's heights are exactly those of the plain point-by-point version.
4. I get an island that I can play on, with the mountains and the coast that I wished for.
5. Water looks like water, and land like land, however it's shaded.
6. The map opens in any picture viewer, and a run that fails doesn't spoil the file that I had.
7. A map 2,000 pixels square with eight octaves is ready in seconds.
