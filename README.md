# island

Turns a seed and a few wishes about mountains and coasts into an island map for a tabletop game: a PNG with colored elevations, hill shading and shallow coastal water. North is up.

    stet build -o tmp/island
    tmp/island "Skull Rock" --mountains north --coast ragged -o tmp/skull-rock.png
    tmp/island 1742 --coast shattered --peaks towering --grid hex --cells 30 -o tmp/isles.png

The seed is any word, phrase or number. The same seed and wishes bring back the same island at any size, so you can browse with `--size 400`, and then draw the one you like for printing.

| Option | Choices | Default |
|-|-|-|
| `-o`, `--out` | a file, or `-` for standard output | required |
| `--mountains` | `north`, `northeast`, `east`, `southeast`, `south`, `southwest`, `west`, `northwest`, `center` | the seed chooses |
| `--peaks` | `flat`, `hills`, `high`, `towering` | `high` |
| `--coast` | `smooth`, `natural`, `ragged`, `shattered` | `natural` |
| `--grid` | `square`, `hex` | no grid |
| `--cells` | how many of the grid's cells fit across the map | 25 |
| `--size` | the width and height in pixels, from 2 to 16,777,216 | 2000 |
| `--octaves` | layers of ever finer detail, from 1 to 20 | 8 |

It exits with 2 for a mistake on the command line, and with 1 if the map can't be written.

On four cores with AVX-512, the default map takes about 0.025 s and 5 MB of memory, and one of 50,000 pixels square about 10 s and 40 MB. With only AVX2, it takes about half as long again. slow/evening.sh times an evening's worth of maps.

## How it works
- src/noise.stet hashes lattice corners and blends octaves for a tile of 16 by 17 points at a time, in vector instructions (AVX2 or AVX-512 on x86-64). A tile's points share the corners of all but the finest octaves, so those are hashed once for the tile.
- src/terrain.stet shapes the noise by src/wishes.stet, and lowers it toward the edges. It skips tiles that can only be open sea, and works out crags only where there's land.
- src/picture.stet, palette.stet and grid.stet paint it, 16 pixels at a time.
- src/png.stet filters each band of 32 rows, and deflate.stet compresses it, with runs.stet, tally.stet, huffman.stet and packing.stet. src/output.stet makes the bands on all cores, and writes them.
- src/plain.stet, plain_picture.stet and plain_deflate.tests do the same jobs the plain way, for the tests to compare with.

## What's proved and what's tested
**Proved:** for every seed, wish and size, each height on the border, or within 1% of the map's width of it, is that of the open sea. Shading paints such a height the open sea's color. Stretches that are known to be open sea are filled with that color without being shaded, and a grid is drawn over it all. Those two steps, and getting the colors into the file, are only tested.

**Only tested:**
- The heights and the pixels equal the plain versions', bit for bit: on small generated maps, and on a full-sized one with the processor's real vector instructions (src/exact). So do the heights of generated tiles from maps of any size.
- A tile that's skipped really is open sea, and the noise keeps to the bounds that this relies on.
- The compressor writes the plain version's bytes, and nine maps' files are still those that the first version wrote.
- A seed and wishes bring back the same island, by checksums of some maps, and by comparing sizes.
- Land covers from a tenth to a half of the map, the high ground is where it was wished, and the peaks and coasts differ as their names say.
- Water and land keep their own colors under shading and a grid.
- The PNG reads back as it was painted, and Python's zlib reads a full-sized one, which is drawn in under 10 s.
- A file, a link and a pipe get the same bytes.
- A run that fails or is killed leaves the old file or the new one.

**Checked as it runs:** the indexes and integer sums that the compiler didn't prove safe.
