# island

Turns a seed and a few wishes about mountains and coasts into an island map for a tabletop game: a PNG with colored elevations, hill shading and shallow coastal water. North is up.

    stet build -o tmp/island
    tmp/island "Skull Rock" --mountains north --coast ragged -o tmp/skull-rock.png
    tmp/island 1742 --coast shattered --peaks towering --grid hex --cells 30 -o tmp/isles.png

The seed is any word, phrase or number. The same seed and wishes bring back the same island at any size, so you can browse with `--size 400`, and then draw the one you like for printing.

| Option | Choices | Default |
|-|-|-|
| `-o`, `--out` | a file, or `-` for standard output | required |
| `--mountains` | `north`, `northeast`, `east`, `southeast`, `south`, `southwest`, `west`, `northwest`, `center` | the seed chooses |
| `--peaks` | `flat`, `hills`, `high`, `towering` | `high` |
| `--coast` | `smooth`, `natural`, `ragged`, `shattered` | `natural` |
| `--grid` | `square`, `hex` | no grid |
| `--cells` | how many of the grid's cells fit across the map | 25 |
| `--size` | the width and height in pixels, from 2 to 16,777,216 | 2000 |
| `--octaves` | layers of ever finer detail, from 1 to 20 | 8 |

It exits with 2 for a mistake on the command line, and with 1 if the map can't be written.

On four cores, the default map takes about 0.1 s. One of 50,000 pixels square takes about 50 s and 105 MB of memory.

## How it works
- src/noise.stet hashes lattice corners and blends octaves for a row of points at a time, in vector instructions (AVX2 or AVX-512 on x86-64). That makes the heights 7 to 9 times as fast as the point-by-point version in src/plain.stet.
- src/terrain.stet shapes the noise by src/wishes.stet, and lowers it toward the edges.
- src/picture.stet, palette.stet and grid.stet paint it, and png.stet and deflate.stet write it, in bands on all cores.

## What's proved and what's tested
**Proved:** for every seed, wish and size, each height on the border, or within 1% of the map's width of it, is that of the open sea. Shading paints such a height the open sea's color. A grid is drawn over that, and getting those colors into the file is only tested.

**Only tested:**
- The heights equal the plain version's, bit for bit: on small generated maps, and on a full-sized one with the processor's real vector instructions (src/exact).
- A seed and wishes bring back the same island, by checksums of some maps, and by comparing sizes.
- Land covers from a tenth to a half of the map, the high ground is where it was wished, and the peaks and coasts differ as their names say.
- Water and land keep their own colors under shading and a grid.
- The PNG reads back as it was painted, and Python's zlib reads a full-sized one, which is drawn in under 10 s.
- A run that fails or is killed leaves the old file or the new one.

**Checked as it runs:** the indexes and integer sums that the compiler didn't prove safe.
