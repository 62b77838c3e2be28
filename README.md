# island

Turns a seed and a few wishes about mountains and coasts into an island map for a tabletop game: a PNG with colored elevations, hill shading and shallow coastal water. North is up.

    stet build -o tmp/island
    tmp/island "Skull Rock" --mountains north --coast ragged -o tmp/skull-rock.png
    tmp/island 1742 --coast shattered --peaks towering --grid hex --cells 30 -o tmp/isles.png

The seed is any word, phrase or number. The same seed and wishes bring back the same island at any size, so you can browse with `--size 400`, and then draw the one you like for printing.

| Option | Choices | Default |
|-|-|-|
| `-o`, `--out` | a file, or `-` for standard output | required |
| `--mountains` | `north`, `northeast`, `east`, `southeast`, `south`, `southwest`, `west`, `northwest`, `center` | the seed chooses |
| `--peaks` | `flat`, `hills`, `high`, `towering` | `high` |
| `--coast` | `smooth`, `natural`, `ragged`, `shattered` | `natural` |
| `--grid` | `square`, `hex` | no grid |
| `--cells` | how many of the grid's cells fit across the map | 25 |
| `--size` | the width and height in pixels, from 2 to 16,777,216 | 2000 |
| `--octaves` | layers of ever finer detail, from 1 to 20 | 8 |

It exits with 2 for a mistake on the command line, and with 1 if the map can't be written.

On four cores with AVX-512, the default map takes about 0.025 s and 5 MB of memory, and one of 50,000 pixels square about 10 s and 40 MB. With only AVX2, it takes about half as long again. slow/evening.sh times an evening's worth of maps.

## How it works
- src/noise.stet hashes lattice corners and blends octaves for a tile of 16 by 17 points at a time, in vector instructions (AVX2 or AVX-512 on x86-64). A tile's points share the corners of all but the finest octaves, so those are hashed once for the tile.
- src/terrain.stet shapes the noise by src/wishes.stet, and lowers it toward the edges. It skips tiles that can only be open sea, and works out crags only where there's land.
- src/picture.stet, palette.stet and grid.stet paint it, 16 pixels at a time.
- src/png.stet filters each band of 32 rows, and deflate.stet compresses it, with runs.stet, tally.stet, huffman.stet and packing.stet. src/output.stet makes the bands on all cores, and writes them.
- src/plain.stet, plain_island.stet, plain_picture.stet and plain_deflate.tests do the same jobs the plain way, for the proofs and the tests to compare with. The lemmas are in src/proofs.

## What's proved and what's tested
**Proved,** for every seed, wish and size. The proofs are about the source code, and about calls that return.
- **A seed and wishes give the island that src/plain_island.stet says,** which has its own copy of each step and number. The two share only std's hashes, and the code that packs octaves into vectors, which is proved to keep them as they are.
- **Every height that's worked out is the plain point-by-point version's, bit for bit.** That covers the three ways to sample an octave, the order of the octaves, and the shortcuts around the mountain range and the crags. It stops at the blocks that `Strip.find_heights` hands to the painter.
- **A pixel that's skipped as open sea is open sea in the plain version too, if** its noise is within the bounds that were worked out for its tile. The painter fills a block with open sea only if all its heights are the sea floor's. That the noise keeps to those bounds is only tested.
- **Each pixel on the border, or within 1% of the map's width of it, has the open sea's height and color.** With a grid, its red, green and blue may each be up to 30% of the way to the ink's. This doesn't rest on those bounds. It stops at the bytes that `Picture.paint_into` leaves, so getting them into the file is only tested.
- **The filter's predictor is the one that PNG defines.** The rest of the filter, the compressor and the checksums are only tested.

Two facts about exact rounding, in src/proofs/floats.stet, are shown by having the build try every number. Stet remarks that one of those is slow to work out, which takes about a second.

**Only tested:**
- The noise keeps to the bounds that skipping relies on, in generated tiles from maps of any size. The bound on its curvature is checked for the worst gradients, at points so placed that no higher peak can lie between them.
- The real vector instructions give the plain version's heights (src/exact): on whole maps of up to 2,000 pixels, on bands of a 10,800-pixel poster and a 200,003-pixel map, and on parts of 480 maps of up to the largest size, wherever skipping starts or stops. On Linux with AVX-512, this and the nine files below are checked for AVX2 too. The code for arm64, and for x86-64 without AVX2, is only tested if the tests are run on such a processor.
- The pixels equal the plain version's, on small generated maps, and on those whole maps and bands.
- The compressor writes the plain version's bytes, and the files of nine maps and the poster are still those that the first version wrote. Only checksums like these would notice a change that's made to the command and to the plain versions alike.
- The command line's seed and wishes are the ones that are drawn, and a larger map shows the same island.
- On generated islands, land covers from a tenth to a half of the map, the high ground is on the wished side of the middle, and each kind of peak is higher than the last. Over a few islands together, the high ground is nearest to the wished compass point, and each kind of coast is longer than the last.
- A grid's cells have clear middles and lines at their sides, if they're at least 8 pixels wide.
- Water and land keep their own colors under shading and a grid.
- The PNG reads back as it was painted, and Python's zlib reads the poster and a full-sized map, which is drawn in under 10 s.
- A file, a link and a pipe get the same bytes.
- A run that fails or is killed leaves the old file or the new one.

**Checked as it runs:** the limits on an octave's and an island's numbers, which the proofs rely on, and the indexes and integer sums that the compiler didn't prove safe.
