# island

Turns a seed and a few wishes about mountains and coasts into an island map for a tabletop game: a PNG with colored elevations, hill shading and shallow coastal water. North is up.

    stet build -o tmp/island
    tmp/island "Skull Rock" --mountains north --coast ragged -o tmp/skull-rock.png
    tmp/island 1742 --coast shattered --peaks towering --grid hex --cells 30 -o tmp/isles.png
    tmp/island 1742 --grid hex --cells 16 --labels -o tmp/crawl.png --key tmp/crawl.csv
    tmp/island 1742 --sea-level 1000 -o tmp/flooded.png

The seed is any word, phrase or number. The same seed and wishes bring back the same island at any size, so you can browse with `--size 400`, and then draw the one you like for printing.

| Option | Choices | Default |
|-|-|-|
| `-o`, `--out` | a file, or `-` for standard output | required, unless there's a `--key` |
| `--key` | a file for the key to the cells, or `-` | no key |
| `--mountains` | `north`, `northeast`, `east`, `southeast`, `south`, `southwest`, `west`, `northwest`, `center` | the seed chooses |
| `--peaks` | `flat`, `hills`, `high`, `towering` | `high` |
| `--coast` | `smooth`, `natural`, `ragged`, `shattered` | `natural` |
| `--sea-level` | whole feet above the usual sea level, from -9000 to 9000 | 0 |
| `--grid` | `square`, `hex` | no grid |
| `--cells` | how many of the grid's cells fit across the map | 25 |
| `--labels` | prints each cell's name on the map | no names |
| `--size` | the width and height in pixels, from 2 to 16,777,216 | 2000 |
| `--octaves` | layers of ever finer detail, from 1 to 20 | 8 |

On four cores with AVX-512, the default map takes about 0.025 s and 5 MB of memory, and one of 50,000 pixels square about 10 s and 40 MB. With only AVX2, it takes about half as long again. slow/evening.sh times an evening's worth of maps. Labels make a map take about twice as long. A key takes about 0.3 s and 70 MB.

**The largest sizes are costly, and viewers may not open them.** Time and the file's size grow with the square of `--size`. The largest needs 1.6 GB of memory for each core, would take about two weeks on four, and has speckled shading. A viewer may need 10 GB to show even 50,000 pixels square, and many refuse far less.

## Files, pipes and failures
It exits with 0 when each output holds just what you asked for there, whole. It exits with 2 for a mistake on the command line, such as sending the map and the key to the same place, and then writes nothing.

It exits with 1 if an output can't be written. If either can't be opened, neither gets a byte. That includes a descriptor that wasn't open when the command started, such as `/dev/fd/7` without `7> map.png`, or `-` after `>&-`. A later failure, such as a full disk, leaves each file whole, old or new, though a pipe or a descriptor may have been sent a part.

If the map and the key go to two named pipes, read both at once. `cat map.pipe; cat key.pipe` waits forever.

**A run that's cut short may leave hidden files.** Each file is written as `.NAME.….saving~` in its own folder, and renamed when it's whole. That stays behind, and may be as large as the map, if the run ends by Ctrl-C, `kill`, a crash or a power cut, or by a closed pipe, as in `-o - --key k | head -c 1`. The next write to that name usually removes one, but those from runs that overlapped may stay for good. You can safely delete them whenever no run is writing to that folder. Deleting one that's in use makes its run fail, and leaves the old file.

## Floods and ebbs
`--sea-level 300` floods the lowlands, and `--sea-level -500` bares the sea bed. The ground doesn't move, and its heights are still measured from the usual sea level. A pixel is land if its height in feet, rounded up, is more than the level. Otherwise it's water, inland too.

The shoreline and the shallows follow the new shore. Apart from the shoreline's ink, land that stays dry keeps its colors and shading, and bared sea bed has the beach's color. The border stays open sea. The key describes the map at that level, with its isles numbered afresh, and has only its header if the whole island drowns.

**Specks of shoreline can appear where there's no water.** A dry pixel is inked if its own slope would soon reach the sea level, even if the ground levels out first. So steep ground just above the level may be darkened, most of all on a large map with many octaves. In `1742 --coast ragged --size 10800 --octaves 14`, the dry pixel at (3991, 4865) is #f9e9b1 at `--sea-level -3000`, and #8b8c70 at -500.

## A hex crawl
`--key` and `--labels` each need `--grid`, with at most 80 cells across. A cell's name is two digits of column, then two of row. 0101 is the northwest cell that the map's north and west edges don't cut. Even rows of hexes lie half a hex east, and the hexes that those edges cut are in row 00 or column 00.

`--labels` prints the names in the cells' upper halves, and leaves off any that would reach the map's outer 1%. It needs `--out`, and cells at least 40 pixels wide.

The key describes the 2,000-pixel map, whatever `--size` is. It's CSV, with a line for each cell that holds any land or lake, in order of name. A pixel belongs to the cell that holds its center, and on a line it goes east or south.

| Column | What it says |
|-|-|
| `cell` | its name |
| `terrain` | the commonest kind of its land, or the higher on a tie: `beach` up to and including 130 feet, `plains` to 900, `forest` to 2,400, `hills` to 4,200, `mountains` to 7,200, and `snow` above. With no land, it's `water`, and `summit` and `isle` are empty |
| `land` | the percentage of its pixels that are land, rounded up |
| `summit` | its land's greatest height, in feet, rounded up. On bared sea bed, that's 0 or negative |
| `water` | `sea`, `lake`, `both` or `none`. Water joins by pixels' sides. It's sea if it's joined to the border, or else a lake if it has 100 pixels or more |
| `isle` | the isle with most pixels in it, or the lower number on a tie. Land joins by sides or corners. Isles are numbered from 1, most pixels first, and equal ones in reading order |

The key goes by height alone, so `--peaks hills` may give a few `mountains` cells.

## How it works
- src/noise.stet hashes lattice corners and blends octaves for a tile of 16 by 17 points at a time, in vector instructions (AVX2 or AVX-512 on x86-64). A tile's points share the corners of all but the finest octaves, so those are hashed once for the tile.
- src/terrain.stet shapes the noise by src/wishes.stet, and lowers it toward the edges. It skips tiles that can only be open sea, and works out crags only where there's land.
- src/sea.stet tells land from water, for both the map and the key.
- src/picture.stet, palette.stet and grid.stet paint it, 16 pixels at a time. src/labels.stet then prints the names, in the strokes of digits.stet.
- src/key.stet counts what each cell holds. src/cells.stet names the cells, and bodies.stet finds the sea, lakes and isles.
- src/png.stet filters each band of 32 rows, and deflate.stet compresses it, with runs.stet, tally.stet, huffman.stet and packing.stet. src/output.stet makes the bands on all cores, and writes them.
- src/plain_heights.stet, plain_island.stet, plain_picture.stet, plain_key.stet and plain_deflate.tests do the same jobs the plain way, for the proofs and the tests to compare with. The lemmas are in src/proofs.

## What's proved and what's tested
**Proved,** for every seed, wish, size and sea level:
- **The same seed and wishes give the same island.** They're proved to give the recipe in src/plain_island.stet, which is a separate copy of each step and number, apart from std's hashes.
- **The vector code's heights are exactly the plain point-by-point version's,** wherever it works them out. To save time, it skips parts of the map that it estimates to be open sea. Those are proved to be open sea if the noise stays within the estimate. That it always does is only tested.
- **The outer 1% of the map is open sea,** in height and in color, whatever that estimate says. A grid may tint it up to 30% of the way to the ink's color, and labels never touch it.
- **Ground counts as land exactly when it's above the sea level,** so raising the sea never turns water into land. That the map is painted by this rule, and that the key's isles and lakes follow it, are only tested.
- **Every pixel of land counts in exactly one line of the key,** that of the cell that holds its center. The lines are in order of name. Only the counts of each cell's pixels and land are proved. The columns that you read, which cells without land get a line, and that the cells are those drawn and labeled on the map, are only tested.
- **The command always asks for the key of the 2,000-pixel map.** That the key then comes out the same at every `--size` is only tested.
- **One step of writing the PNG, its Paeth predictor, is as the format defines it.**

**The proofs stop short of the files that you get.** Reading your options, passing the heights to the painter and the key, coloring the map inside its border, and writing the PNG and the CSV are only tested. The proofs are about the source code, and don't rule out a crash.

Three facts about rounding, in src/proofs/floats.stet and surface.stet, are shown by having the build try every number. Stet remarks that one of them is slow to work out, which takes about a second.

**Only tested:**
- The noise stays within the estimate that skipping relies on, in generated tiles from maps of any size. The bound on its curvature is checked for the worst gradients, at points so placed that no higher peak can lie between them.
- The real vector instructions give the plain version's heights (src/exact): on whole maps of up to 2,000 pixels, on bands of a 10,800-pixel poster and a 200,003-pixel map, and on parts of 480 maps of up to the largest size, wherever skipping starts or stops. On Linux with AVX-512, this and the nine files below are checked for AVX2 too. The code for arm64, and for x86-64 without AVX2, is only tested if the tests are run on such a processor.
- The pixels equal the plain version's, on small generated maps at any sea level, and on those whole maps and bands, which include a flood and two ebbs.
- At each of the 18,001 sea levels, land starts where the feet, rounded up, pass the level, and water runs from surf to open sea. At a few, the shoreline follows the sea, dry land that's clear of its ink keeps its color, and bared sea bed has the beach's.
- The compressor writes the plain version's bytes, and the files of nine maps and the poster are still those that the first version wrote. Only checksums like these would notice a change that's made to the command and to the plain versions alike.
- The command line's seed, wishes and sea level are the ones that are drawn, and a larger map shows the same island.
- On generated islands at the usual sea level, land covers from a tenth to a half of the map, the high ground is on the wished side of the middle, and each kind of peak is higher than the last. Over a few islands together, the high ground is nearest to the wished compass point, and each kind of coast is longer than the last.
- A grid's cells have clear middles and lines at their sides, if they're at least 8 pixels wide.
- Water and land keep their own colors under shading, a grid and labels.
- The key equals the plain version's, on small generated maps and on four of the real size, and is the owner's on ten more. At generated sea levels, the cells that have land in it are those that are painted with land, and a cell's name changes only at the map's lines.
- Each label shows the name that the key gives that cell, and changes nothing but its own pixels, as in the plain version, which shares the digits' shapes. It's in the cell's upper half and clear of the lines, stands out from open sea to snow, and has smooth edges when it's large.
- The PNG reads back as it was painted, and Python's zlib reads the poster and a full-sized map, which is drawn in under 10 s.
- A file, a link and a pipe get the same bytes.
- A run that fails or is killed leaves each file old or new, and changes neither if one can't be opened. Two names for one place are refused.
- A closed descriptor is refused, and the other output gets nothing: on Linux, for each number up to 12, by several names, and beside a file, a pipe or another descriptor. One that's open gets just its map or key.

**Checked as it runs:** the limits on an octave's and an island's numbers, which the proofs rely on, and the indexes and integer sums that the compiler didn't prove safe.
