# island

This command draws island maps for tabletop games. You give it a seed, which is any word, phrase or number, and a few wishes about mountains and coasts. It writes a PNG with colored elevations, hill shading and shallow coastal water, with north at the top. It can also lay a playing grid over the map, and write a key that says what's in each cell.

## Draw a map
Build the command from this folder, and then ask it for an island:

    stet build -o tmp/island
    tmp/island "Skull Rock" --mountains north --coast ragged -o tmp/skull-rock.png

Open tmp/skull-rock.png in a picture viewer. The same seed and wishes bring back the same island at any size, so you can browse with `--size 400`, and then draw the one you like for printing.

| Option | Choices | Default |
|-|-|-|
| `-o`, `--out` | a file, or `-` for standard output | required, unless there's a `--key` |
| `--key` | a file for the key to the cells, or `-` | no key |
| `--mountains` | `north`, `northeast`, `east`, `southeast`, `south`, `southwest`, `west`, `northwest`, `center` | the seed chooses |
| `--peaks` | `flat`, `hills`, `high`, `towering` | `high` |
| `--coast` | `smooth`, `natural`, `ragged`, `shattered` | `natural` |
| `--sea-level` | whole feet above the usual sea level, from -9000 to 9000 | 0 |
| `--grid` | `square`, `hex` | no grid |
| `--cells` | how many of the grid's cells fit across the map | 25 |
| `--labels` | prints each cell's name on the map | no names |
| `--size` | the width and height in pixels, from 2 to 16,777,216 | 2000 |
| `--octaves` | layers of ever finer detail, from 1 to 20 | 8 |

## Get the key for a hex crawl
In a hex crawl, the players explore the map a cell at a time. This draws the same island with eight hexes across, prints each one's name on it, and writes the key:

    tmp/island "Skull Rock" --mountains north --coast ragged --grid hex --cells 8 --labels -o tmp/crawl.png --key tmp/crawl.csv

The key is a CSV file, which a spreadsheet can open. It has a line for each cell that holds any land or lake, in order of name. This one begins:

    cell,terrain,land,summit,water,isle
    0106,plains,18,683,sea,1
    0202,beach,3,522,sea,1
    0204,plains,27,1248,sea,1

So hex 0106 is 18% land, with more plains than anything else. It rises to 683 feet, lies by the sea, and is part of the largest isle.

| Column | What it says |
|-|-|
| `cell` | its name |
| `terrain` | the commonest kind of its land, or the higher on a tie: `beach` up to and including 130 feet, `plains` to 900, `forest` to 2,400, `hills` to 4,200, `mountains` to 7,200, and `snow` above. With no land, it's `water`, and `summit` and `isle` are empty |
| `land` | the percentage of its pixels that are land, rounded up |
| `summit` | its land's greatest height, in feet, rounded up. On bared sea bed, that's 0 or negative |
| `water` | `sea`, `lake`, `both` or `none`. Water joins by pixels' sides. It's sea if it's joined to the border, or else a lake if it has 100 pixels or more |
| `isle` | the isle with most pixels in it, or the lower number on a tie. Land joins by sides or corners. Isles are numbered from 1, most pixels first, and equal ones in reading order |

The key goes by height alone, so `--peaks hills` may give a few `mountains` cells. It describes the 2,000-pixel map, whatever `--size` is. A pixel belongs to the cell that holds its center, and on a line it goes east or south.

`--key` and `--labels` each need `--grid`, with at most 80 cells across. A cell's name is two digits of column, then two of row. 0101 is the northwest cell that the map's north and west edges don't cut. Even rows of hexes lie half a hex east, and the hexes that those edges cut are in row 00 or column 00.

`--labels` prints the names in the cells' upper halves, and leaves off any that would reach the map's outer 1%. It needs `--out`, and cells at least 40 pixels wide.

## Raise or lower the sea
`--sea-level 300` floods the lowlands, and `--sea-level -500` bares the sea bed. The ground doesn't move, and its heights are still measured from the usual sea level. A pixel is land if its height in feet, rounded up, is more than the level. Otherwise it's water, inland too.

The shoreline and the shallows follow the new shore. Apart from the shoreline's ink, land that stays dry keeps its colors and shading, and bared sea bed has the beach's color. The border stays open sea. The key describes the map at that level, with its isles numbered afresh, and has only its header if the whole island drowns.

**Specks of shoreline can appear where there's no water.** A dry pixel is inked if its own slope would soon reach the sea level, even if the ground levels out first. So steep ground just above the level may be darkened, most of all on a large map with many octaves. In `1742 --coast ragged --size 10800 --octaves 14`, the dry pixel at (3991, 4865) is #f9e9b1 at `--sea-level -3000`, and #8b8c70 at -500.

## Time and memory
On four cores with AVX-512 vector instructions, the default map takes about 0.025 s and 5 MB of memory, and one of 50,000 pixels square about 10 s and 40 MB. With only AVX2, it takes about half as long again. Labels make a map take about twice as long. A key takes about 0.3 s and 70 MB.

**The largest sizes are costly, and viewers may not open them.** Time and the file's size grow with the square of `--size`. The largest needs 1.6 GB of memory for each core, would take about two weeks on four, and has speckled shading. A viewer may need 10 GB to show even 50,000 pixels square, and many refuse far less.

## Files, pipes and failures
The command exits with 0 when each output holds just what you asked for there, whole. It exits with 2 for a mistake on the command line, such as sending the map and the key to the same place, and then writes nothing.

It exits with 1 if an output can't be written. If either can't be opened, neither gets a byte. That includes a file descriptor that wasn't open when the command started, such as `/dev/fd/7` without `7> map.png`, or `-` after `>&-`. A later failure, such as a full disk, leaves each file whole, old or new, though a pipe or a descriptor may have been sent a part.

If the map and the key go to two named pipes, read both at once. `cat map.pipe; cat key.pipe` waits forever.

**A run that's cut short may leave hidden files.** Each file is written as `.NAME.….saving~` in its own folder, and renamed when it's whole. That stays behind, and may be as large as the map, if the run ends by Ctrl-C, `kill`, a crash or a power cut, or by a closed pipe, as in `-o - --key k | head -c 1`. The next write to that name usually removes one, but those from runs that overlapped may stay for good. You can safely delete them whenever no run is writing to that folder. Deleting one that's in use makes its run fail, and leaves the old file.

## What's proved and what's tested
Stet's prover shows that a statement holds for every input, while a test tries only some inputs. `stet prove --thorough` checks the proofs, and `stet test --thorough --scripts` runs the tests.

The command gets its speed from vector code, which works on many points at once. The project also has *plain versions* of the same jobs, which are slow and simple. The command doesn't use them, but the proofs and the tests compare it with them.

### Proved
These hold for every seed, wish, size and sea level:
- **The same seed and wishes give the same island.** They're proved to give the recipe in src/plain_island.stet, which is a separate copy of each step and number, apart from the hash functions in Stet's standard library.
- **The vector code's heights are exactly the plain point-by-point version's,** wherever it works them out. To save time, it skips parts of the map that it estimates to be open sea. Those are proved to be open sea if the noise stays within the estimate. That it always does is only tested.
- **The outer 1% of the map is open sea,** in height and in color, whatever that estimate says. A grid may tint it up to 30% of the way to the ink's color, and labels never touch it.
- **Ground counts as land exactly when it's above the sea level,** so raising the sea never turns water into land. That the map is painted by this rule, and that the key's isles and lakes follow it, are only tested.
- **Every pixel of land counts in exactly one line of the key,** that of the cell that holds its center. The lines are in order of name. Only the counts of each cell's pixels and land are proved. The columns that you read, which cells without land get a line, and that the cells are those drawn and labeled on the map, are only tested.
- **The command always asks for the key of the 2,000-pixel map.** That the key then comes out the same at every `--size` is only tested.
- **One step of writing the PNG, its Paeth predictor, is as the format defines it.**

**The proofs stop short of the files that you get.** Reading your options, passing the heights to the painter and the key, coloring the map inside its border, and writing the PNG and the CSV are only tested. The proofs are about the source code, and don't rule out a crash.

Three facts about rounding, in src/proofs/floats.stet and surface.stet, are shown by having the build try every number. Stet remarks that one of them is slow to work out, which takes about a second.

The limits on an octave's and an island's numbers, which the proofs rely on, are checked as the command runs. So are the indexes and integer sums that the compiler didn't prove safe.

### Only tested
**The island**
- The seed, wishes and sea level on the command line are the ones that are drawn, and a larger map shows the same island.
- On random islands at the usual sea level, land covers from a tenth to a half of the map, the high ground is on the wished side of the middle, and each kind of peak is higher than the last. Over a few islands together, the high ground is nearest to the wished compass point, and each kind of coast is longer than the last.
- The noise that the terrain is made from stays within the estimate that's used to skip open sea, in random patches of maps of any size. The estimate relies on a limit to how sharply the noise can curve. That's checked for the worst gradients, at points so placed that no higher peak can lie between them.
- The processor's real vector instructions give the plain version's heights. That's checked on whole maps of up to 2,000 pixels, on bands of rows from maps of 10,800 and 200,003 pixels, and on parts of 480 maps of up to the largest size, wherever skipping starts or stops.

**The map**
- The pixels equal the plain version's on small random maps at any sea level. They also do on those whole maps and bands, which include one raised sea and two lowered ones.
- At each of the 18,001 sea levels, land starts where the feet, rounded up, pass the level, and the water's colors run from surf to open sea. At a few levels, the tests check that the shoreline follows the sea, that dry land keeps its color where it's clear of the shoreline's ink, and that bared sea bed has the beach's color.
- A grid's cells have clear middles and lines at their sides, if they're at least 8 pixels wide.
- Water and land keep their own colors under shading, a grid and labels.

**The key and the labels**
- The key equals the plain version's on small random maps, and on four of the real size. Fourteen more keys have to match the known answers in test/expected.
- At random sea levels, the cells that have land in the key are those that are painted with land. A cell's name changes only at the map's lines.
- Each label shows the name that the key gives that cell, and changes nothing but its own pixels. Both are checked against the plain version, which shares the digits' shapes. A label is in its cell's upper half and clear of the lines, stands out from open sea to snow, and has smooth edges when it's large.

**The files**
- The compressor writes the same bytes as its plain version, and a PNG reads back as it was painted. Python's zlib reads a map of 10,800 pixels, and one of 2,000, which has to be drawn in under 10 s.
- The files of ten maps, of 2 to 10,800 pixels, still match checksums that were saved before the command was tuned for speed. Only checksums like these would notice a change that's made to the command and to the plain versions alike.
- A file, a link and a pipe get the same bytes.
- A mistake on the command line is refused, and nothing is written. That includes giving two names for one place.
- A run that fails or is killed leaves each file old or new, and changes neither if one can't be opened.
- A closed descriptor is refused, and the other output gets nothing. That's checked on Linux, for each number up to 12, by several names, and beside a file, a pipe or another descriptor. One that's open gets just its map or key.

The tests run on the processor that you have. On Linux with AVX-512, they also check the heights and nine of the ten checksums with AVX2 alone. The code for arm64, and for x86-64 without AVX2, is only tested if the tests are run on such a processor.

## A guide to the files
The code is in src, and a module's tests are in the .tests file beside it.
- main.stet reads the options, and refuses those that don't go together. output.stet writes the map and the key, once destinations.stet has judged the names that they're sent to.
- noise.stet hashes lattice corners and blends octaves for a tile of 16 by 17 points at a time, in vector instructions (AVX2 or AVX-512 on x86-64). A tile's points share the corners of all but the finest octaves, so those are hashed once for the tile.
- terrain.stet shapes the noise by wishes.stet, lowers it toward the edges, and works out crags only where there's land. skipping.stet finds the tiles that can only be open sea, and strips.stet gathers the heights across the map without working those out.
- sea.stet tells land from water, for both the map and the key.
- picture.stet, palette.stet and grid.stet paint the map, 16 pixels at a time. labels.stet then prints the names, in the strokes of digits.stet.
- key.stet counts what each cell holds. cells.stet names the cells, and bodies.stet finds the sea, lakes and isles.
- png.stet filters each band of 32 rows, and puts the file together. deflate.stet compresses a band, with runs.stet, tally.stet, huffman.stet and packing.stet, and adler.stet has its checksum. The bands are made on all cores.
- vectors.stet has what the vector code shares, tiling.stet says how the map's rows are divided up, and tables.stet fills in constant tables.
- plain_heights.stet, plain_island.stet, plain_picture.stet, plain_key.stet and plain_deflate.tests are the plain versions. Keep them apart from the code that they check, or one slip would change both.
- The folder proofs has the lemmas, and exact has a program that compares the real vector instructions with the plain versions. decoding.tests reads PNGs back for the tests.

The scripts in test/ try the built command, and slow/evening.sh times an evening's worth of maps. NOTES.md has the rules that must always hold, and some smaller ones that aren't given here.
