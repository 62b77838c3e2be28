# Reviews

## 2027-01-07, of f922d19
**No bug was found.**

### What was tried
- 1,429 random maps of 2 to 2,000 pixels, over the wishes, octaves, grids, labels and sea levels, against a separate model in C. Each PNG read back with zlib, and every pixel was land or water as in the model. The 239 keys among them matched it to the byte, and no run took over 0.61 s.
- 400,000 seeds in that model, on a coarse map with high peaks, for an island that can't be played. Land covered 17% to 41% of the map. The mountains strayed furthest, by about 45 degrees, in `383777 --mountains north`, which the owner has accepted.
- Floods, ebbs, labels and parts of a 10,800-pixel poster, by eye. Maps of 20,001 and 50,000 pixels unpacked whole, with the right checksums. The largest size ran for 40 s, in the memory that README.md gives.
- Odd seeds, numbers and file names. Links, chains and loops of links, pipes, a terminal, a full disk, a file replaced or its folder removed during a run, three signals, six runs at once on the same files, and one core.

Not tried: arm64, AVX2 alone, a user other than root, and a disk that ignores case.

### For the owner to decide
None of these is counted as a bug. The likeliest to matter come first.
1. **A run that fails can leave a new map beside an old key.** With `ulimit -f 8`, `x --size 30 --grid hex --cells 80 -o a --key k` exits with 1, having replaced `a` and kept `k`. README.md allows that. It also happens when the key never had anywhere to go: `x --grid hex -o a --key - >&-` replaces `a`. Should a closed standard output count as a file that can't be opened, so that neither changes?
2. **On a disk that ignores case, as a Mac's usually does, would `-o Isle --key isle` lose the map?** NOTES.md says that two such new names aren't refused, and that the key is written last. This couldn't be tried here.
3. **A deep ebb is hard to read.** In `1742 --coast shattered --sea-level -9000`, the pale shallows are nearly gone, and the bared bed looks more rugged than the hills. On a poster, even `1742 --coast ragged --size 10800 --sea-level -500` shows drained ponds as dark pits. NOTES.md names the thin shallows and the rugged bed.
4. **Specks of shoreline appear away from any water.** On that poster with `--octaves 14`, the dry pixel at (3991, 4865) is #8b8c70, though the nearest water is over 400 pixels off. At -3000 it's the beach's #f9e9b1. README.md says that dry land keeps its colors. It's rare and slight at the default size.
5. **`--sea-level +300` is accepted,** as NOTES.md says, though the ticket shows only `300` and `-500`, and refuses "anything else".
6. **More than Ctrl-C leaves a hidden `.saving~` file.** So do `kill`, and a closed pipe in `-o - --key k | head -c 1`. A large map's can be hundreds of MB.
7. **Two named pipes have to be read at once.** With `-o p --key q`, a reader that does `cat p; cat q` waits forever, as the key is opened first.

## 2027-01-07, a second review, of a32b3db
**One bug was found.** It spoils a file, but only after a mistake in the command.

### The bug: a map sent to a descriptor that isn't open can end up inside the key
    island 1742 --grid hex --key k.csv
    island 1742 --grid hex -o /dev/fd/7 --key k.csv    # as a script would, with its 7> map.png left out

- **The right answer** is exit 1, with k.csv unchanged. Descriptor 7 isn't open, and README.md says of the two files, "If either can't be opened, neither changes". Without `--key`, it does exit with 1.
- **What it did:** it exited with 0, said nothing, and left no map. The good k.csv, of 6,865 bytes, was replaced by one of 3,482,344, which has the key's lines and then the rest of a PNG.
- If k.csv is new, the same happens with `/dev/fd/6`. The other numbers from 3 to 9 exit with 1, and a descriptor that's open works.

### What was tried, where the first review didn't look
- Every pixel's whole color, with shading, shoreline, depth and grid, against a C copy of the plain version: 829 random maps, at every size from 2 to 701 and some up to 4,892. All agreed, so no skipping of open sea showed.
- The same maps, 150 keys and 242 labeled maps, with AVX2 alone, and with AVX2 hidden from the program too. All were the same to the byte. Without AVX2, a map took 0.14 s, and a key at 20 octaves just under 1 s.
- Labels on all 160 grids, at the least size and one more. None was missing, or touched a line, the border or a cell's lower half.
- 535 runs with one system call made to fail, for a file, a link and a pipe. Each file was left whole, old or new, and exit 0 always meant that both were new.
- Standard output as a socket, a deleted file, a file to append to, a pipe that doesn't block, and one that stalls for 100 s. Hard links, kept modes and owners, 255-byte names, seeds that aren't UTF-8, and low limits on files, memory and stack. Runs stopped and resumed, and 1,200 runs, eight at a time.
- 8,000 seeds in the C copy, for each kind of peak and coast, at 1 and 8 octaves. With `--mountains north`, the summit was always in the north half, unless the peaks were flat.

Not tried: arm64, a user other than root, and a disk that ignores case.

### For the owner to decide
1. **`--peaks hills` often gives `mountains` in the key.** It did for 25 of the seeds 1 to 40, with `--grid hex`. `1742 --peaks hills --grid hex --key -` has four such cells, up to 6,001 feet. The key is true to the map, but the two uses of "hills" differ, and README.md doesn't say so.
2. **Some hidden `.saving~` files aren't cleared by the next write,** though NOTES.md says that they last only until then. After three runs to one name were interrupted together, two stayed through both later writes. Stet's `io.save` documents this for saves that overlap. Is it enough to correct that line?
