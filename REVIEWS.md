# Reviews

## 2027-01-07, of f922d19
**No bug was found.**

### What was tried
- 1,429 random maps of 2 to 2,000 pixels, over the wishes, octaves, grids, labels and sea levels, against a separate model in C. Each PNG read back with zlib, and every pixel was land or water as in the model. The 239 keys among them matched it to the byte, and no run took over 0.61 s.
- 400,000 seeds in that model, on a coarse map with high peaks, for an island that can't be played. Land covered 17% to 41% of the map. The mountains strayed furthest, by about 45 degrees, in `383777 --mountains north`, which the owner has accepted.
- Floods, ebbs, labels and parts of a 10,800-pixel poster, by eye. Maps of 20,001 and 50,000 pixels unpacked whole, with the right checksums. The largest size ran for 40 s, in the memory that README.md gives.
- Odd seeds, numbers and file names. Links, chains and loops of links, pipes, a terminal, a full disk, a file replaced or its folder removed during a run, three signals, six runs at once on the same files, and one core.

Not tried: arm64, AVX2 alone, a user other than root, and a disk that ignores case.

### For the owner to decide
None of these is counted as a bug. The likeliest to matter come first.
1. **A run that fails can leave a new map beside an old key.** With `ulimit -f 8`, `x --size 30 --grid hex --cells 80 -o a --key k` exits with 1, having replaced `a` and kept `k`. README.md allows that. It also happens when the key never had anywhere to go: `x --grid hex -o a --key - >&-` replaces `a`. Should a closed standard output count as a file that can't be opened, so that neither changes?
2. **On a disk that ignores case, as a Mac's usually does, would `-o Isle --key isle` lose the map?** NOTES.md says that two such new names aren't refused, and that the key is written last. This couldn't be tried here.
3. **A deep ebb is hard to read.** In `1742 --coast shattered --sea-level -9000`, the pale shallows are nearly gone, and the bared bed looks more rugged than the hills. On a poster, even `1742 --coast ragged --size 10800 --sea-level -500` shows drained ponds as dark pits. NOTES.md names the thin shallows and the rugged bed.
4. **Specks of shoreline appear away from any water.** On that poster with `--octaves 14`, the dry pixel at (3991, 4865) is #8b8c70, though the nearest water is over 400 pixels off. At -3000 it's the beach's #f9e9b1. README.md says that dry land keeps its colors. It's rare and slight at the default size.
5. **`--sea-level +300` is accepted,** as NOTES.md says, though the ticket shows only `300` and `-500`, and refuses "anything else".
6. **More than Ctrl-C leaves a hidden `.saving~` file.** So do `kill`, and a closed pipe in `-o - --key k | head -c 1`. A large map's can be hundreds of MB.
7. **Two named pipes have to be read at once.** With `-o p --key q`, a reader that does `cat p; cat q` waits forever, as the key is opened first.
