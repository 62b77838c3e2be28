#!/usr/bin/env python3
# Reads a poster with Python's zlib. Its bands are five times as large as a full-sized map's, and
# there are too many pixels to undo the filters here, so src/exact checks those.
import os
import subprocess
import zlib

import png_file

SIZE = 10_800

# Of the file that the first version wrote, which did everything the plain way.
FILE_CHECKSUM = 3579156655

wishes = "--octaves 10 --coast ragged --mountains north --grid hex --cells 36".split()
command = [os.environ["PROGRAM"], "poster", "--size", str(SIZE), *wishes, "-o", "poster.png"]
subprocess.run(command, check=True)
with open("poster.png", "rb") as opened:
    file = opened.read()

length = sum(len(rows) for rows in png_file.inflate(file, SIZE))
assert length == SIZE * (1 + 3 * SIZE)
assert zlib.adler32(file) == FILE_CHECKSUM, zlib.adler32(file)
