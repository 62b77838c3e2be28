#!/usr/bin/env python3
# Reads a poster with Python's zlib. Its bands are five times as large as a full-sized map's, and
# there are too many pixels to undo the filters here, so src/exact checks those.
import os
import struct
import subprocess
import zlib

SIZE = 10_800

# Of the file that the first version wrote, which did everything the plain way.
FILE_CHECKSUM = 3579156655

wishes = "--octaves 10 --coast ragged --mountains north --grid hex --cells 36".split()
command = [os.environ["PROGRAM"], "poster", "--size", str(SIZE), *wishes, "-o", "poster.png"]
subprocess.run(command, check=True)
with open("poster.png", "rb") as opened:
    file = opened.read()

assert file[12:29] == b"IHDR" + struct.pack(">IIBBBBB", SIZE, SIZE, 8, 2, 0, 0, 0)
at, inflater, length = 8, zlib.decompressobj(), 0
while at < len(file):
    end = at + 8 + int.from_bytes(file[at : at + 4], "big")
    kind = file[at + 4 : at + 8]
    assert zlib.crc32(file[at + 4 : end]) == int.from_bytes(file[end : end + 4], "big")
    if kind == b"IDAT":
        length += len(inflater.decompress(file[at + 8 : end]))
    at = end + 4

# zlib only reaches the stream's end if its checksum is right.
assert kind == b"IEND" and inflater.eof and not inflater.unused_data
assert length == SIZE * (1 + 3 * SIZE)
assert zlib.adler32(file) == FILE_CHECKSUM, zlib.adler32(file)
