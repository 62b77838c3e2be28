#!/usr/bin/env python3
# Draws README.md's map with the built program, and reads it with Python's zlib.
import hashlib
import os
import subprocess
import time

import png_file

SIZE = 2000
OPEN_SEA = bytes([0x1B, 0x45, 0x6E])

# If this changes, so has the map that a game master's seed brings back.
PIXELS_SHA256 = "9c91bf99628b05d8b7ce091fe3df8ab7b181f5326d8c60754255af595e93857c"


def paeth(left, above, corner):
    guess = left + above - corner
    to_left, to_above, to_corner = abs(guess - left), abs(guess - above), abs(guess - corner)
    if to_left <= to_above and to_left <= to_corner:
        return left
    return above if to_above <= to_corner else corner


def unfilter(stream):
    stride = 3 * SIZE + 1
    assert len(stream) == SIZE * stride
    above = bytes(3 + 3 * SIZE)
    for at in range(0, len(stream), stride):
        kind, row = stream[at], bytearray(3) + stream[at + 1 : at + stride]
        assert kind in (1, 4)
        for i in range(3, len(row)):
            guess = row[i - 3] if kind == 1 else paeth(row[i - 3], above[i], above[i - 3])
            row[i] = (row[i] + guess) % 256
        above = row
        yield bytes(row[3:])


start = time.monotonic()
wishes = ["--mountains", "north", "--coast", "ragged"]
subprocess.run([os.environ["PROGRAM"], "Skull Rock", *wishes, "-o", "map.png"], check=True)
seconds = time.monotonic() - start
print(f"drawn in {seconds:.2f} s")
assert seconds < 10

with open("map.png", "rb") as file:
    rows = list(unfilter(b"".join(png_file.inflate(file.read(), SIZE))))

margin = SIZE // 100
assert all(row == OPEN_SEA * SIZE for row in rows[:margin] + rows[-margin:])
assert all(row[: 3 * margin] == row[-3 * margin :] == OPEN_SEA * margin for row in rows)

digest = hashlib.sha256(b"".join(rows)).hexdigest()
assert digest == PIXELS_SHA256, digest
