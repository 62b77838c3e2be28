# Reads the outer layer of the PNGs that the built program writes.
import struct
import zlib


# Yields each chunk's kind and body, once its checksum is found to be right.
def chunks(file):
    assert file[:8] == b"\x89PNG\r\n\x1a\n"
    at = 8
    while at < len(file):
        end = at + 8 + int.from_bytes(file[at : at + 4], "big")
        assert zlib.crc32(file[at + 4 : end]) == int.from_bytes(file[end : end + 4], "big")
        yield file[at + 4 : at + 8], file[at + 8 : end]
        at = end + 4


# Yields the filtered rows of an RGB picture that's `size` pixels square, a chunk's worth at a time.
def inflate(file, size):
    first, *middle, last = chunks(file)
    assert first == (b"IHDR", struct.pack(">IIBBBBB", size, size, 8, 2, 0, 0, 0))
    assert last == (b"IEND", b"")

    inflater = zlib.decompressobj()
    for kind, body in middle:
        if kind == b"IDAT":
            yield inflater.decompress(body)

    # zlib only reaches the stream's end if its checksum is right.
    assert inflater.eof and not inflater.unused_data
