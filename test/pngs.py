"""Writes and reads PNG files with Python's zlib, so the scripts share no code with the program."""
import struct
import zlib

SAMPLES = {0: 1, 2: 3, 3: 1, 4: 2, 6: 4}


def chunk(name, body):
    return struct.pack(">I", len(body)) + name + body + struct.pack(">I", zlib.crc32(name + body))


def write(path, width, height, color_type, stored_rows, depth=8, interlaced=False, extra=b"", level=6):
    """Each of the stored rows begins with its filter."""
    header = struct.pack(">IIBBBBB", width, height, depth, color_type, 0, 0, interlaced)
    pixels = zlib.compress(b"".join(stored_rows), level)
    with open(path, "wb") as file:
        file.write(b"\x89PNG\r\n\x1a\n" + chunk(b"IHDR", header) + extra)
        file.write(chunk(b"IDAT", pixels) + chunk(b"IEND", b""))


def resolution(per_meter):
    return chunk(b"pHYs", struct.pack(">IIB", per_meter, per_meter, 1))


def read_chunks(path):
    with open(path, "rb") as file:
        data = file.read()
    at, chunks = 8, {}
    while at < len(data):
        (size,) = struct.unpack_from(">I", data, at)
        name, body = data[at + 4 : at + 8], data[at + 8 : at + 8 + size]
        assert chunk(name, body) == data[at : at + 12 + size], "a wrong checksum"
        chunks.setdefault(name, []).append(body)
        at += 12 + size
    return chunks


def read(path):
    """Returns the width, height and samples of a file with 8 bits a sample and no filters."""
    chunks = read_chunks(path)
    width, height, depth, color_type = struct.unpack_from(">IIBB", chunks[b"IHDR"][0])
    rows, stride = zlib.decompress(b"".join(chunks[b"IDAT"])), 1 + width * SAMPLES[color_type]
    assert depth == 8 and len(rows) == stride * height and not any(rows[::stride])
    return width, height, b"".join(rows[y * stride + 1 : (y + 1) * stride] for y in range(height))


def read_film(path):
    """Returns a film's width, its pixels a meter, and its rows, as numbers with a 1 bit for black."""
    chunks = read_chunks(path)
    width, height, depth, color_type = struct.unpack_from(">IIBB", chunks[b"IHDR"][0])
    across, down, unit = struct.unpack(">IIB", chunks[b"pHYs"][0])
    rows, stride = zlib.decompress(b"".join(chunks[b"IDAT"])), 1 + (width + 7) // 8
    assert (depth, color_type, down, unit) == (1, 0, across, 1)
    assert len(rows) == stride * height and not any(rows[::stride])
    whites = (int.from_bytes(rows[y * stride + 1 : (y + 1) * stride], "big") for y in range(height))
    return width, across, [(1 << width) - 1 - (row >> -width % 8) for row in whites]
