import ./plain_deflate

fn chunk(name: Str, body: [u8]) -> List<u8> {
  named = concat([name, body])
  concat([u32(body.size).be_bytes(), named, crc.crc32(0, named).be_bytes()])
}

// `format` is the header's last five bytes, and each of the rows begins with its filter.
fn file(width: u32, height: u32, format: [u8], rows: [u8], extra: [u8] = []) -> List<u8> {
  header = chunk("IHDR", concat([width.be_bytes(), height.be_bytes(), format]))
  stream = plain_deflate.compress(rows)
  halves = chunk("IDAT", stream[..3]) + chunk("IDAT", stream[3..])
  concat([signature, header, extra, halves, chunk("IEND", [])])
}

// Returns each pixel as 0xrrggbbaa.
fn pixels_of(bytes: [u8]) -> List<u32> {
  decode(bytes).pixels().map(pixel => (pixel.color.pack() << 8) | u32(pixel.alpha))
}

fn grays_of(bytes: [u8]) -> List<u8> { decode(bytes).pixels().map(pixel => pixel.color.red) }

const gray8: [u8; 5] = [8, 0, 0, 0, 0]

test "alpha channels of 8 and 16 bits" {
  expect pixels_of(file(1, 1, [8, 6, 0, 0, 0], [0, 1, 2, 3, 4])) == [0x01020304]
  expect pixels_of(file(1, 1, [16, 4, 0, 0, 0], [0, 0x12, 0xff, 0x80, 0x80])) == [0x13131380]
}

test "a palette of 2 bits, with a transparent entry" {
  extra = chunk("PLTE", [1, 1, 1, 2, 2, 2, 3, 3, 3]) + chunk("tRNS", [0])
  expect pixels_of(file(3, 1, [2, 3, 0, 0, 0], [0, 0b10_00_01_00], extra))
    == [0x030303ff, 0x01010100, 0x020202ff]
  expect decode(file(1, 1, [2, 3, 0, 0, 0], [0, 0b11_00_00_00], extra)) fails Problem.damaged
}

test "one color can be the transparent one" {
  key = chunk("tRNS", [0, 1, 0, 2, 0, 3])
  expect pixels_of(file(2, 1, [8, 2, 0, 0, 0], [0, 1, 2, 3, 1, 2, 4], key))
    == [0x01020300, 0x010204ff]
  expect pixels_of(file(2, 1, [4, 0, 0, 0, 0], [0, 0x5f], chunk("tRNS", [0, 15])))
    == [0x555555ff, 0xffffff00]
}

test "a transparent white that's written with all 16 bits set is still transparent" {
  key = chunk("tRNS", [0xff; 6])
  expect pixels_of(file(2, 1, [8, 2, 0, 0, 0], [0, 0xff, 0xff, 0xff, 1, 2, 3], key))
    == [0xffffff00, 0x010203ff]
}

// One row, with its filter.
fn row_of(samples: [Int], depth: Int) -> List<u8> {
  bits = samples.flat_map(sample => List.filled_by(depth, i => (sample >> (depth - 1 - i)) & 1))
  var row = List.filled(1 + bits.size.ceil_div(8), u8(0))
  for i, bit in bits { row[1 + i / 8] |= u8(bit << (7 - i % 8)) }
  row
}

test "at each depth, the transparent color is transparent, and one that's a bit off isn't" (
  key: [u16; 3],
  changed: (u8, u8),
) {
  (color_type, depth) = (each(ColorType.gray, ColorType.rgb), each(1, 2, 4, 8, 16))
  if depth < color_type.min_depth { return }

  written = key[..color_type.samples]
  clear = written.map(sample => Int(sample) % (1 << depth))
  var near = copy clear
  near[changed.0 % near.size] ^= 1 << (changed.1 % depth)
  extra = chunk("tRNS", written.flat_map(sample => sample.be_bytes().list()))
  given = file(2, 1, [u8(depth), color_type.code, 0, 0, 0], row_of(clear + near, depth), extra)
  expect decode(given).pixels().map(pixel => pixel.alpha) == [0, 255]
}

test "each filter is undone" {
  rows: List<u8> = [1, 10, 250, 2, 1, 2, 3, 5, 5, 4, 1, 1]
  expect grays_of(file(2, 4, gray8, rows)) == [10, 4, 11, 6, 10, 13, 11, 14]
}

test "an interlaced file's passes are woven together" {
  rows: List<u8> = [0, 1, 0, 3, 0, 7, 9, 0, 2, 0, 8, 0, 4, 5, 6]
  expect grays_of(file(3, 3, [8, 0, 0, 0, 1], rows)) == [1, 2, 3, 4, 5, 6, 7, 8, 9]
}

test "a row is unfiltered from the one above it, though that's in another band" {
  width: u32 = 50_000
  row: List<u8> = [2] + List.filled(width, u8(7))
  expect grays_of(file(width, 3, gray8, row.repeat(3)))
    == [u8(7), 14, 21].flat_map(level => List.filled(width, level))
}

test "the resolution is kept, and other optional chunks are skipped" {
  extra = chunk("tEXt", "a") + chunk("pHYs", [0, 0, 46, 35, 0, 0, 46, 36, 1])
  expect decode(file(1, 1, gray8, [0, 0], extra)).canvas.resolution
    == Resolution { across: 11_811, down: 11_812, unit: 1 }
}

test "what can't be read is refused, with the reason" {
  good = file(1, 1, gray8, [0, 0])
  expect decode(copy "GIF89a".bytes) fails Problem.not_png
  expect decode(good[..each(8..good.size)]) fails Problem.cut_short
  expect decode(good.replace("IDAT", "IDAt")) fails Problem.damaged
  expect decode(file(1, 1, gray8, [0, 0], chunk("CgBI", []))) fails Problem.unsupported
  expect decode(file(1, 1, gray8, [5, 0])) fails Problem.damaged
  expect decode(file(0, 1, gray8, [0])) fails Problem.damaged
  expect decode(file(0x7fff_ffff, 0x7fff_ffff, [16, 6, 0, 0, 0], [0])) fails Problem.damaged
}

// Damage to a whole file stops at a checksum, so this puts it behind the checksums.
test "no header, palette or rows cause a panic" (
  size: (u8, u8),
  color_type: ColorType,
  depth_power: u8,
  is_interlaced: Bool,
  palette: List<u8>,
  transparency: List<u8>,
  rows: [u8; 8],
) {
  (width, height) = (size.0 % 3 + 1, size.1 % 3 + 1)
  format = [u8(1) << (depth_power % 6), color_type.code, 0, 0, u8(is_interlaced)]
  extra = chunk("PLTE", palette) + chunk("tRNS", transparency)
  for count in 2..=rows.size {
    decoded = decode(file(width, height, format, rows[..count], extra)) catch Problem(_) {
      continue
    }

    expect decoded.pixels().size == width * height
  }
}
