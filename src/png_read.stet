// Reads PNG files of every color type and bit depth, interlaced or not. Colors are taken as sRGB.
import crc
import cursor
import ./color { Rgb }
import ./inflate
import ./picture { Canvas, Picture, Pixel, Resolution, Side }

pub const signature: [u8; 8] = [0x89, 'P', 'N', 'G', '\r', '\n', 0x1a, '\n']

pub table Problem | message: LogLine {
  not_png         | "it isn't a PNG file"
  cut_short       | "the PNG file is cut short"
  damaged         | "the PNG file is damaged"
  unsupported     | "the PNG file needs a feature that isn't in the standard"
}

Problem is Shown {
  fn text(self) -> LogLine { @message }
}

pub table ColorType | code: u8 | samples: Int | min_depth: Int | max_depth: Int {
  gray              | 0        | 1            | 1              | 16
  rgb               | 2        | 3            | 8              | 16
  indexed           | 3        | 1            | 1              | 8
  gray_alpha        | 4        | 2            | 8              | 16
  rgba              | 6        | 4            | 8              | 16
}

// The chunks that matter, with those of the pixels joined together.
data Chunks {
  header: [u8] = [],
  palette: [u8] = [],
  transparency: [u8] = [],
  resolution: Resolution? = none,
  compressed: List<u8> = [],
}

fn read_chunks(file: [u8]) -> Chunks {
  var input = cursor.new(file.strip_prefix(signature) else fail Problem.not_png)
  var chunks = Chunks {}
  loop {
    size = input.be32() catch _ { fail Problem.cut_short }
    chunk = input.bytes(4 + Int(size) + 4) catch _ { fail Problem.cut_short }
    if chunk.be32(chunk.size - 4) != crc.crc32(0, chunk[..chunk.size - 4]) { fail Problem.damaged }

    body = chunk[4..chunk.size - 4]
    match chunk[..4].utf8() else fail Problem.damaged {
      "IHDR" => chunks.header = body
      "PLTE" => chunks.palette = body
      "tRNS" => chunks.transparency = body
      "pHYs" => {
        if body.size != 9 { fail Problem.damaged }
        chunks.resolution = Resolution {
          across: body.load_be32(0),
          down: body.load_be32(4),
          unit: body[8],
        }
      }
      "IDAT" => chunks.compressed.extend(body)
      "IEND" => return chunks
      // A capital letter marks a chunk that a reader mustn't skip.
      else => if chunk[0] is 'A'..='Z' { fail Problem.unsupported }
    }
  }
}

// How a row's bytes stand for pixels. `transparent_key` has the samples of the one transparent
// color, in a file that has such a color instead of an alpha channel.
data Format { color_type: ColorType, depth: Int, palette: List<Pixel>, transparent_key: List<Int> }

fn Format.new(chunks: Chunks) -> Format {
  (depth, code) = (Int(chunks.header[8]), chunks.header[9])
  color_type = ColorType.all.first_where(known => known.code == code) else fail Problem.damaged
  if not depth.is_power_of_two() or not color_type.min_depth <= depth <= color_type.max_depth {
    fail Problem.damaged
  }

  // Entries past the end of the list of alphas are opaque.
  palette = List.filled_by(chunks.palette.size / 3, i => {
    entry = chunks.palette[3 * i..]
    color = Rgb { red: entry[0], green: entry[1], blue: entry[2] }
    Pixel { color, alpha: chunks.transparency.get(i) else 255 }
  })

  var transparent_key = List<Int>()
  if color_type is :gray | :rgb and not chunks.transparency.is_empty() {
    if chunks.transparency.size != 2 * color_type.samples { fail Problem.damaged }
    transparent_key = chunks.transparency.chunks(2).map(pair => Int(pair.load_be16(0)))
  }

  Format { color_type, depth, palette, transparent_key }
}

fn Format.row_bytes(self, width: Int) -> Int { (width * @color_type.samples * @depth).ceil_div(8) }

inline fn Format.sample(self, row: [u8], index: Int) -> Int {
  if @depth == 8 { return row[index] }
  if @depth == 16 { return row.load_be16(2 * index) }
  bit = index * @depth
  (Int(row[bit / 8]) >> (8 - @depth - bit % 8)) & ((1 << @depth) - 1)
}

// Returns a sample on a scale from 0 to 255.
inline fn Format.level(self, row: [u8], index: Int) -> u8 {
  if @depth == 8 { return row[index] }
  largest = (1 << @depth) - 1
  u8((@sample(row, index) * 255 + largest / 2) / largest)
}

inline fn Format.pixel(self, row: [u8], x: Int) -> Pixel {
  at = x * @color_type.samples
  first = @level(row, at)
  color = match @color_type {
    :indexed => return @palette.get(@sample(row, at)) else fail Problem.damaged
    :gray | :gray_alpha => Rgb { red: first, green: first, blue: first }
    :rgb | :rgba => Rgb { red: first, green: @level(row, at + 1), blue: @level(row, at + 2) }
  }

  if @color_type is :gray_alpha | :rgba {
    return Pixel { color, alpha: @level(row, at + @color_type.samples - 1) }
  }

  var is_key = not @transparent_key.is_empty()
  for i, key in @transparent_key { is_key = is_key and @sample(row, at + i) == key }
  Pixel { color, alpha: if is_key { 0 } else { 255 } }
}

// A grid of pixels whose rows are stored together. An interlaced file has up to seven.
data Pass { left: Int, top: Int, across: Int, down: Int, width: Int, height: Int }

const interlaced_grids = [
  (0, 0, 8, 8),
  (4, 0, 8, 8),
  (0, 4, 4, 8),
  (2, 0, 4, 4),
  (0, 2, 2, 4),
  (1, 0, 2, 2),
  (0, 1, 1, 2),
]

fn passes_of(canvas: Canvas, is_interlaced: Bool) -> List<Pass> {
  grids: List<(Int, Int, Int, Int)> = if is_interlaced {
    interlaced_grids.list()
  } else {
    [(0, 0, 1, 1)]
  }

  grids.filter_map(((left, top, across, down)) => {
    (width, height) = ((canvas.width - left).ceil_div(across), (canvas.height - top).ceil_div(down))
    if width > 0 and height > 0 { Pass { left, top, across, down, width, height } } else { none }
  })
}

// Each byte is stored as its difference from a guess, which is made from the bytes of the pixels
// to the left and above. `step` is the size of a pixel.
fn unfilter(filter: u8, edit row: [u8], above: [u8], step: Int) {
  match filter {
    0 => {}
    1 => for i in step..row.size { row[i] +%= row[i - step] }
    2 => for i in 0..row.size { row[i] +%= above[i] }
    3 => for i in 0..row.size {
      left = if i < step { 0 } else { Int(row[i - step]) }
      row[i] +%= u8((left + above[i]) / 2)
    }
    4 => for i in 0..row.size {
      row[i] +%= if i < step { above[i] } else { paeth(row[i - step], above[i], above[i - step]) }
    }
    else => fail Problem.damaged
  }
}

fn paeth(left: u8, up: u8, corner: u8) -> u8 {
  guess = Int(left) + up - corner
  (to_left, to_up, to_corner) = ((guess - left).abs(), (guess - up).abs(), (guess - corner).abs())
  if to_left <= min(to_up, to_corner) { left } else if to_up <= to_corner { up } else { corner }
}

pub fn decode(file: [u8]) -> Picture {
  chunks = read_chunks(file)
  header = chunks.header
  if header.size != 13 { fail Problem.damaged }
  if header[10] != 0 or header[11] != 0 or header[12] > 1 { fail Problem.unsupported }

  canvas = Canvas {
    width: Side.of(header.load_be32(0)) else fail Problem.damaged,
    height: Side.of(header.load_be32(4)) else fail Problem.damaged,
    resolution: chunks.resolution,
  }

  format = Format.new(chunks)
  passes = passes_of(canvas, header[12] == 1)
  size = passes.sum(pass => i128(1 + format.row_bytes(pass.width)) * pass.height)
  var rows = inflate.decompress(chunks.compressed, Int.of(size) else fail Problem.damaged) catch _ {
    fail Problem.damaged
  }

  var pixels = List.filled(canvas.width * canvas.height, Pixel { color: Rgb.unpack(0), alpha: 0 })
  var at = 0
  for pass in passes {
    var above = List.filled(format.row_bytes(pass.width), u8(0))
    for y in 0..pass.height {
      filter = rows[at]
      edit row = rows[at + 1..at + 1 + above.size]
      unfilter(filter, edit row, above, format.row_bytes(1))
      start = (pass.top + y * pass.down) * canvas.width + pass.left
      for x in 0..pass.width { pixels[start + x * pass.across] = format.pixel(row, x) }
      above.copy_from(row)
      at += 1 + above.size
    }
  }

  Picture { canvas, pixels }
}
