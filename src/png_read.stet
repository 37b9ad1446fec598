// Reads PNG files of every color type and bit depth, interlaced or not. Colors are taken as sRGB.
import crc
import cursor
import parallel
import ./color { Rgb }
import ./filters
import ./inflate { Damaged, Inflater, Piece }
import ./picture { Band, Canvas, Picture, Pixel, Resolution, Side }

pub const signature: [u8; 8] = [0x89, 'P', 'N', 'G', '\r', '\n', 0x1a, '\n']

pub table Problem | message: LogLine {
  not_png         | "it isn't a PNG file"
  cut_short       | "the PNG file is cut short"
  damaged         | "the PNG file is damaged"
  unsupported     | "the PNG file needs a feature that isn't in the standard"
}

Problem is Shown {
  fn text(self) -> LogLine { @message }
}

pub table ColorType | code: u8 | samples: Int | min_depth: Int | max_depth: Int {
  gray              | 0        | 1            | 1              | 16
  rgb               | 2        | 3            | 8              | 16
  indexed           | 3        | 1            | 1              | 8
  gray_alpha        | 4        | 2            | 8              | 16
  rgba              | 6        | 4            | 8              | 16
}

// The chunks that matter. `compressed` says where those of the pixels are in the file.
data Chunks {
  header: [u8] = [],
  palette: [u8] = [],
  transparency: [u8] = [],
  resolution: Resolution? = none,
  compressed: List<(Size, Size)> = [],
}

fn read_chunks(file: [u8]) -> Chunks {
  var input = cursor.new(file.strip_prefix(signature) else fail Problem.not_png)
  var chunks = Chunks {}, at = signature.size
  loop {
    size = input.be32() catch _ { fail Problem.cut_short }
    chunk = input.bytes(4 + Int(size) + 4) catch _ { fail Problem.cut_short }
    if chunk.be32(chunk.size - 4) != crc.crc32(0, chunk[..chunk.size - 4]) { fail Problem.damaged }

    body = chunk[4..chunk.size - 4]
    at += 4 + chunk.size
    match chunk[..4].utf8() else fail Problem.damaged {
      "IHDR" => chunks.header = body
      "PLTE" => chunks.palette = body
      "tRNS" => chunks.transparency = body
      "pHYs" => {
        if body.size != 9 { fail Problem.damaged }
        chunks.resolution = Resolution {
          across: body.load_be32(0),
          down: body.load_be32(4),
          unit: body[8],
        }
      }
      "IDAT" => chunks.compressed.push((at - 4 - body.size, body.size))
      "IEND" => return chunks
      // A capital letter marks a chunk that a reader mustn't skip.
      else => if chunk[0] is 'A'..='Z' { fail Problem.unsupported }
    }
  }
}

// How a row's bytes stand for pixels. `transparent_key` has the samples of the one transparent
// color, in a file that has such a color instead of an alpha channel.
data Format { color_type: ColorType, depth: Int, palette: List<Pixel>, transparent_key: List<Int> }

fn Format.new(chunks: Chunks) -> Format {
  (depth, code) = (Int(chunks.header[8]), chunks.header[9])
  color_type = ColorType.all.first_where(known => known.code == code) else fail Problem.damaged
  if not depth.is_power_of_two() or not color_type.min_depth <= depth <= color_type.max_depth {
    fail Problem.damaged
  }

  // Entries past the end of the list of alphas are opaque.
  palette = List.filled_by(chunks.palette.size / 3, i => {
    entry = chunks.palette[3 * i..]
    color = Rgb { red: entry[0], green: entry[1], blue: entry[2] }
    Pixel { color, alpha: chunks.transparency.get(i) else 255 }
  })

  var transparent_key = List<Int>()
  if color_type is :gray | :rgb and not chunks.transparency.is_empty() {
    if chunks.transparency.size != 2 * color_type.samples { fail Problem.damaged }

    // Each sample is given in 16 bits, of which only the lowest `depth` count.
    transparent_key =
      chunks.transparency.chunks(2).map(pair => Int(pair.load_be16(0)) % (1 << depth))
  }

  Format { color_type, depth, palette, transparent_key }
}

fn Format.row_bytes(self, width: Int) -> Int { (width * @color_type.samples * @depth).ceil_div(8) }

inline fn Format.sample(self, row: [u8], index: Int) -> Int {
  if @depth == 8 { return row[index] }
  if @depth == 16 { return row.load_be16(2 * index) }
  bit = index * @depth
  (Int(row[bit / 8]) >> (8 - @depth - bit % 8)) & ((1 << @depth) - 1)
}

// Returns a sample on a scale from 0 to 255.
inline fn Format.level(self, row: [u8], index: Int) -> u8 {
  if @depth == 8 { return row[index] }
  largest = (1 << @depth) - 1
  u8((@sample(row, index) * 255 + largest / 2) / largest)
}

inline fn Format.pixel(self, row: [u8], x: Int) -> Pixel {
  at = x * @color_type.samples
  first = @level(row, at)
  color = match @color_type {
    :indexed => return @palette.get(@sample(row, at)) else fail Problem.damaged
    :gray | :gray_alpha => Rgb { red: first, green: first, blue: first }
    :rgb | :rgba => Rgb { red: first, green: @level(row, at + 1), blue: @level(row, at + 2) }
  }

  if @color_type is :gray_alpha | :rgba {
    return Pixel { color, alpha: @level(row, at + @color_type.samples - 1) }
  }

  var is_key = not @transparent_key.is_empty()
  for i, key in @transparent_key { is_key = is_key and @sample(row, at + i) == key }
  Pixel { color, alpha: if is_key { 0 } else { 255 } }
}

// A grid of pixels whose rows are stored together. An interlaced file has up to seven.
data Pass { left: Int, top: Int, across: Int, down: Int, width: Int, height: Int }

const interlaced_grids = [
  (0, 0, 8, 8),
  (4, 0, 8, 8),
  (0, 4, 4, 8),
  (2, 0, 4, 4),
  (0, 2, 2, 4),
  (1, 0, 2, 2),
  (0, 1, 1, 2),
]

fn passes_of(canvas: Canvas) -> List<Pass> {
  interlaced_grids.filter_map(((left, top, across, down)) => {
    (width, height) = ((canvas.width - left).ceil_div(across), (canvas.height - top).ceil_div(down))
    if width > 0 and height > 0 { Pass { left, top, across, down, width, height } } else { none }
  })
}

// Turns a row into a red, green, blue and alpha for each pixel.
fn Format.convert(self, row: [u8], edit samples: [u8]) {
  if @depth == 8 and @color_type is :rgba { return samples.copy_from(row) }

  for x in 0..samples.size / 4 {
    Pixel { color, alpha } = @pixel(row, x)
    samples.chunk(x, 4).copy_from([color.red, color.green, color.blue, alpha])
  }
}

// A file whose chunks have been checked, and whose pixels are still compressed.
pub type Png { pub readonly canvas: Canvas, format: Format, is_interlaced: Bool, stream: List<u8> }

pub fn Png.open(take file: List<u8>) -> Png {
  chunks = read_chunks(file)
  header = chunks.header
  if header.size != 13 { fail Problem.damaged }
  if header[10] != 0 or header[11] != 0 or header[12] > 1 { fail Problem.unsupported }

  canvas = Canvas {
    width: Side.of(header.load_be32(0)) else fail Problem.damaged,
    height: Side.of(header.load_be32(4)) else fail Problem.damaged,
    resolution: chunks.resolution,
  }

  (format, is_interlaced, parts) = (Format.new(chunks), header[12] == 1, copy chunks.compressed)

  // The parts of the stream are joined up where the file was.
  var stream = file, size = 0
  for (start, count) in parts {
    stream.copy_items(start, size, count)
    size += count
  }

  stream.truncate(size)
  Png { canvas, format, is_interlaced, stream }
}

// Reads stored rows, each of which has its filter and then `row_bytes`.
fn Png.read_rows(self, edit inflater: Inflater, rows: Size, row_bytes: Size, edit piece: Piece) {
  size = Size.of(i128(rows) * (1 + row_bytes)) else fail Problem.damaged
  inflater.read(@stream, size, edit piece) catch Damaged(_) { fail Problem.damaged }
}

fn Png.start(self) -> Inflater {
  Inflater.new(@stream) catch Damaged(_) { fail Problem.damaged }
}

fn Png.finish(self, edit inflater: Inflater) {
  inflater.finish(@stream) catch Damaged(_) { fail Problem.damaged }
}

// Undoes the filters of some stored rows, and visits each. `above` is the row before them, which is
// empty at the top, and it's left as the last of them.
inline fn Png.unfilter(
  self,
  edit stored: [u8],
  row_bytes: Size,
  edit above: List<u8>,
  visit: fn(Size, [u8]) fails Problem,
) {
  above.grow_to(row_bytes, 0)
  for y in 0..stored.size / (1 + row_bytes) {
    filter = stored[y * (1 + row_bytes)]
    edit row = stored.chunk(y, 1 + row_bytes)[1..]
    if not filters.undo(filter, edit row, above, @format.row_bytes(1)) { fail Problem.damaged }
    above.copy_from(row)
    visit(y, row)
  }
}

// Returns the four samples of every pixel of an interlaced file.
fn Png.weave(self) -> List<u8> {
  var inflater = @start(), passes = passes_of(@canvas), pieces = List<Piece>()
  for pass in passes {
    var piece = Piece()
    @read_rows(edit inflater, pass.height, @format.row_bytes(pass.width), edit piece)
    pieces.push(piece)
  }

  @finish(edit inflater)
  var samples = List.filled(4 * @canvas.width * @canvas.height, u8(0))
  for i, pass in passes {
    var above = List<u8>(), own = List.filled(4 * pass.width, u8(0))
    @unfilter(edit pieces[i].bytes(), @format.row_bytes(pass.width), edit above, (y, row) => {
      @format.convert(row, edit own)
      start = (pass.top + y * pass.down) * @canvas.width + pass.left
      for x in 0..pass.width {
        samples.store_le32(4 * (start + x * pass.across), own.load_le32(4 * x))
      }
    })
  }

  samples
}

// Each band is inflated while another core unfilters and packs the one before.
fn Png.bands(self) -> List<Band> {
  if @is_interlaced {
    samples = @weave()
    return parallel.map(samples.chunks(4 * @canvas.width * @canvas.band_height()).list(), Band.of)
  }

  var inflater = @start(), ahead = Piece(), ready = Piece()
  var bands = List<Band>(), above = List<u8>(), samples = List<u8>()
  (width, row_bytes) = (@canvas.width, @format.row_bytes(@canvas.width))
  for band in 0..=@canvas.band_count() {
    _ = parallel.both_complete(
      () => if band == @canvas.band_count() {
        @finish(edit inflater)
      } else {
        @read_rows(edit inflater, @canvas.rows_in(band), row_bytes, edit ahead)
      },
      () => if band > 0 {
        samples.grow_to(4 * width * @canvas.rows_in(0), 0)
        @unfilter(edit ready.bytes(), row_bytes, edit above, (y, row) => {
          @format.convert(row, edit samples.chunk(y, 4 * width))
        })

        bands.push(Band.of(samples[..4 * width * @canvas.rows_in(band - 1)]))
      },
    )

    swap(edit ahead, edit ready)
  }

  bands
}

pub fn decode(take file: List<u8>) -> Picture {
  png = Png.open(file)
  Picture { canvas: png.canvas, bands: png.bands() }
}

// Reads the red of a picture's pixels, some rows at a time. A file of plain gray is inflated as
// it's read, and any other is decoded whole.
pub type Reds { pub readonly canvas: Canvas, source: Source, next_row: Size = 0 }

type Source = gray(GrayRows) | whole(List<u8>)

data GrayRows { png: Png, inflater: Inflater, piece: Piece = Piece(), above: List<u8> = [] }

pub fn Reds.open(take file: List<u8>) -> Reds {
  png = Png.open(file)
  canvas = png.canvas
  if png.format.color_type is :gray and png.format.depth == 8 and not png.is_interlaced {
    return Reds { canvas, source: :gray(GrayRows { inflater: png.start(), png }) }
  }

  pixels = Picture { canvas, bands: png.bands() }.pixels()
  Reds { canvas, source: :whole(pixels.map(pixel => pixel.color.red)) }
}

// Visits each of the next rows. The file's checksum is tested along with its last.
pub inline fn Reds.read(edit self, rows: Size, visit: fn(Size, [u8])) {
  (width, first) = (@canvas.width, replace(edit @next_row, @next_row + rows))
  match edit @source {
    :whole(reds) => for y in 0..rows { visit(y, reds.chunk(first + y, width)) }
    :gray(own) => {
      own.png.read_rows(edit own.inflater, rows, width, edit own.piece)
      if first + rows == @canvas.height { own.png.finish(edit own.inflater) }
      own.png.unfilter(edit own.piece.bytes(), width, edit own.above, (y, row) => visit(y, row))
    }
  }
}
