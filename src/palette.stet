// The distinct colors of an artwork, and how much of it each one covers.
import parallel
import ./color { Rgb }
import ./picture { Band, Pixel, tile_size }

// The colors are in the order of their packed values. A bit for each of the 16 million colors, and
// a count of the bits before each word, find a color's position from tables that fit in the
// processor's cache.
pub type Palette { pub readonly size: Size, is_present: List<u64>, count_before: List<u32> }

// Leaves out transparent pixels, whose colors nobody sees.
pub fn Palette.of(bands: [Band]) -> Palette {
  is_present = tally<u64>(
    bands,
    1 << 18,
    0,
    (a, b) => a | b,
    (band, edit own) => {
      mark(band.flats, edit own)
      mark(band.details, edit own)
    },
  )

  var size = 0, count_before = List.filled(is_present.size, u32(0))
  for i, word in is_present {
    count_before[i] = u32(size)
    size += word.count_ones()
  }

  Palette { size, is_present, count_before }
}

pub fn Palette.colors(self) -> List<Rgb> {
  var colors = List<Rgb>()
  colors.reserve_exact(@size)
  for i, word in @is_present {
    var rest = word
    while rest != 0 {
      colors.push(Rgb.unpack(u32(64 * i + rest.trailing_zeros())))
      rest &= rest - 1
    }
  }

  colors
}

// Returns the sum of each color's alphas.
pub fn Palette.weights(self, bands: [Band]) -> List<Size> {
  tally<Size>(
    bands,
    @size,
    0,
    (a, b) => a + b,
    (band, edit own) => {
      @weigh(band.flats, tile_size, edit own)
      @weigh(band.details, 1, edit own)
    },
  )
}

// Adds each band to a table that starts as zeros. Each part of the work has its own table, which
// only pays if there are several pixels for each entry.
inline fn tally<T: Plain>(
  bands: [Band],
  size: Size,
  zero: T,
  join: pure fn(T, T) -> T,
  add: pure fn(Band, edit [T]),
) -> List<T> {
  parts = (bands.sum(band => band.details.size) / max(1 << 20, 3 * size)).clamp(1, 4)
  var tables = parallel.filled_by(parts, part => {
    var own = List.filled(size, zero)
    for band in bands[part * bands.size / parts..(part + 1) * bands.size / parts] {
      add(band, edit own)
    }

    own
  })

  var all = tables.swap_remove(0)
  all.parallel_chunks(1 << 16, (start, edit chunk) => {
    for other in tables {
      for i, item in other[start..start + chunk.size] { chunk[i] = join(chunk[i], item) }
    }
  })

  all
}

fn mark(pixels: [Pixel], edit is_present: [u64]) {
  require is_present.size == 1 << 18

  for pixel in pixels {
    bits = pixel.color.pack()
    is_present[bits / 64] |= u64(pixel.alpha > 0) << (bits % 64)
  }
}

fn Palette.weigh(self, pixels: [Pixel], times: Size, edit weights: [Size]) {
  for pixel in pixels {
    if pixel.alpha > 0 and @find(pixel.color) is some(position) {
      weights[position] += times * pixel.alpha
    }
  }
}

// This is `find` for claims, which can't call what might panic.
pub spec fn Palette.position(self, color: Rgb) -> Int? {
  opaque

  bits = color.pack()
  (word, bit) = (try @is_present.get(bits / 64), u64(1) << (bits % 64))
  if (word & bit) == 0 { return none }
  Int(try @count_before.get(bits / 64)) + (word & (bit - 1)).count_ones()
}

pub inline fn Palette.find(self, color: Rgb) -> Size? {
  claim result == @position(color)

  bits = color.pack()
  (word, bit) = (@is_present[bits / 64], u64(1) << (bits % 64))
  if (word & bit) == 0 { return none }
  Int(@count_before[bits / 64]) + (word & (bit - 1)).count_ones()
}
