// The distinct colors of an artwork, and how much of it each one covers.
import parallel
import ./color { Rgb }
import ./picture { Band, Pixel, tile_size }

// The colors are in the order of their packed values, and each weight is the sum of its pixels'
// alphas. A bit for each of the 16 million colors, and a count of the bits before each word, find
// a color's position from tables that fit in the processor's cache.
pub type Palette {
  pub readonly colors: List<Rgb>,
  pub readonly weights: List<Size>,
  is_present: List<u64>,
  count_before: List<u32>,
}

// Each part of the work has its own tables, which only pay if there are enough pixels.
fn parts_for(bands: [Band]) -> Size { (bands.sum(band => band.details.size) >> 20).clamp(1, 4) }

// Leaves out transparent pixels, whose colors nobody sees.
pub fn Palette.of(bands: [Band]) -> Palette {
  parts = parts_for(bands)
  is_present = combined(
    parts,
    (a, b) => a | b,
    part => {
      var own = List.filled(1 << 18, u64(0))
      for i in part * bands.size / parts..(part + 1) * bands.size / parts {
        mark(bands[i].flats, edit own)
        mark(bands[i].details, edit own)
      }

      own
    },
  )

  var colors = List<Rgb>(), count_before = List.filled(is_present.size, u32(0))
  for i, word in is_present {
    count_before[i] = u32(colors.size)
    var rest = word
    while rest != 0 {
      colors.push(Rgb.unpack(u32(64 * i + rest.trailing_zeros())))
      rest &= rest - 1
    }
  }

  unweighed = Palette { weights: [], colors, is_present, count_before }
  weights = combined<Size>(
    parts,
    (a, b) => a + b,
    part => {
      var own = List<Size>.filled(unweighed.colors.size, 0)
      for i in part * bands.size / parts..(part + 1) * bands.size / parts {
        unweighed.weigh(bands[i].flats, tile_size, edit own)
        unweighed.weigh(bands[i].details, 1, edit own)
      }

      own
    },
  )

  Palette { ..unweighed, weights }
}

// Makes a table for each part, and joins them item by item.
inline fn combined<T: Plain>(
  parts: Size,
  join: pure fn(T, T) -> T,
  make: pure fn(Size) -> List<T>,
) -> List<T> {
  var tables = parallel.filled_by(parts, part => make(part)), all = tables.swap_remove(0)
  all.parallel_chunks(1 << 16, (start, edit chunk) => {
    for other in tables {
      for i, item in other[start..start + chunk.size] { chunk[i] = join(chunk[i], item) }
    }
  })

  all
}

fn mark(pixels: [Pixel], edit is_present: [u64]) {
  require is_present.size == 1 << 18

  for pixel in pixels {
    bits = pixel.color.pack()
    is_present[bits / 64] |= u64(pixel.alpha > 0) << (bits % 64)
  }
}

fn Palette.weigh(self, pixels: [Pixel], times: Size, edit weights: [Size]) {
  for pixel in pixels {
    if pixel.alpha > 0 and @find(pixel.color) is some(position) {
      weights[position] += times * pixel.alpha
    }
  }
}

pub inline fn Palette.find(self, color: Rgb) -> Size? {
  bits = color.pack()
  (word, bit) = (@is_present[bits / 64], u64(1) << (bits % 64))
  if (word & bit) == 0 { return none }
  Int(@count_before[bits / 64]) + (word & (bit - 1)).count_ones()
}
