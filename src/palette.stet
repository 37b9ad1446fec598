// The distinct colors of an artwork, and how much of it each one covers.
import parallel
import ./color { Rgb }
import ./numbering { Numbering }
import ./picture { Band, Pixel, tile_size }

// The colors are in the order of their packed values.
pub type Palette { packed: Numbering }

pub fn Palette.size(self) -> Size { @packed.size }

// Leaves out transparent pixels, whose colors nobody sees.
pub fn Palette.of(bands: [Band]) -> Palette {
  is_present = tally<u64>(
    bands,
    numbering.words_for(1 << 24),
    0,
    (a, b) => a | b,
    (band, edit own) => {
      mark(band.flats, edit own)
      mark(band.details, edit own)
    },
  )

  Palette { packed: Numbering.of(is_present) }
}

pub fn Palette.colors(self) -> List<Rgb> {
  var colors = List<Rgb>()
  colors.reserve_exact(@size())
  @packed.each(bits => colors.push(Rgb.unpack(bits)))
  colors
}

// Returns the sum of each color's alphas.
pub fn Palette.weights(self, bands: [Band]) -> List<Size> {
  tally<Size>(
    bands,
    @size(),
    0,
    (a, b) => a + b,
    (band, edit own) => {
      @weigh(band.flats, tile_size, edit own)
      @weigh(band.details, 1, edit own)
    },
  )
}

// Adds each band to a table that starts as zeros. Each part of the work has its own table, which
// only pays if there are several pixels for each entry.
inline fn tally<T: Plain>(
  bands: [Band],
  size: Size,
  zero: T,
  join: pure fn(T, T) -> T,
  add: pure fn(Band, edit [T]),
) -> List<T> {
  parts = (bands.sum(band => band.details.size) / max(1 << 20, 3 * size)).clamp(1, 4)
  var tables = parallel.filled_by(parts, part => {
    var own = List.filled(size, zero)
    for band in bands[part * bands.size / parts..(part + 1) * bands.size / parts] {
      add(band, edit own)
    }

    own
  })

  var all = tables.swap_remove(0)
  all.parallel_chunks(1 << 16, (start, edit chunk) => {
    for other in tables {
      for i, item in other[start..start + chunk.size] { chunk[i] = join(chunk[i], item) }
    }
  })

  all
}

fn mark(pixels: [Pixel], edit is_present: [u64]) {
  require is_present.size == 1 << 18

  for pixel in pixels {
    numbering.mark(edit is_present, pixel.color.pack(), pixel.alpha > 0)
  }
}

fn Palette.weigh(self, pixels: [Pixel], times: Size, edit weights: [Size]) {
  for pixel in pixels {
    if pixel.alpha > 0 and @find(pixel.color) is some(position) {
      weights[position] += times * pixel.alpha
    }
  }
}

// This is `find` for claims, which can't call what might panic.
pub spec fn Palette.position(self, color: Rgb) -> Int? {
  opaque

  @packed.number_of(color.pack())
}

pub inline fn Palette.find(self, color: Rgb) -> Size? {
  claim result == @position(color)

  @packed.find(color.pack())
}
