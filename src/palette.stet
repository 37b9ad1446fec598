// The distinct colors of an artwork, and how much of it each one covers.
import ./color { Rgb }
import ./picture { Pixel }

// The colors are in the order of their packed values, and each weight is the sum of its pixels'
// alphas. A bit for each of the 16 million colors, and a count of the bits before each word, find
// a color's position from tables that fit in the processor's cache.
pub type Palette {
  pub readonly colors: List<Rgb>,
  pub readonly weights: List<Size>,
  is_present: List<u64>,
  count_before: List<u32>,
}

// Leaves out transparent pixels, whose colors nobody sees.
pub fn Palette.of(pixels: [Pixel]) -> Palette {
  var is_present = List.filled(1 << 18, u64(0))
  for pixel in pixels {
    bits = pixel.color.pack()
    is_present[bits / 64] |= u64(pixel.alpha > 0) << (bits % 64)
  }

  var colors = List<Rgb>(), count_before = List.filled(is_present.size, u32(0))
  for i, word in is_present {
    count_before[i] = u32(colors.size)
    var rest = word
    while rest != 0 {
      colors.push(Rgb.unpack(u32(64 * i + rest.trailing_zeros())))
      rest &= rest - 1
    }
  }

  var palette = Palette { weights: List.filled(colors.size, 0), colors, is_present, count_before }
  for pixel in pixels {
    if palette.find(pixel.color) is some(position) { palette.weights[position] += pixel.alpha }
  }

  palette
}

pub inline fn Palette.find(self, color: Rgb) -> Size? {
  bits = color.pack()
  (word, bit) = (@is_present[bits / 64], u64(1) << (bits % 64))
  if (word & bit) == 0 { return none }
  Int(@count_before[bits / 64]) + (word & (bit - 1)).count_ones()
}
