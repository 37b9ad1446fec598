// Colors as files hold them (sRGB), and as the eye compares them (CIELAB), all in integers.
import colors

pub data Rgb { red: u8, green: u8, blue: u8 }

// Reads a color written as "#rrggbb".
pub fn Rgb.parse(text: Str) -> Rgb? {
  digits = try text.strip_prefix("#")
  if digits.size != 6 { return none }
  Rgb.unpack(try u32.of(try digits.parse_digits(16)))
}

pub fn Rgb.unpack(bits: u32) -> Rgb {
  Rgb { red: u8.wrap(bits >> 16), green: u8.wrap(bits >> 8), blue: u8.wrap(bits) }
}

// Returns the color as 0xrrggbb.
pub fn Rgb.pack(self) -> u32 { (u32(@red) << 16) | (u32(@green) << 8) | u32(@blue) }

pub Rgb is Shown {
  fn text(self) -> Text { "#{@pack().hex(6)}" }
}

pub Rgb is FromText {
  misfit = "must be a color such as #c8102e"

  fn read(text: Str) -> Rgb? { Rgb.parse(text) }
}

// CIELAB's coordinates are kept in tenths, so two colors that are 1 ΔE apart differ by 10.
pub const units_per_delta_e = 10

// Every sRGB color lies within this many units of zero on each axis. It's a multiple of 128, so the
// corners of a sketch's largest cubes do too.
pub const max_coordinate = 1152

pub type Coordinate = i16 where -max_coordinate <= it <= max_coordinate

// Lightness, green to red, and blue to yellow.
pub type Lab = [Coordinate; 3]

// Returns the square of the distance between two colors.
pub fn distance(first: Lab, second: Lab) -> Int {
  claim result == plain_distance(first, second)

  var total = 0
  for axis in 0..3 {
    gap = Int(first[axis]) - Int(second[axis])
    total += gap * gap
  }

  total
}

pub spec fn plain_distance(first: Lab, second: Lab) -> Int {
  (l, a, b) = (first[0] - second[0], first[1] - second[1], first[2] - second[2])
  l * l + a * a + b * b
}

// Both tables hold fractions of this.
const one = 65_535

// The light that each sRGB value stands for.
const light: List<u16> = List.filled_by(256, i => fraction(colors.srgb_to_linear(F64(i) / 255.0)))

// CIELAB's response to each amount of light.
const response: List<u16> = List.filled_by(one + 1, i => fraction(respond(F64(i) / F64(one))))

fn fraction(value: F64) -> u16 {
  u16((value * F64(one)).round().to_int(0, one) else panic("a fraction is from 0 to 1"))
}

// A cube root, which becomes a straight line near black.
fn respond(amount: F64) -> F64 {
  if amount > 216.0 / 24_389.0 { amount.cbrt() } else { (amount * 24_389.0 / 27.0 + 16.0) / 116.0 }
}

// Converts to CIELAB under daylight (D65).
pub fn Rgb.lab(self) -> Lab {
  (red, green, blue) = (Int(light[@red]), Int(light[@green]), Int(light[@blue]))

  // Each row of weights adds up to 65,536, so a gray has no hue at all.
  x = Int(response[(28_439 * red + 24_655 * green + 12_442 * blue + 32_768) >> 16])
  y = Int(response[(13_938 * red + 46_868 * green + 4730 * blue + 32_768) >> 16])
  z = Int(response[(1164 * red + 7174 * green + 57_198 * blue + 32_768) >> 16])
  [
    Coordinate(((1160 * y + 32_768) >> 16) - 160),
    Coordinate((5000 * (x - y) + 32_768) >> 16),
    Coordinate((2000 * (y - z) + 32_768) >> 16),
  ]
}

// Colors are converted this many at a time, one in each lane.
pub const row_size = 32

// The light for each value of a channel, in pieces that are small enough to be read by shuffles.
pub type LightTable = [[u16; 64]; 4]

pub const plain_light: LightTable = {
  var quarters = [[u16(0); 64]; 4]
  for i, amount in light { quarters[i / 64][i % 64] = amount }
  quarters
}

pub inline fn light_row(lights: LightTable, values: [u8; row_size]) -> [u16; row_size] {
  var amounts = [u16(0); row_size]
  for i in 0..4 {
    var quarter = lights[i]
    for k in 0..row_size {
      found = quarter[u16(values[k]) & 63]
      amounts[k] = if u16(values[k]) >= u16(64 * i) { found } else { amounts[k] }
    }
  }

  amounts
}

// These ranges are wider than a Coordinate's, but they follow from the arithmetic with no guard.
pub data LabRow { l: [Lightness; row_size], a: [RedGreen; row_size], b: [YellowBlue; row_size] }

type Lightness = i32 where -160 <= it <= 1000
type RedGreen = i32 where -5000 <= it <= 5000
type YellowBlue = i32 where -2000 <= it <= 2000

// Converts colors as `lab` does, from the light of each channel.
pub inline fn LabRow.of(channels: [[u16; row_size]; 3]) -> LabRow {
  var amounts = [[u16(0); row_size]; 3]
  for k in 0..row_size {
    (r, g, b) = (u32(channels[0][k]), u32(channels[1][k]), u32(channels[2][k]))
    amounts[0][k] = u16((28_439 * r + 24_655 * g + 12_442 * b + 32_768) >> 16)
    amounts[1][k] = u16((13_938 * r + 46_868 * g + 4730 * b + 32_768) >> 16)
    amounts[2][k] = u16((1164 * r + 7174 * g + 57_198 * b + 32_768) >> 16)
  }

  var responses = [[u16(0); row_size]; 3]
  for axis in 0..3 {
    for k in 0..row_size { responses[axis][k] = response[amounts[axis][k]] }
  }

  var row = LabRow { l: [0; row_size], a: [0; row_size], b: [0; row_size] }
  for k in 0..row_size {
    (x, y, z) = (i32(responses[0][k]), i32(responses[1][k]), i32(responses[2][k]))
    row.l[k] = ((1160 * y + 32_768) >> 16) - 160
    row.a[k] = (5000 * (x - y) + 32_768) >> 16
    row.b[k] = (2000 * (y - z) + 32_768) >> 16
  }

  row
}
