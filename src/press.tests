const black = Rgb.unpack(0x000000)
const white = Rgb.unpack(0xffffff)

fn ink(bits: u32, opacity: Percent) -> Ink { Ink { name: "ink", color: Rgb.unpack(bits), opacity } }

test "a solid print on white is the ink's own color" (any_ink: Ink) {
  expect print(white, any_ink, solid) == any_ink.color
}

test "a transparent ink vanishes on black, and a half-opaque one is half as bright" {
  expect print(black, ink(0xffc800, 0), solid) == black
  expect print(black, ink(0xfec800, 50), solid) == Rgb.unpack(0x7f6400)
}

test "transparent cyan and yellow make green in either order" {
  (cyan, yellow) = (ink(0x00ffff, 0), ink(0xffff00, 0))
  expect print(print(white, cyan, solid), yellow, solid) == Rgb.unpack(0x00ff00)
  expect print(print(white, yellow, solid), cyan, solid) == Rgb.unpack(0x00ff00)
}

test "a tint lies between the bare color and the solid" {
  expect print(white, ink(0xff0000, 100), 51) == Rgb.unpack(0xffcccc)
}

test "it rounds the formula's real value" (beneath: u8, value: u8, opacity: Percent, coverage: u8) {
  (hiding, area) = (F64(opacity) / 100.0, F64(coverage) / 255.0)
  layer = hiding * F64(value) + (1.0 - hiding) * F64(value) * F64(beneath) / 255.0
  expected = area * layer + (1.0 - area) * F64(beneath)
  expect (F64(print_channel(beneath, value, opacity, coverage)) - expected).abs() < 0.500001
}

test "a layer prints as its ink does" (beneath: Rgb, any_ink: Ink, coverage: u8) {
  ramps = layer(any_ink, coverage)
  (red, green) = (ramps[0].over(beneath.red), ramps[1].over(beneath.green))
  expect Rgb { red, green, blue: ramps[2].over(beneath.blue) } == print(beneath, any_ink, coverage)
}
