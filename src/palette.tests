import ./studio

table Shade     | bits: u32 {
  first         | 0x000000
  end_of_word   | 0x00003f
  start_of_word | 0x000040
  middle        | 0x804041
  last          | 0xffffff
}

test "it has each visible color once, with the sum of its alphas" (drawn: List<(Shade, u8, u8)>) {
  bands = drawn.map(((shade, alpha, count)) => {
    studio.band_of(List.filled(count, Pixel { color: Rgb.unpack(shade.bits), alpha }))
  })

  palette = Palette.of(bands)
  (colors, weights) = (palette.colors(), palette.weights(bands))
  var position = 0
  for shade in Shade.all {
    color = Rgb.unpack(shade.bits)
    weight = drawn.sum(((own, alpha, count)) => if own == shade { Int(alpha) * count } else { 0 })
    if weight == 0 {
      expect palette.find(color) is none
      continue
    }

    expect palette.find(color) == position
    expect colors[position] == color and weights[position] == weight
    position += 1
  }

  expect palette.size() == position and colors.size == position
}

test "artwork that's large enough to be counted in parts has each color once, with all its weight" {
  set_time_limit(120s)
  bands = List.filled_by(18, band => {
    Band.of(
      List<u8>.filled_by(4 << 17, i => [u8(0), u8(i / 4 % 2), u8(band * (i / 4 % 2)), 3][i % 4])
    )
  })

  palette = Palette.of(bands)
  expect palette.colors().map(own => own.pack())
    == [u32(0)] + List.filled_by(18, band => u32(256 + band))
  expect palette.weights(bands) == [Size((18 * 3) << 16)] + List.filled(18, Size(3 << 16))
}
