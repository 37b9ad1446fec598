import ./studio

table Shade     | bits: u32 {
  first         | 0x000000
  end_of_word   | 0x00003f
  start_of_word | 0x000040
  middle        | 0x804041
  last          | 0xffffff
}

test "it has each visible color once, with the sum of its alphas" (drawn: List<(Shade, u8, u8)>) {
  bands = drawn.map(((shade, alpha, count)) => {
    studio.band_of(List.filled(count, Pixel { color: Rgb.unpack(shade.bits), alpha }))
  })

  palette = Palette.of(bands)
  (colors, weights) = (palette.colors(), palette.weights(bands))
  var position = 0
  for shade in Shade.all {
    color = Rgb.unpack(shade.bits)
    weight = drawn.sum(((own, alpha, count)) => if own == shade { Int(alpha) * count } else { 0 })
    if weight == 0 {
      expect palette.find(color) is none
      continue
    }

    expect palette.find(color) == position
    expect colors[position] == color and weights[position] == weight
    position += 1
  }

  expect palette.size == position and colors.size == position
}
