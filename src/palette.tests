import ./studio

table Shade     | bits: u32 {
  first         | 0x000000
  end_of_word   | 0x00003f
  start_of_word | 0x000040
  middle        | 0x804041
  last          | 0xffffff
}

test "it has each visible color once, with the sum of its alphas" (drawn: List<(Shade, u8, u8)>) {
  palette = Palette.of(drawn.map(((shade, alpha, count)) => {
    studio.band_of(List.filled(count, Pixel { color: Rgb.unpack(shade.bits), alpha }))
  }))

  var position = 0
  for shade in Shade.all {
    color = Rgb.unpack(shade.bits)
    weight = drawn.sum(((own, alpha, count)) => if own == shade { Int(alpha) * count } else { 0 })
    if weight == 0 {
      expect palette.find(color) is none
      continue
    }

    expect palette.find(color) == position
    expect palette.colors[position] == color and palette.weights[position] == weight
    position += 1
  }

  expect palette.colors.size == position
}
