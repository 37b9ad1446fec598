import ./studio { band_of, pixel }

test "a band gives back its visible pixels" (runs: List<(Bool, Bool, u8)>) {
  pixels = runs.flat_map(((is_red, is_visible, count)) => {
    List.filled(
      count,
      pixel(if is_red { 0xff0000 } else { 0x0000ff }, if is_visible { 1 } else { 0 }),
    )
  })

  read_back = Picture { canvas: Canvas { width: 1, height: 1 }, bands: [band_of(pixels)] }.pixels()
  expect read_back.size == pixels.size
  for i, own in pixels {
    expect read_back[i] == own or (own.alpha == 0 and read_back[i].alpha == 0)
  }
}

test "a flat tile takes one pixel" {
  band = band_of(List.filled(200, pixel(1)))
  expect (band.flats.size, band.details.size) == (3, 8)
}
