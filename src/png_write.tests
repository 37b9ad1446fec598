import ./color { Rgb }
import ./pngs
import ./picture { Picture, Pixel, Resolution }
import ./studio

fn opaque(canvas: Canvas, colors: [Rgb]) -> Picture {
  Picture { canvas, bands: [studio.band_of(colors.map(color => Pixel { color, alpha: 255 }))] }
}

test "a gray picture reads back, with its resolution" (levels: [u8; 12], resolution: Resolution?) {
  width = each(1, 3, 12)
  canvas = Canvas { width, height: 12 / width, resolution }
  grays = levels.map(level => Rgb { red: level, green: level, blue: level })
  expect png_read.decode(pngs.of_mask(canvas, levels.map(level => 255 - level)))
    == opaque(canvas, grays)
}

test "a color picture reads back" (colors: [Rgb; 6]) {
  canvas = Canvas { width: 3, height: 2 }
  expect png_read.decode(pngs.of_colors(canvas, colors)) == opaque(canvas, colors)
}
