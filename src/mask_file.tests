import ./color { Rgb }
import ./pngs

const canvas = Canvas { width: 2, height: 2 }

fn decode(size: Canvas, file: [u8]) -> Mask? {
  var opened = try MaskFile.open("mask.png", size, file.list())
  opened.read_bands(1)
  if opened.is_damaged { none } else { opened.bands[0] }
}

test "a mask reads back, and its ink is black" (mask: [u8; 4]) {
  file = pngs.of_mask(canvas, mask)
  expect decode(canvas, file) == mask.list()
  expect png_read.decode(file).pixels()[0].color.green == 255 - mask[0]
  expect decode(Canvas { width: 4, height: 1 }, file) is none and decode(canvas, file[1..]) is none
}

test "a color picture is read by its red" (colors: [Rgb; 4]) {
  expect decode(canvas, pngs.of_colors(canvas, colors)) == colors.map(own => 255 - own.red)
}

test "a file with too few rows or too many is damaged" {
  expect decode(canvas, pngs.of_mask(canvas, List.filled(each(2, 6), 9))) is none
}
