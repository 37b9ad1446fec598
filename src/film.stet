// A mask as a file. It's a film positive, as a screen is burned from: black is solid ink, white is
// none, and a gray is a tint.
import ./picture { Canvas }
import ./png_read
import ./png_write
import ./press { solid }
import ./separation { Mask }

pub fn encode(canvas: Canvas, mask: Mask) -> List<u8> {
  png_write.encode_gray(canvas, mask.map(coverage => solid - coverage))
}

// Returns none unless the file is a picture of this canvas.
pub fn decode(canvas: Canvas, file: [u8]) -> Mask? {
  film = png_read.decode(file) catch _ { return none }
  if film.canvas != canvas { return none }
  film.pixels().map(pixel => solid - pixel.color.red)
}

test "a mask reads back, and its ink is black" (mask: [u8; 4]) {
  canvas = Canvas { width: 2, height: 2 }
  file = encode(canvas, mask.list())
  expect decode(canvas, file) == mask.list()
  expect png_read.decode(file).pixels()[0].color.green == 255 - mask[0]
  expect decode(Canvas { width: 4, height: 1 }, file) is none and decode(canvas, file[1..]) is none
}
