// Whole PNG files for tests, made as the program makes its own.
import ./color { Rgb }
import ./deflate
import ./deflate_colors
import ./mask_file
import ./picture { Canvas, Pixel }
import ./png_read { ColorType }
import ./png_write { Chunk }

fn file_of(canvas: Canvas, color_type: ColorType, chunk: Chunk) -> List<u8> {
  concat([png_write.start(canvas, color_type), chunk.bytes, png_write.end(chunk.checksum)])
}

pub fn of_mask(canvas: Canvas, mask: [u8]) -> List<u8> {
  file_of(canvas, :gray, mask_file.encode(canvas, mask.list()))
}

pub fn of_colors(canvas: Canvas, colors: [Rgb]) -> List<u8> {
  segments =
    deflate_colors.compress(List.filled_by(colors.size, i => u32(i)), canvas.width, [colors.list()])
  file_of(canvas, :rgb, png_write.chunk(segments[0]))
}

pub fn of_pixels(canvas: Canvas, pixels: [Pixel]) -> List<u8> {
  var rows = List<u8>()
  for i, pixel in pixels {
    if i % canvas.width == 0 { rows.push(0) }
    rows.extend([pixel.color.red, pixel.color.green, pixel.color.blue, pixel.alpha])
  }

  file_of(canvas, :rgba, png_write.chunk(deflate.compress(rows, 1 + 4 * canvas.width)))
}
