// Writes PNG files of 8 bits a sample, in gray for masks and in color for previews.
import crc
import ./color { Rgb }
import ./deflate
import ./picture { Canvas }
import ./png_read { ColorType }

pub fn encode_gray(canvas: Canvas, levels: [u8]) -> List<u8> {
  require levels.size == canvas.width * canvas.height

  encode(canvas, :gray, (y, edit row) => row.copy_from(levels.chunk(y, canvas.width)))
}

pub fn encode_colors(canvas: Canvas, colors: [Rgb]) -> List<u8> {
  require colors.size == canvas.width * canvas.height

  encode(canvas, :rgb, (y, edit row) => {
    for x, color in colors.chunk(y, canvas.width) {
      (row[3 * x], row[3 * x + 1], row[3 * x + 2]) = (color.red, color.green, color.blue)
    }
  })
}

fn encode(canvas: Canvas, color_type: ColorType, fill_row: fn(Int, edit [u8])) -> List<u8> {
  // Each row begins with a 0, which says that it isn't filtered.
  stride = 1 + canvas.width * color_type.samples
  var rows = List.filled(stride * canvas.height, u8(0))
  for y in 0..canvas.height { fill_row(y, edit rows[y * stride + 1..(y + 1) * stride]) }

  var file = png_read.signature.list()
  size = concat([u32(canvas.width).be_bytes(), u32(canvas.height).be_bytes()])
  put_chunk(edit file, "IHDR", size + [8, color_type.code, 0, 0, 0])
  if canvas.resolution is some(dots) {
    put_chunk(edit file, "pHYs", concat([
      dots.across.be_bytes(),
      dots.down.be_bytes(),
      [dots.unit],
    ]))
  }

  stream = deflate.compress(rows)
  for piece in stream.chunks(1 << 20) { put_chunk(edit file, "IDAT", piece) }
  put_chunk(edit file, "IEND", [])
  file
}

fn put_chunk(edit file: List<u8>, name: Str, body: [u8]) {
  file.put_be32(u32(body.size))
  file.extend(name)
  file.extend(body)
  file.put_be32(crc.crc32(crc.crc32(0, name), body))
}
