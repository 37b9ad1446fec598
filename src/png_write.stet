// Writes PNG files, in gray for masks and films and in color for previews. A file is its start, a
// chunk for each band, and its end.
import crc
import ./deflate
import ./deflate_format { Checksum }
import ./huffman_write { Segment }
import ./picture { Canvas }
import ./png_read { ColorType }

// A band's rows as they go in the file, and their checksum before they were compressed.
pub data Chunk { bytes: List<u8>, checksum: Checksum }

// `depth` is the number of bits in a sample.
pub fn start(canvas: Canvas, color_type: ColorType, depth: u8 = 8) -> List<u8> {
  var file = png_read.signature.list()
  size = concat([u32(canvas.width).be_bytes(), u32(canvas.height).be_bytes()])
  put_chunk(edit file, "IHDR", size + [depth, color_type.code, 0, 0, 0])
  if canvas.resolution is some(dots) {
    put_chunk(edit file, "pHYs", concat([
      dots.across.be_bytes(),
      dots.down.be_bytes(),
      [dots.unit],
    ]))
  }

  put_chunk(edit file, "IDAT", huffman_write.stream_start)
  file
}

pub fn chunk(segment: Segment) -> Chunk {
  var bytes = List<u8>()
  bytes.reserve(segment.bytes.size + 12)
  for piece in segment.bytes.chunks(1 << 20) { put_chunk(edit bytes, "IDAT", piece) }
  Chunk { bytes, checksum: segment.checksum }
}

// Returns a chunk of `count` rows with `row_size` bytes in each, which `fill` is given in turn.
pub inline fn chunk_of_rows(count: Size, row_size: Size, fill: fn(Size, edit [u8])) -> Chunk {
  // Each row begins with a 0, which says that it isn't filtered.
  stride = 1 + row_size
  var rows = List.filled(count * stride, u8(0))
  for y in 0..count { fill(y, edit rows.chunk(y, stride)[1..]) }
  chunk(deflate.compress(rows, stride))
}

// `all` is the checksum of all the chunks.
pub fn end(all: Checksum) -> List<u8> {
  var file = List<u8>()
  put_chunk(edit file, "IDAT", huffman_write.stream_end(all))
  put_chunk(edit file, "IEND", [])
  file
}

fn put_chunk(edit file: List<u8>, name: Str, body: [u8]) {
  file.put_be32(u32(body.size))
  file.extend(name)
  file.extend(body)
  file.put_be32(crc.crc32(crc.crc32(0, name), body))
}
