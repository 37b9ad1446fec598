// A mask as a file. It's a film positive, as a screen is burned from: black is solid ink, white is
// none, and a gray is a tint.
import ./deflate
import ./picture { Canvas }
import ./png_read { Problem, Reds }
import ./png_write { Chunk }
import ./press { solid }
import ./separation { Mask }

// `mask` is that of one band.
pub fn encode(canvas: Canvas, mask: Mask) -> Chunk {
  // Each row begins with a 0, which says that it isn't filtered.
  stride = 1 + canvas.width
  var rows = List.filled(mask.size / canvas.width * stride, u8(0))
  for y in 0..mask.size / canvas.width {
    invert(mask.chunk(y, canvas.width), edit rows.chunk(y, stride)[1..])
  }

  png_write.chunk(deflate.compress(rows, stride))
}

simd fn invert(from: [u8], edit to: [u8]) {
  require from.size == to.size

  for i in 0..from.size { to[i] = solid - from[i] }
}

// A mask that's being read from its file. `bands` are those that were read last.
pub type Film { reds: Reds, pub readonly bands: List<Mask> = [] }

// Returns none unless the file is a picture of this canvas.
pub fn Film.open(canvas: Canvas, take file: List<u8>) -> Film? {
  reds = Reds.open(file) catch Problem(_) { return none }
  if reds.canvas == canvas { Film { reds } } else { none }
}

// The bands have to be read in order. This returns false if the file is damaged.
pub fn Film.read_bands(edit self, first: Size, count: Size) -> Bool {
  canvas = copy @reds.canvas
  @bands.grow_to(count, [])
  for i in 0..count {
    rows = canvas.rows_in(first + i)
    edit mask = @bands[i]
    mask.grow_to(rows * canvas.width, 0)
    mask.truncate(rows * canvas.width)
    @reds.read(rows, (y, row) => invert(row, edit mask.chunk(y, canvas.width))) catch Problem(_) {
      return false
    }
  }

  true
}
