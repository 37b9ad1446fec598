// A mask as a file. It's a positive: black is solid ink, white is none, and a gray is a tint.
import ./picture { Canvas }
import ./png_read { Problem, Reds }
import ./png_write { Chunk }
import ./press { solid }
import ./separation { Mask }

// `mask` is that of one band.
pub fn encode(canvas: Canvas, mask: Mask) -> Chunk {
  png_write.chunk_of_rows(mask.size / canvas.width, canvas.width, (y, edit row) => {
    invert(mask.chunk(y, canvas.width), edit row)
  })
}

simd fn invert(from: [u8], edit to: [u8]) {
  require from.size == to.size

  for i in 0..from.size { to[i] = solid - from[i] }
}

// A mask that's being read from a `file`. `bands` are those that were read last, and `next` is the
// number of the one after them.
pub type MaskFile {
  pub readonly name: Text,
  reds: Reds,
  pub readonly file: ProofOnly<List<u8>>,
  pub readonly bands: List<Mask> = [],
  pub readonly next: Size = 0,
  pub readonly is_damaged: Bool = false,
}

// Returns none unless the file is a picture of this canvas.
pub fn MaskFile.open(name: Str, canvas: Canvas, take file: List<u8>) -> MaskFile? {
  claim if result is some(opened) { opened.file == old file and opened.next == 0 }

  spec source = file
  reds = Reds.open(file) catch Problem(_) { return none }
  if reds.canvas == canvas { MaskFile { name, reds, file: proof_only(source) } } else { none }
}

// Reads the next bands, or finds that the file `is_damaged`.
pub fn MaskFile.read_bands(edit self, count: Size) {
  claim @file == old @file and @next == old @next + count and @bands.size == count

  (canvas, first) = (copy @reds.canvas, replace(edit @next, @next + count))
  @bands.grow_to(count, [])
  @bands.truncate(count)
  for i in 0..count {
    rows = canvas.rows_in(first + i)
    edit mask = @bands[i]
    mask.grow_to(rows * canvas.width, 0)
    mask.truncate(rows * canvas.width)
    @reds.read(rows, (y, row) => invert(row, edit mask.chunk(y, canvas.width))) catch Problem(_) {
      @is_damaged = true
      return
    }
  }
}

// Some rows of a mask's file, from `first` on.
pub type MaskRows { pub readonly source: MaskFile, first: Size = 0, rows: List<Mask> = [] }

pub fn MaskRows.new(take source: MaskFile) -> MaskRows {
  require source.next == 0
  claim result.source.file == (old source).file

  MaskRows { source }
}

// Moves down to the rows from `first` up to `end`, or finds that the source `is_damaged`.
pub fn MaskRows.move_to(edit self, first: Size, end: Size) {
  require @first <= first <= end
  claim @source.file == old @source.file

  while @first + @rows.size < end {
    @source.read_bands(1)
    if @source.is_damaged { return }
    for row in @source.bands[0].chunks(@source.reds.canvas.width) { @rows.push(row.list()) }
  }

  @rows.remove_range(0, first - replace(edit @first, first))
}

pub fn MaskRows.row(self, y: Int) -> [u8] { @rows[y - @first] }
