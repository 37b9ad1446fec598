// A film that's ready to burn: a mask that's enlarged and turned into dots, with marks round it.
import ./angles { Angles }
import ./halftone { Angle, Halftone, Lpi }
import ./marks { Mark }
import ./mask_file { MaskRows }
import ./png_write { Chunk }
import ./press { Coverage }
import ./sheet { Sheet }

// How all of a run's films are made.
pub data Screening { sheet: Sheet, lpi: Lpi, angles: Angles }

pub type Film { pub readonly sheet: Sheet, halftone: Halftone, pub readonly marks: List<Mark> }

pub fn Film.new(sheet: Sheet, name: Str, lpi: Lpi, angle: Angle) -> Film {
  claim result.sheet == sheet and result.marks == marks.crosses(sheet) + marks.label(sheet, name)

  Film {
    sheet,
    halftone: Halftone.new(sheet.dpi, lpi, angle),
    marks: marks.crosses(sheet) + marks.label(sheet, name),
  }
}

// Says which pixels of a row are black. `mask` has to have the row that's under it, if there's one.
fn Film.row(self, y: Size, mask: MaskRows) -> List<Bool> {
  claim result.size == @sheet.canvas.width

  // There's no ink where the mask has none, and no gap where it's solid. The margins have the
  // marks, and nothing else.
  claim every x, is_black in result {
    Sheet { artwork, factor, margin, .. } = @sheet
    if 0 <= x - margin < factor * artwork.width and 0 <= y - margin < factor * artwork.height {
      mask.row((y - margin) / factor).get((x - margin) / factor) is some(coverage)
        and if is_black { coverage > 0 } else { coverage < press.solid }
    } else {
      is_black == any mark in @marks { mark.covers(x, y) }
    }
  }

  var row = List.filled(@sheet.canvas.width, false)
  for done, mark in @marks {
    invariant every x, is_black in row {
      is_black == any own in @marks[..done] { own.covers(x, y) }
    }

    if mark.has_row(y) { row[mark.left..mark.left + mark.width].fill(true) }
  }

  margin = @sheet.margin
  if margin <= y < @sheet.canvas.height - margin {
    coverages = enlarged(mask.row((y - margin) / @sheet.factor), @sheet.factor)
    row[margin..row.size - margin].copy_from(@halftone.inked(coverages, y - margin))
  }

  row
}

fn enlarged(coverages: [Coverage], factor: Size) -> List<Coverage> {
  require factor > 0
  claim result.size == coverages.size * factor
  claim every x, coverage in result { coverage == coverages[x / factor] }

  var all = List.filled(coverages.size * factor, u8(0))
  for x, coverage in coverages { all.chunk(x, factor).fill(coverage) }
  all
}

// Returns one band of the film's file, which has a bit for each pixel.
pub fn Film.encode(self, band: Size, mask: MaskRows) -> Chunk {
  canvas = @sheet.canvas
  png_write.chunk_of_rows(canvas.rows_in(band), Int(canvas.width).ceil_div(8), (y, edit row) => {
    pack(@row(band * canvas.band_height() + y, mask), edit row)
  })
}

// The first pixel goes in the highest bit, and a 0 is black.
simd fn pack(take is_black: List<Bool>, edit bytes: [u8]) {
  var padded = is_black
  padded.grow_to(8 * bytes.size, false)
  for i in 0..bytes.size {
    var byte: u8 = 0
    for k, own in padded[8 * i..8 * i + 8] { byte |= u8(not own) << (7 - k) }
    bytes[i] = byte
  }
}
