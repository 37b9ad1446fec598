import random
import ./deflate_format
import ./mask_file { MaskFile }
import ./picture { Canvas, Resolution }
import ./png_read
import ./pngs

// Returns whether each pixel of a film's file is black.
fn read_back(film: Film, mask: [u8]) -> List<Bool> {
  Sheet { artwork, canvas, .. } = film.sheet
  opened = MaskFile.open("mask.png", artwork, pngs.of_mask(artwork, mask)) else panic("it's a mask")
  var rows = MaskRows.new(opened), file = png_write.start(canvas, :gray, 1)
  var checksum = deflate_format.Checksum {}
  rows.move_to(0, artwork.height)
  for band in 0..canvas.band_count() {
    chunk = film.encode(band, rows)
    file.extend(chunk.bytes)
    checksum = checksum.then(chunk.checksum)
  }

  picture = png_read.decode(file + png_write.end(checksum))
  expect picture.canvas == canvas
  picture.pixels().map(pixel => pixel.color.red == 0)
}

test "a film's file has its mask's dots, and only its marks round them" {
  set_time_limit(120s)
  (width, per_meter) = (each(1, 13), u32(each(2835, 11_811, 23_661)))
  resolution = Resolution { across: per_meter, down: per_meter, unit: 1 }
  sheet = Sheet.new(Canvas { width, height: 9, resolution })
  var rng = random.new(1)
  mask = List.filled_by(9 * width, _ => u8([0, 255, rng.below(256)][rng.below(3)]))

  var expected = List.filled(sheet.canvas.width * sheet.canvas.height, false)
  for mark in marks.crosses(sheet) + marks.label(sheet, "film-1.png") {
    for y in mark.top..mark.top + mark.height {
      expected[y * sheet.canvas.width + mark.left..][..mark.width].fill(true)
    }
  }

  (halftone, factor) = (Halftone.new(sheet.dpi, 60, 450), sheet.factor)
  for y in 0..9 * factor {
    coverages = List.filled_by(width * factor, x => mask[y / factor * width + x / factor])
    for x, is_inked in halftone.inked(coverages, y) {
      expected[(sheet.margin + y) * sheet.canvas.width + sheet.margin + x] = is_inked
      if coverages[x] is 0 | 255 { expect is_inked == (coverages[x] == 255) }
    }
  }

  is_right = read_back(Film.new(sheet, "film-1.png", 60, 450), mask) == expected
  expect is_right
}
