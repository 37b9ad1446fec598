// Looks round each pixel of a band as far as some distance, which can reach into other bands.
import ./picture { Canvas }

// In pixels, in a straight line between their centers.
pub type Distance = Int where 0 <= it <= 16

// Returns the first band that's within the distance of this one, and how many are.
pub fn bands(canvas: Canvas, band: Size, distance: Distance) -> (Size, Size) {
  top = band * canvas.band_height()
  first = max(top - distance, 0) / canvas.band_height()
  last = (min(top + canvas.rows_in(band) + distance, canvas.height) - 1) / canvas.band_height()
  (first, last + 1 - first)
}

// A flag for each pixel of the bands from `first` on, and one for all that's outside the picture.
pub data Flags { canvas: Canvas, first: Size, bands: List<List<Bool>>, outside: Bool }

// Says which of a band's pixels have every flag set within the distance.
pub fn Flags.surrounded(self, band: Size, distance: Distance) -> List<Bool> {
  (top, count, width) = (band * @canvas.band_height(), @canvas.rows_in(band), @canvas.width)
  rows = List.filled_by(count + 2 * distance, y => @row(top - distance + y, distance))
  var all = List.filled(count * width, false)
  for y in 0..count {
    all.chunk(y, width).copy_from(surrounded_row(rows[y..y + 2 * distance + 1], width, distance))
  }

  all
}

// The row goes on for the distance to either side of the picture. It may be above it or below it.
fn Flags.row(self, y: Int, distance: Distance) -> List<Bool> {
  (width, band_height) = (@canvas.width, @canvas.band_height())
  var row = List.filled(width + 2 * distance, @outside)
  if 0 <= y < @canvas.height {
    row[distance..distance + width].copy_from(
      @bands[y / band_height - @first].chunk(y % band_height, width)
    )
  }

  row
}

// Says which pixels of the middle row have every flag set within the distance.
simd fn surrounded_row(rows: [List<Bool>], width: Size, distance: Distance) -> List<Bool> {
  claim result.size == width
  claim every x in 0..width {
    result[x] == is_set_above(rows, x, distance, 2 * distance + 1)
  }

  var all = List.filled(width, true)
  for down in 0..2 * distance + 1 {
    for across in 0..2 * distance + 1 {
      invariant every x in 0..width {
        all[x]
          == (is_set_above(rows, x, distance, down)
            and is_set_before(rows, x, distance, down, across))
      }

      if not is_within(across - distance, down - distance, distance) { continue }
      shifted = rows[down][across..across + width]
      for x in 0..width { all[x] = all[x] and shifted[x] }
    }
  }

  all
}

// The circle round a pixel is set in all of its rows above `end`.
spec fn is_set_above(rows: [List<Bool>], x: Int, distance: Distance, end: Int) -> Bool {
  every down in 0..end { is_set_before(rows, x, distance, down, 2 * distance + 1) }
}

// One row of it is set in all of its columns before `end`.
spec fn is_set_before(rows: [List<Bool>], x: Int, distance: Distance, down: Int, end: Int) -> Bool {
  every across in 0..end {
    (u, v) = (across - distance, down - distance)
    if u * u + v * v <= distance * distance { rows.get(down)?.get(x + across) == true }
  }
}

inline fn is_within(across: Int, down: Int, distance: Distance) -> Bool {
  across * across + down * down <= distance * distance
}
