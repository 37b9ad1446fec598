// Looks round each pixel of a band as far as some distance, which can reach into other bands.
import ./picture { Canvas, Side }

// In pixels, in a straight line between their centers.
pub type Distance = Int where 0 <= it <= 16

// The `count` bands from `first` on have every row that's within the distance of this band.
pub spec fn has_near_rows(
  canvas: Canvas,
  band: Int,
  distance: Distance,
  first: Int,
  count: Int,
) -> Bool {
  height = canvas.band_height()
  every y in 0..canvas.height {
    if band * height - distance <= y < min((band + 1) * height, canvas.height) + distance {
      first <= y / height < first + count
    }
  }
}

// Returns the first band that's within the distance of this one, and how many are.
pub fn bands(canvas: Canvas, band: Size, distance: Distance) -> (Size, Size) {
  claim has_near_rows(canvas, band, distance, result.0, result.1)

  top = band * canvas.band_height()
  first = max(top - distance, 0) / canvas.band_height()
  last = (min(top + canvas.rows_in(band) + distance, canvas.height) - 1) / canvas.band_height()
  (first, last + 1 - first)
}

// A flag for each pixel of the bands from `first` on, and one for all that's outside the picture.
pub data Flags { canvas: Canvas, first: Size, bands: List<List<Bool>>, outside: Bool }
  where every i, own in bands { own.size == canvas.rows_in(first + i) * canvas.width }

pub spec fn Flags.is_set(self, x: Int, y: Int) -> Bool {
  if not (0 <= x < @canvas.width and 0 <= y < @canvas.height) { return @outside }
  @bands.get(y / @canvas.band_height() - @first)?.get(y % @canvas.band_height() * @canvas.width + x)
    == true
}

pub spec fn Flags.is_surrounded(self, x: Int, y: Int, distance: Distance) -> Bool {
  every down in -distance..=distance {
    every across in -distance..=distance {
      if across * across + down * down <= distance * distance { @is_set(x + across, y + down) }
    }
  }
}

// Says which of a band's pixels have every flag set within the distance.
pub fn Flags.surrounded(self, band: Size, distance: Distance) -> List<Bool> {
  claim result.size == @canvas.rows_in(band) * @canvas.width
  claim every i, own in result {
    own == @is_surrounded(
      i % @canvas.width,
      band * @canvas.band_height() + i / @canvas.width,
      distance,
    )
  }

  (top, count, width) = (band * @canvas.band_height(), @canvas.rows_in(band), @canvas.width)
  rows = List.filled_by(count + 2 * distance, y => @row(top - distance + y, distance))
  by_row =
    List.filled_by(count, y => surrounded_row(rows[y..y + 2 * distance + 1], width, distance))
  prove every y, row in by_row {
    every x, own in row { own == @is_surrounded(x, top + y, distance) }
  }

  joined(by_row, width)
}

// This is `flatten` for rows of one width, which lets it say where each flag goes.
fn joined(rows: [List<Bool>], width: Side) -> List<Bool> {
  require every row in rows { row.size == width }
  claim result.size == rows.size * width
  claim every i, own in result { own == rows[i / width][i % width] }

  var all = List<Bool>()
  for row in rows { all.extend(row) }
  all
}

// The row goes on for the distance to either side of the picture. It may be above it or below it.
fn Flags.row(self, y: Int, distance: Distance) -> List<Bool> {
  claim result.size == @canvas.width + 2 * distance
  claim every x, own in result { own == @is_set(x - distance, y) }

  (width, band_height) = (@canvas.width, @canvas.band_height())
  var row = List.filled(width + 2 * distance, @outside)
  if 0 <= y < @canvas.height {
    row[distance..distance + width].copy_from(
      @bands[y / band_height - @first].chunk(y % band_height, width)
    )
  }

  row
}

// Says which pixels of the middle row have every flag set within the distance.
simd fn surrounded_row(rows: [List<Bool>], width: Size, distance: Distance) -> List<Bool> {
  claim result.size == width
  claim every x in 0..width {
    result[x] == is_set_above(rows, x, distance, 2 * distance + 1)
  }

  var all = List.filled(width, true)
  for down in 0..2 * distance + 1 {
    for across in 0..2 * distance + 1 {
      invariant every x in 0..width {
        all[x]
          == (is_set_above(rows, x, distance, down)
            and is_set_before(rows, x, distance, down, across))
      }

      if not is_within(across - distance, down - distance, distance) { continue }
      shifted = rows[down][across..across + width]
      for x in 0..width { all[x] = all[x] and shifted[x] }
    }
  }

  all
}

// The circle round a pixel is set in all of its rows above `end`.
spec fn is_set_above(rows: [List<Bool>], x: Int, distance: Distance, end: Int) -> Bool {
  every down in 0..end { is_set_before(rows, x, distance, down, 2 * distance + 1) }
}

// One row of it is set in all of its columns before `end`.
spec fn is_set_before(rows: [List<Bool>], x: Int, distance: Distance, down: Int, end: Int) -> Bool {
  every across in 0..end {
    (u, v) = (across - distance, down - distance)
    if u * u + v * v <= distance * distance { rows.get(down)?.get(x + across) == true }
  }
}

inline fn is_within(across: Int, down: Int, distance: Distance) -> Bool {
  across * across + down * down <= distance * distance
}
