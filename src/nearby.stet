// Looks round each pixel of a band as far as some distance, which can reach into other bands.
import ./picture { Canvas, Side }

// In pixels, in a straight line between their centers.
pub type Distance = Int where 0 <= it <= 16

// The `count` bands from `first` on have every row that's within the distance of this band.
pub spec fn has_near_rows(
  canvas: Canvas,
  band: Int,
  distance: Distance,
  first: Int,
  count: Int,
) -> Bool {
  height = canvas.band_height()
  every y in 0..canvas.height {
    if band * height - distance <= y < min((band + 1) * height, canvas.height) + distance {
      first <= y / height < first + count
    }
  }
}

// Returns the first band that's within the distance of this one, and how many are.
pub fn bands(canvas: Canvas, band: Size, distance: Distance) -> (Size, Size) {
  claim has_near_rows(canvas, band, distance, result.0, result.1)

  top = band * canvas.band_height()
  first = max(top - distance, 0) / canvas.band_height()
  last = (min(top + canvas.rows_in(band) + distance, canvas.height) - 1) / canvas.band_height()
  (first, last + 1 - first)
}

// Whether all that's outside the picture counts as flagged.
pub type Outside = flagged | ignored

// A flag for each pixel of the bands from `first` on, which are those within the distance of
// `band`.
pub type Flags {
  canvas: Canvas,
  band: Size,
  distance: Distance,
  first: Size,
  bands: List<List<Bool>>,
  outside: Outside,
} where every i, own in bands { own.size == canvas.rows_in(first + i) * canvas.width }

// `flags_in` says which of a band's pixels are flagged.
pub inline fn Flags.around(
  canvas: Canvas,
  band: Size,
  distance: Distance,
  outside: Outside,
  flags_in: fn(Size) -> List<Bool>,
) -> Flags {
  (first, count) = bands(canvas, band, distance)
  Flags {
    canvas,
    band,
    distance,
    first,
    bands: List.filled_by(count, i => flags_in(first + i)),
    outside,
  }
}

spec fn Flags.is_set(self, x: Int, y: Int) -> Bool {
  if not (0 <= x < @canvas.width and 0 <= y < @canvas.height) { return @outside == :flagged }
  @bands.get(y / @canvas.band_height() - @first)?.get(y % @canvas.band_height() * @canvas.width + x)
    == true
}

// Once a caller has proved this, the clearances are distances to the places that pass its test.
pub spec fn Flags.are_set_where(self, passes: fn(Int, Int) -> Bool) -> Bool {
  top = @band * @canvas.band_height()
  every y in top - @distance..top + @canvas.rows_in(@band) + @distance {
    every x: Int { @is_set(x, y) == passes(x, y) }
  }
}

// The squared distance from a pixel to the nearest flag that's set. If there's none within the
// distance, it's one more than the square of that.
pub type Clearance = u16 where it <= 16 * 16 + 1

// Returns the clearance of each of the band's pixels.
pub fn Flags.clearances(self) -> List<Clearance> {
  claim result.size == @canvas.rows_in(@band) * @canvas.width
  claim every i, own in result {
    (x, y) = @canvas.place(@band, i)
    @is_least(x, y, @distance + 1, own)
  }

  (top, count) = (@band * @canvas.band_height(), @canvas.rows_in(@band))
  rows = List.filled_by(count + 2 * @distance, y => @row(top - @distance + y))
  by_row = List.filled_by(count, y => @row_clearances(rows[y..y + 2 * @distance + 1], top + y))
  joined(by_row, @canvas.width)
}

// This is `flatten` for rows of one width, which lets it say where each pixel goes.
fn joined(rows: [List<Clearance>], width: Side) -> List<Clearance> {
  require every row in rows { row.size == width }
  claim result.size == rows.size * width
  claim every i, own in result { own == rows[i / width][i % width] }

  var all = List<Clearance>()
  for row in rows { all.extend(row) }
  all
}

// The row goes on for the distance to either side of the picture. It may be above it or below it.
fn Flags.row(self, y: Int) -> List<Bool> {
  claim result.size == @canvas.width + 2 * @distance
  claim every x, own in result { own == @is_set(x - @distance, y) }

  (width, band_height) = (@canvas.width, @canvas.band_height())
  var row = List.filled(width + 2 * @distance, @outside == :flagged)
  if 0 <= y < @canvas.height {
    row[@distance..@distance + width].copy_from(
      @bands[y / band_height - @first].chunk(y % band_height, width)
    )
  }

  row
}

// `rows` are those within the distance of row `y`, as `Flags.row` gives them.
spec fn Flags.are_rows_round(self, rows: [List<Bool>], y: Int) -> Bool {
  rows.size == 2 * @distance + 1 and every k, row in rows {
    row.size == @canvas.width + 2 * @distance
      and every x, own in row { own == @is_set(x - @distance, y - @distance + k) }
  }
}

// A squared distance is a sum of two parts, so the columns are searched first, and then the row.
simd fn Flags.row_clearances(self, rows: [List<Bool>], y: Int) -> List<Clearance> {
  proved require @are_rows_round(rows, y)
  claim result.size == @canvas.width
  claim every x, own in result { @is_least(x, y, @distance + 1, own) }

  (columns, width) = (@column_clearances(rows, y), @canvas.width)
  var least = List.filled(width, Clearance(@distance * @distance + 1))
  for across in -@distance..@distance + 1 {
    // Each pixel has the nearest flag in the columns that are done.
    invariant every x, own in least { @is_least(x, y, across, own) }

    (shifted, squared) = (columns[@distance + across..][..width], u16(across * across))
    for x in 0..width { least[x] = min(u16(least[x]), shifted[x] + squared) }
  }

  least
}

// Looks only up and down. Like the rows, the result goes on for the distance to either side.
simd fn Flags.column_clearances(self, rows: [List<Bool>], y: Int) -> List<Clearance> {
  proved require @are_rows_round(rows, y)
  claim result.size == @canvas.width + 2 * @distance
  claim every x, own in result { @is_least_in_column(x - @distance, y, @distance + 1, own) }

  width = @canvas.width + 2 * @distance
  var least = List.filled(width, Clearance(@distance * @distance + 1))
  for down in -@distance..@distance + 1 {
    (row, squared) = (rows[@distance + down][..width], Clearance(down * down))
    for x in 0..width {
      least[x] = if row[x] { min(least[x], squared) } else { least[x] }
    }
  }

  least
}

// It's the clearance in a pixel's own column, counting just the rows that are less than `end` down.
spec fn Flags.is_least_in_column(self, x: Int, y: Int, end: Int, least: Int) -> Bool {
  least <= @distance * @distance + 1
    and (every down in -@distance..end {
      if @is_set(x, y + down) { least <= down * down }
    })
    and (least > @distance * @distance
      or any down in -@distance..end { @is_set(x, y + down) and least == down * down })
}

// It's a pixel's clearance, counting just the columns that are less than `end` across.
spec fn Flags.is_least(self, x: Int, y: Int, end: Int, least: Int) -> Bool {
  least <= @distance * @distance + 1
    and (every down in -@distance..=@distance {
      every across in -@distance..end {
        if @is_set(x + across, y + down) { least <= across * across + down * down }
      }
    })
    and (least > @distance * @distance or any down in -@distance..=@distance {
      any across in -@distance..end {
        @is_set(x + across, y + down) and least == across * across + down * down
      }
    })
}
