// Turns tints into round dots on a square grid.
//
// Each square of the grid inks its own share of its pixels, from its center out. Plain circles
// wouldn't do: with 7 or 8 pixels to a square, they can all be too large or too small together.
import ./press { Coverage }

// Dots to the inch, along the grid's rows.
pub type Lpi = Int where 20 <= it <= 85

// In tenths of a degree, counterclockwise.
pub type Angle = Int where 0 <= it <= 900

// A pixel is inked if its coverage is above its threshold, as none never is and solid always is.
type Threshold = u8 where it < 255

// The pattern repeats like the bricks of a wall. `brick` has the rows of one, and each course of
// them begins `shift` pixels further right than the one above.
pub type Halftone { brick: List<List<Threshold>>, shift: Size }

// This many squares along a row of the grid come to a whole number of pixels, right and up.
data Repeat { squares: Int, right: Int, up: Int }

// How far the grid may be from the one that's asked for, as a share of any distance along it.
const tolerance = 0.0005

// Rounding moves a point by less than a pixel, so this ends within 2,000 pixels and one square.
fn Repeat.shortest(dpi: Int, lpi: Lpi, angle: Angle) -> Repeat {
  radians = (F64(angle) / 10.0).to_radians()
  var squares = 1
  loop {
    length = F64(squares * dpi) / F64(lpi)
    (right, up) = (length * radians.cos(), length * radians.sin())
    if (right - right.round()).hypot(up - up.round()) <= tolerance * length {
      return Repeat { squares, right: whole(right), up: whole(up) }
    }

    squares += 1
  }
}

fn whole(pixels: F64) -> Int { pixels.round().to_int() else panic("it's a short distance") }

// The pixels that it takes to have each part of the pattern once.
fn Repeat.area(self) -> Int { @right * @right + @up * @up }

// Returns how far a pixel is along the grid's rows and down its columns, in units that make a
// repeat as long as its `area`.
fn Repeat.place(self, x: Int, y: Int) -> (Int, Int) {
  ((@right * x - @up * y).floor_mod(@area()), (@up * x + @right * y).floor_mod(@area()))
}

pub fn Halftone.new(dpi: Int, lpi: Lpi, angle: Angle) -> Halftone {
  repeat = Repeat.shortest(dpi, lpi, angle)
  (area, height) = (repeat.area(), repeat.right.gcd(repeat.up))
  width = area / height

  // Each square lists its pixels, by their squared distance from its center.
  var squares = List.filled(repeat.squares * repeat.squares, List<(Int, Size)>())
  for i in 0..area {
    (along, down) = repeat.place(i % width, i / width)
    (u, v) = (along * repeat.squares, down * repeat.squares)
    distance = (2 * (u % area) - area).pow(2) + (2 * (v % area) - area).pow(2)
    squares[v / area * repeat.squares + u / area].push((distance, i))
  }

  var brick = List.filled(height, List<Threshold>.filled(width, 0))
  for edit pixels in squares {
    pixels.sort_by_int(pixel => pixel.0)
    for rank, (_, i) in pixels {
      brick[i / width][i % width] = Threshold(255 * (2 * rank + 1) / (2 * pixels.size))
    }
  }

  var shift = 0
  while repeat.place(shift, height) != (0, 0) { shift += 1 }
  Halftone { brick, shift }
}

// Says which pixels of row `y` are inked.
pub simd fn Halftone.inked(self, coverages: [Coverage], y: Size) -> List<Bool> {
  claim result.size == coverages.size
  claim every x, coverage in coverages {
    (if coverage == 0 { not result[x] }) and (if coverage == press.solid { result[x] })
  }

  thresholds = @thresholds(y, coverages.size)
  List.filled_by(coverages.size, x => coverages[x] > thresholds[x])
}

fn Halftone.thresholds(self, y: Size, width: Size) -> List<Threshold> {
  claim result.size == width

  own = @brick[y % @brick.size]
  var row = own[(-(y / @brick.size) * @shift).floor_mod(own.size)..].first_items(width).list()
  while row.size < width { row.extend(own.first_items(width - row.size)) }
  row
}
