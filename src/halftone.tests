import math { pi }
import ./angles { usual_angles }

type Dpi = Int where 600 <= it < 1200

fn flat_tint(halftone: Halftone, coverage: Coverage, top: Size, side: Size) -> List<List<Bool>> {
  List.filled_by(side, y => halftone.inked(List.filled(side, coverage), top + y))
}

// Tries every coverage on one square inch.
fn expect_true_tints(dpi: Int, lpi: Lpi, angle: Angle, corner: Size) {
  halftone = Halftone.new(dpi, lpi, angle)
  var counts = [0; 256], inked = 0
  for y in corner..corner + dpi {
    for threshold in halftone.thresholds(y, corner + dpi)[corner..] { counts[threshold] += 1 }
  }

  for coverage in 0..256 {
    expect (F64(inked) / F64(dpi * dpi) - F64(coverage) / 255.0).abs() <= 0.02
    inked += counts[coverage]
  }
}

test "any square inch has each tint's share, even where the grid falls in with the pixels" {
  set_time_limit(120s)
  expect_true_tints(each(600, 601), each(20, 60, 75, 85), each(0, 1, 225, 450, 900), 333)
}

test "the grid is close to any that's asked for" (dpi: Dpi, lpi: Lpi, angle: Angle) {
  Repeat { squares, right, up } = Repeat.shortest(dpi, lpi, angle)
  expect (F64(up).atan2(F64(right)) * 180.0 / pi - F64(angle) / 10.0).abs() <= 0.03
  expect (F64(right).hypot(F64(up)) / F64(squares * dpi) * F64(lpi) - 1.0).abs() <= 0.000501
}

test "dots are round, and their rows rise to the right at the angle" {
  (lpi, angle, coverage) = (each(20, 50), each(0, 75, 225, 525, 900), u8(each(30, 102, 180)))
  (radians, pitch) = ((F64(angle) / 10.0).to_radians(), 600.0 / F64(lpi))
  radius = pitch * (F64(coverage) / 255.0 / pi).sqrt()
  for y, row in flat_tint(Halftone.new(600, lpi, angle), coverage, 0, 150) {
    for x, is_inked in row {
      along = (F64(x) * radians.cos() - F64(y) * radians.sin()) / pitch
      down = (F64(x) * radians.sin() + F64(y) * radians.cos()) / pitch
      distance = pitch * (along - along.floor() - 0.5).hypot(down - down.floor() - 0.5)
      if (distance - radius).abs() > 0.75 { expect is_inked == (distance < radius) }
    }
  }
}

test "by default, any two of six screens' tints overlap at random, as previews take them to" (
  dpi: Dpi,
  lpi: Lpi,
) {
  set_time_limit(120s)
  side = 20 * dpi / lpi
  halves = List.filled_by(6, screen => {
    flat_tint(Halftone.new(dpi, lpi, usual_angles.of_screen(screen)), 128, 0, side).flatten()
  })

  for later in 1..6 {
    for earlier in 0..later {
      var both = 0
      for i, is_inked in halves[earlier] { both += Int(is_inked and halves[later][i]) }
      expect (F64(both) / F64(side * side) - 0.25).abs() <= 0.02
    }
  }
}
