// The tints that a studio's mesh can hold. A lighter one washes out, and a heavier one fills in.
import ./job { Percent }
import ./press { Coverage, solid }

pub data Dots { low: Percent, high: Percent } where low <= high

pub const any_dots = Dots { low: 0, high: 100 }

pub Dots is Shown {
  fn text(self) -> Text { "{@low}-{@high}" }
}

pub Dots is FromText {
  misfit = "must be LOW-HIGH, in whole percentages from 0 to 100, with the lower first"

  fn read(text: Str) -> Dots? {
    (first, second) = text.cut('-')
    low = try Percent.of(try first.parse_digits(10))
    high = try Percent.of(try (try second).parse_digits(10))
    if low <= high { Dots { low, high } } else { none }
  }
}

// A tint is judged by its nearest whole percentage. None is halfway between two.
pub fn Dots.holds(self, coverage: Coverage) -> Bool {
  coverage == 0 or coverage == solid or @low <= (100 * Int(coverage) + 127) / 255 <= @high
}

// Returns the nearest coverage that the mesh holds, and the lighter on a tie.
pub inline fn Dots.nearest(self, coverage: Coverage) -> Coverage {
  claim @holds(result)
  claim every other: Coverage {
    if @holds(other) and other != result {
      (own, rival) = ((Int(result) - coverage).abs(), (Int(other) - coverage).abs())
      own < rival or (own == rival and result < other)
    }
  }

  lightest = u8(max(255 * @low - 28, 0) / 100)
  heaviest = u8(min((255 * @high + 127) / 100, 255))
  if coverage < lightest {
    return if coverage <= lightest / 2 { 0 } else { lightest }
  }

  if coverage <= heaviest { return coverage }
  if coverage - heaviest <= solid - coverage { heaviest } else { solid }
}
