// A plan's cost is its ΔE, plus the least gain for each of its screens. The lower cost is better,
// and on a tie, fewer screens.
import big { Integer }
import ./color { units_per_delta_e }
import ./design { Design, Mismatch }
import ./press { Plan }

// A plan, and its mismatch with all of the run's tints.
pub data Choice { plan: Plan, mismatch: Mismatch }

// The ΔE that a screen has to gain more than, to be worth preparing.
pub data Gain { delta_e: Amount }

pub type Hundredths = Decimal(2)
type Amount = Hundredths where 0 <= it <= 100

pub const any_gain = Gain { delta_e: 0 }

pub Gain is Shown {
  fn text(self) -> Text { "{@delta_e}" }
}

pub Gain is FromText {
  misfit = "must be from 0 to 100, with at most two decimals"

  // A Decimal would also read a sign, an exponent and spare zeros.
  fn read(text: Str) -> Gain? {
    if not text.bytes.all(byte => byte.is_digit() or byte == '.') { return none }
    if text.cut('.').1 is some(decimals) and decimals.size > 2 { return none }
    Gain { delta_e: try Amount.of(try Hundredths.read(text)) }
  }
}

pub fn is_better(design: Design, least_gain: Gain, choice: Choice, rival: Choice) -> Bool {
  choice.mismatch < limit(design, least_gain, choice.plan.screen_count(), rival)
}

// A plan with this many screens is better than the rival just if its mismatch is below the result.
//
// Floats would break ties at random, so this works with the squares of amounts of ΔE, in units that
// make them whole. The plan's ΔE has to beat √own ± √price, whose square is own + price ± cross.
pub fn limit(design: Design, least_gain: Gain, screens: Size, rival: Choice) -> Mismatch {
  scale: i128 = 100 * 100
  more = screens - rival.plan.screen_count()
  gain: i128 = more * least_gain.delta_e.units * units_per_delta_e
  (own, price) = (scale * rival.mismatch, gain * gain * design.weight())
  cross = root_of_product(4 * own, price)
  if more < 0 { return (own + price + cross) / scale + 1 }
  if own <= price { 0 } else { (own + price - cross + scale - 1) / scale }
}

// It's rounded down.
fn root_of_product(first: i128, second: i128) -> i128 {
  product = Integer.from_i128(first).mul(Integer.from_i128(second))
  product.magnitude.sqrt().to_integer().to_i128() else panic("it's between the two")
}
