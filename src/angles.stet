// The angles of the films' grids, which screens take in printing order.
import ./halftone { Angle }

pub data Angles { tenths: List<Angle> } where tenths.size > 0

pub const usual_angles = Angles { tenths: [225, 525, 825, 75, 375, 675] }

pub fn Angles.of_screen(self, screen: Size) -> Angle { @tenths[screen % @tenths.size] }

// Returns the earliest screen before this one that has its angle. A square grid is the same at 0
// and 90 degrees.
pub fn Angles.earlier_twin(self, screen: Size) -> Size? {
  for earlier in 0..screen {
    if @of_screen(earlier) % 900 == @of_screen(screen) % 900 { return earlier }
  }

  none
}

pub Angles is Shown {
  fn text(self) -> Text { @tenths.map(angle => "{angle / 10}.{angle % 10}").join(",") }
}

pub Angles is FromText {
  misfit = "must be degrees from 0 to 90, with at most one decimal, and commas between them"

  fn read(text: Str) -> Angles? {
    var tenths = List<Angle>()
    for item in text.split(',') { tenths.push(try read_angle(item)) }
    Angles { tenths }
  }
}

fn read_angle(text: Str) -> Angle? {
  (whole, after_point) = text.cut('.')
  decimals = after_point else ""
  if decimals.size > 1 { return none }
  digits = try Angle.of(try "{whole}{decimals}".parse_digits(10))
  if decimals.is_empty() { Angle.of(10 * digits) } else { digits }
}

expect Angles.read("0,22.5,90,90.0,.5,1.") == Angles { tenths: [0, 225, 900, 900, 5, 10] }
expect "{usual_angles}" == "22.5,52.5,82.5,7.5,37.5,67.5" and usual_angles.of_screen(7) == 525
expect usual_angles.earlier_twin(5) is none and usual_angles.earlier_twin(13) == 1

test "anything else isn't a list of angles" {
  for text in ["", "1,", ",1", "90.1", "91", "22.50", ".", "-0", "+1", "1, 2", "1e1", "1.2.3"] {
    expect Angles.read(text) is none
  }

  expect Angles.read("9".repeat(30)) is none
}
