// What happens on the press: which screens are printed, and the color that each one leaves.
import ./color { Rgb }
import ./fixed
import ./job { Ink, InkId, Job, Percent }

// How much of a spot a screen covers with ink, from 0 for none to `solid`.
pub type Coverage = u8

pub const solid: Coverage = 255

// What's printed. `inks` has the ink of each screen, in printing order. There's a base just if the
// base's white is the first of them, so it's counted wherever screens are.
pub data Plan { inks: List<InkId>, has_base: Bool }

pub fn Plan.screen_count(self) -> Size { @inks.size }

pub fn Plan.is_base(self, screen: Int) -> Bool { @has_base and screen == 0 }

pub fn Plan.exact_coverage(self, screen: Int, assigned: InkId) -> Coverage {
  @draft().exact_coverage(screen, assigned)
}

// Any plan can be measured or changed as a draft.
pub fn Plan.draft(self) -> Draft { Draft { inks: copy @inks, has_base: @has_base } }

// What the search measures and changes. Unlike a plan, a draft can have the base's white first and
// still have no base, since that lets the search reach plans that it would otherwise miss.
pub data Draft { inks: List<InkId>, has_base: Bool }

pub fn Draft.screen_count(self) -> Size { @inks.size }

pub fn Draft.is_base(self, screen: Int) -> Bool { @has_base and screen == 0 }

// An exact color is a solid print of its own ink, on a solid base if there's one.
pub fn Draft.exact_coverage(self, screen: Int, assigned: InkId) -> Coverage {
  if @is_base(screen) or @inks[screen] == assigned { solid } else { 0 }
}

// Every plan that's printed comes from here. Whenever the base's white is first, it's the base.
pub fn Draft.as_printed(self, job: Job) -> Plan {
  Plan { inks: @inks, has_base: job.base is not none and @inks.first() == job.base }
}

// Whether it would be printed just as it's measured.
pub fn Draft.is_printable(self, job: Job) -> Bool { @as_printed(job).has_base == @has_base }

// Predicts the color after one more screen is printed on `beneath`.
//
// A solid layer is a mix, by the ink's opacity, of the ink's own color and of what it lets through.
// A tint is a mix of that and the uncovered color. Both mix sRGB values and not amounts of light,
// which is close to how halftones look (the Yule-Nielsen model, with n near 2).
pub inline fn print(beneath: Rgb, ink: Ink, coverage: Coverage) -> Rgb {
  claim if coverage == 0 { result == beneath }
  claim if coverage == solid and ink.opacity == 100 { result == ink.color }

  Rgb {
    red: print_channel(beneath.red, ink.color.red, ink.opacity, coverage),
    green: print_channel(beneath.green, ink.color.green, ink.opacity, coverage),
    blue: print_channel(beneath.blue, ink.color.blue, ink.opacity, coverage),
  }
}

// The arithmetic is exact until the last line, which rounds to the nearest value.
inline fn print_channel(beneath: u8, ink: u8, opacity: Percent, coverage: Coverage) -> u8 {
  covered = u32(ink) * (255 * u32(opacity) + u32(100 - opacity) * u32(beneath))
  uncovered = u32(beneath) * 25_500
  mixed = u32(coverage) * covered + u32(solid - coverage) * uncovered
  u8((mixed + 255 * 25_500 / 2) / (255 * 25_500))
}

const whole: u32 = 255 * 25_500

// What `print` does to one channel, with all that doesn't depend on the color beneath worked out.
pub data Ramp { scale: Scale, offset: u32 } where 255 * Int(scale) + offset < 256 * Int(whole)

type Scale = u32 where it <= whole

pub inline fn Ramp.over(self, beneath: u8) -> u8 { u8((@scale * beneath + @offset) / whole) }

// One ink at one coverage, with a ramp for each channel.
pub type Layer = [Ramp; 3]

pub fn layer(ink: Ink, coverage: Coverage) -> Layer {
  opacity = u32(ink.opacity)
  fixed.map([ink.color.red, ink.color.green, ink.color.blue], value => {
    Ramp {
      scale: u32(coverage) * value * (100 - opacity) + u32(solid - coverage) * 25_500,
      offset: u32(coverage) * value * 255 * opacity + whole / 2,
    }
  })
}
