// A small studio's stock, and jobs and artwork for tests.
import random
import ./color { Rgb }
import ./design { Design }
import ./job { Exact, Ink, Job, Shirt }
import ./picture { Band, Canvas, Picture, Pixel }

pub const white = 0
pub const black = 1
pub const red = 2
pub const yellow = 3
pub const cyan = 4

const stock: List<Ink> = [
  Ink { name: "white", color: Rgb.unpack(0xffffff), opacity: 100 },
  Ink { name: "black", color: Rgb.unpack(0x000000), opacity: 100 },
  Ink { name: "red", color: Rgb.unpack(0xff0000), opacity: 50 },
  Ink { name: "yellow", color: Rgb.unpack(0xffff00), opacity: 0 },
  Ink { name: "cyan", color: Rgb.unpack(0x00ffff), opacity: 0 },
]

pub fn job_on(shirts: [u32], exact: [(u32, Size)] = []) -> Job {
  Job {
    shirts: shirts.map(bits => Shirt { name: "{bits}", color: Rgb.unpack(bits) }),
    inks: stock,
    base: white,
    exact: exact.map(((bits, ink)) => Exact { color: Rgb.unpack(bits), ink }),
  }
}

pub fn pixel(bits: u32, alpha: u8 = 255) -> Pixel { Pixel { color: Rgb.unpack(bits), alpha } }

pub fn band_of(pixels: [Pixel]) -> Band {
  Band.of(
    pixels.flat_map(own => [own.color.red, own.color.green, own.color.blue, own.alpha].list())
  )
}

pub fn picture_of(width: Size, pixels: [Pixel]) -> Picture {
  canvas = Canvas { width, height: pixels.size / width }
  Picture { canvas, bands: pixels.chunks(width * canvas.band_height()).map(band_of) }
}

pub fn design(job: Job, pixels: [Pixel], smallest_sketch: Size = 800) -> Design {
  Design.new(job, [band_of(pixels)], smallest_sketch)
}

fn random_color(edit rng: random.Rng) -> Rgb { Rgb.unpack(u32(rng.below(1 << 24))) }

// Returns a job with up to 3 shirts and 2 exact colors, and artwork for it, with 5 pixels
// for every 3 of the colors that they're drawn from.
// Some pixels share their colors, and after the first two, some are partly or fully transparent.
pub fn random_job(seed: Int, max_inks: Int = 4, colors: Int = 24) -> (Job, List<Pixel>) {
  var rng = random.new(seed)
  shirts =
    List.filled_by(1 + rng.below(3), i => Shirt { name: "{i}", color: random_color(edit rng) })
  inks = List.filled_by(1 + rng.below(max_inks), i => {
    Ink { name: "{i}", color: random_color(edit rng), opacity: rng.below(5) * 25 }
  })

  paints = List.filled_by(colors, i => Rgb { ..random_color(edit rng), blue: u8.wrap(10 * i) })
  pixels = List.filled_by(colors * 5 / 3, i => {
    if i < 2 { return Pixel { color: paints[i], alpha: 255 } }
    alpha = [0, 255, 255, rng.below(256)][rng.below(4)]
    Pixel { color: paints[rng.below(if i < 8 { 2 } else { colors })], alpha: u8(alpha) }
  })

  exact = List.filled_by(rng.below(3), i => Exact { color: paints[i], ink: rng.below(inks.size) })
  base: Size? = if rng.chance(0.7) { rng.below(inks.size) } else { none }
  (Job { shirts, inks, base, exact }, pixels)
}
