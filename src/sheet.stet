// Where things go on a film. A run has one sheet for all of its films, so they line up.
import ./picture { Canvas, Resolution }

const least_dpi = 600
const max_side = 30_000

// Each pixel of the `artwork` becomes a square that's `factor` pixels on a side, inside the
// `margin`. `canvas`, `dpi` and `margin` are in the film's pixels.
pub type Sheet {
  pub readonly artwork: Canvas,
  pub readonly canvas: Canvas,
  pub readonly dpi: Size,
  pub readonly factor: Size,
  pub readonly margin: Size,
}
  claim @factor >= 1 and @dpi >= least_dpi and @margin == @dpi.ceil_div(2)
  claim @canvas.width == @factor * @artwork.width + 2 * @margin and @canvas.width <= max_side
  claim @canvas.height == @factor * @artwork.height + 2 * @margin and @canvas.height <= max_side

pub type Refusal =
  | no_resolution
  | uneven(across: Int, down: Int)
  | too_large(width: Int, height: Int)

Refusal is Shown {
  fn text(self) -> LogLine {
    match self {
      :no_resolution => "the artwork has no physical resolution, which a film needs"
      :uneven(across, down) =>
        "the artwork has different resolutions across and down, {across} and {down} dpi"
      :too_large(width, height) =>
        "a film would be {width} by {height} pixels, which is over 30,000 on a side"
    }
  }
}

fn nearest_dpi(per_meter: u32) -> Int { (Int(per_meter) * 254 + 5000) / 10_000 }

pub fn Sheet.new(artwork: Canvas) -> Sheet {
  claim if succeeds { result.artwork == artwork }

  given = artwork.resolution else fail Refusal.no_resolution
  (across, down) = (nearest_dpi(given.across), nearest_dpi(given.down))
  if given.unit != 1 or across == 0 or down == 0 { fail Refusal.no_resolution }
  if across != down { fail Refusal.uneven(across, down) }

  factor = least_dpi.ceil_div(across)
  (dpi, margin) = (factor * across, (factor * across).ceil_div(2))
  (width, height) = (factor * artwork.width + 2 * margin, factor * artwork.height + 2 * margin)
  if max(width, height) > max_side { fail Refusal.too_large(width, height) }

  resolution = Resolution {
    ..given,
    across: u32(factor * given.across),
    down: u32(factor * given.down),
  }

  Sheet { artwork, canvas: Canvas { width, height, resolution }, dpi, factor, margin }
}

// Returns how many of the artwork's rows end above the film's row `y`, and how many begin above it.
pub fn Sheet.rows_above(self, y: Size) -> (Size, Size) {
  inside = (y - @margin).clamp(0, @factor * @artwork.height)
  (inside / @factor, inside.ceil_div(@factor))
}
