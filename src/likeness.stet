// Measures previews against the artwork as it would look on each shirt, soft pixels and all.
import ./color { Lab, Rgb, plain_distance }
import ./design { Mismatch }
import ./job { Shirt }
import ./picture { Pixel }
import ./preview { Drawing }

fn laid_on(shirt: Rgb, pixel: Pixel) -> Rgb {
  claim if pixel.alpha == 255 { result == pixel.color }

  Rgb {
    red: blend(pixel.color.red, shirt.red, pixel.alpha),
    green: blend(pixel.color.green, shirt.green, pixel.alpha),
    blue: blend(pixel.color.blue, shirt.blue, pixel.alpha),
  }
}

fn blend(over: u8, under: u8, alpha: u8) -> u8 {
  // It's rounded to the nearest.
  claim -127 <= 255 * result - (over * alpha + under * (255 - alpha)) <= 127

  u8((u32(over) * alpha + u32(under) * (255 - alpha) + 127) / 255)
}

// The squared distance between one pixel of a shirt's preview and of the artwork, times its alpha.
spec fn pixel_mismatch(
  drawing: Drawing,
  shirts: [Shirt],
  artwork: [Pixel],
  shirt: Int,
  at: Int,
) -> Int {
  (some(own), some(pixel), some(shown)) =
    (shirts.get(shirt), artwork.get(at), drawing.color(shirt, at)) else return 0
  (some(wanted), some(got)) = (lab_of(laid_on(own.color, pixel)), lab_of(shown)) else return 0
  pixel.alpha * plain_distance(wanted, got)
}

// To a proof, this is none if the conversion panics.
fn lab_of(own: Rgb) -> Lab? { own.lab() }

spec fn total(drawing: Drawing, shirts: [Shirt], artwork: [Pixel], shirt: Int, count: Int) -> Int {
  if count <= 0 { return 0 }
  total(drawing, shirts, artwork, shirt, count - 1)
    + pixel_mismatch(drawing, shirts, artwork, shirt, count - 1)
}

// Returns each shirt's mismatch, for a drawing of the same pixels as `artwork` has.
pub fn mismatches(drawing: Drawing, shirts: [Shirt], artwork: [Pixel]) -> List<Mismatch> {
  require drawing.kinds.size == artwork.size, drawing.palettes.size == shirts.size
  claim result.size == shirts.size
  claim every shirt, own in result { own == total(drawing, shirts, artwork, shirt, artwork.size) }

  shown = drawing.palettes.map(palette => labs_of(palette))
  var totals = List<Mismatch>.filled(shirts.size, 0), start = 0
  while start < artwork.size {
    invariant totals.size == shirts.size
      and every shirt, own in totals { own == total(drawing, shirts, artwork, shirt, start) }

    (pixel, kind, end) =
      (artwork[start], drawing.kinds[start], end_of_run(artwork, drawing.kinds, start))
    (weight, opaque) = ((end - start) * pixel.alpha, pixel.color.lab())
    for i, shirt in shirts {
      invariant totals.size == shirts.size and every k, own in totals {
        own == total(drawing, shirts, artwork, k, if k < i { end } else { start })
      }

      proof run_adds_up(drawing, shirts, artwork, i, start, end)
      wanted = if pixel.alpha == 255 { opaque } else { laid_on(shirt.color, pixel).lab() }
      got = shown[i][kind]
      prove lab_of(laid_on(shirt.color, pixel)) == wanted
      prove lab_of(drawing.palettes[i][kind]) == got
      prove pixel_mismatch(drawing, shirts, artwork, i, start)
        == pixel.alpha * plain_distance(wanted, got)
      totals[i] += i128(weight) * color.distance(wanted, got)
    }

    start = end
  }

  totals
}

fn labs_of(colors: [Rgb]) -> List<Lab> {
  claim result.size == colors.size and every i, own in colors { lab_of(own) == result[i] }

  var labs = List<Lab>()
  for own in colors { labs.push(own.lab()) }
  labs
}

spec fn is_run(artwork: [Pixel], kinds: [u32], start: Int, end: Int) -> Bool {
  0 <= start < end <= min(artwork.size, kinds.size)
    and every i in start..end { artwork[i] == artwork[start] and kinds[i] == kinds[start] }
}

// Neighbors that are alike in the artwork and in the drawing are measured once.
inline fn end_of_run(artwork: [Pixel], kinds: [u32], start: Size) -> Size {
  require start < artwork.size, kinds.size == artwork.size
  claim is_run(artwork, kinds, start, result)

  var end = start + 1
  while end < artwork.size and artwork[end] == artwork[start] and kinds[end] == kinds[start] {
    end += 1
  }

  end
}

proof fn run_adds_up(
  drawing: Drawing,
  shirts: [Shirt],
  artwork: [Pixel],
  shirt: Int,
  start: Int,
  end: Int,
) {
  require is_run(artwork, drawing.kinds, start, end)
  claim total(drawing, shirts, artwork, shirt, end)
    == total(drawing, shirts, artwork, shirt, start)
      + (end - start) * pixel_mismatch(drawing, shirts, artwork, shirt, start)

  if end > start + 1 { run_adds_up(drawing, shirts, artwork, shirt, start, end - 1) }
}
