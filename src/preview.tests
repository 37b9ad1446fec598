import ./cost
import ./picture { Pixel }
import ./recipes { Detail }
import ./search
import ./studio
import ./separation

fn render(shirt: Rgb, inks: [Ink], masks: [List<Coverage>], size: Size) -> List<Rgb> {
  Drawing { kinds, palettes } =
    draw([Shirt { name: "shirt", color: shirt }], inks, masks.map(mask => mask[..]), size)
  kinds.map(kind => palettes[0][kind])
}

test "the screens are printed in order, and the shirt shows where they're blank" {
  white = Ink { name: "white", color: Rgb.unpack(0xffffff), opacity: 100 }
  yellow = Ink { name: "yellow", color: Rgb.unpack(0xffff00), opacity: 0 }
  masks: List<List<Coverage>> = [[0, 255, 255, 0], [0, 0, 255, 255]]
  expect render(Rgb.unpack(0x102030), [white, yellow], masks, 4).map(shown => shown.pack())
    == [0x102030, 0xffffff, 0xffff00, 0x102000]
}

test "a plan's masks print with exactly the mismatch that the search reported" (seed: Int) {
  (given, drawn) = studio.random_job(seed)
  pixels = drawn.map(pixel => Pixel { ..pixel, alpha: 255 })
  (design, detail) = (studio.design(given, pixels), Detail { tints: 3, overprints: 2 })
  best = search.search(design, 3, detail, cost.any_gain).best
  masks = separation.Separator.new(design, best.plan, detail).separate(pixels)
  inks = best.plan.inks.map(ink => given.inks[ink])

  var total = 0
  for shirt in given.shirts {
    for i, shown in render(shirt.color, inks, masks, pixels.size) {
      total += 255 * color.distance(pixels[i].color.lab(), shown.lab())
    }
  }

  expect total == best.mismatch
}
