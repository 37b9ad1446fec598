import ./search
import ./studio { black, cyan, job_on, pixel, red, white, yellow }

const coarse = Detail { tints: 2, overprints: 2 }

fn masks_of(shirt: u32, pixels: [Pixel], plan: Plan, exact: [(u32, Size)] = []) -> List<Mask> {
  separate(studio.design(job_on([shirt], exact), pixels), pixels, plan, coarse)
}

test "each pixel gets the tint or overprint that's nearest" {
  pixels = [pixel(0x00ff00), pixel(0xffff80), pixel(0xffffff), pixel(0x05fafa)]
  expect masks_of(0xffffff, pixels, Plan { inks: [cyan, yellow], has_base: false })
    == [[255, 0, 0, 255], [255, 128, 0, 0]]
}

test "ink fades with alpha and the base fades faster, down to nothing, even for an exact color" {
  pixels = [pixel(0xffff00), pixel(0xffff00, 128), pixel(0xffff00, 0), pixel(0xffffff, 0)]
  exact: List<(u32, Size)> = if each(false, true) { [(0xffff00, yellow)] } else { [] }
  expect masks_of(0, pixels, Plan { inks: [white, yellow], has_base: true }, exact)
    == [[255, 64, 0, 0], [255, 128, 0, 0]]
}

test "an exact color keeps its ink, where the color next to it gets a nearer one" {
  pixels = [pixel(0x010101), pixel(0x010102)]
  plan = Plan { inks: [white, red, black], has_base: true }
  expect masks_of(0xffffff, pixels, plan, [(0x010101, red)]) == [[255, 0], [255, 0], [0, 255]]
}

test "a chosen plan's masks leave transparent pixels bare, and exact ones to their ink" (
  seed: Int,
) {
  (given, pixels) = studio.random_job(seed)
  design = studio.design(given, pixels)
  plan = search.search(design, 3, coarse).best.plan
  for screen, mask in separate(design, pixels, plan, coarse) {
    for i, drawn in pixels {
      if drawn.alpha == 0 { expect mask[i] == 0 }
      exact = given.exact.first_where(entry => entry.color == drawn.color) else continue
      if plan.inks[screen] == exact.ink {
        expect mask[i] == drawn.alpha
      } else if not plan.is_base(screen) {
        expect mask[i] == 0
      }
    }
  }
}
