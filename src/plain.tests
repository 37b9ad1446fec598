// The slow and obvious comparison that the fast code is tested against, and inputs for both.
import random
import ./candidates { Bias, Candidate, Pull }
import ./color { Coordinate, Lab, Rgb, max_coordinate }
import ./fixed
import ./job { InkId, Job }
import ./picture { Pixel }
import ./press { Coverage, Draft, Plan }
import ./recipes { Detail, Recipes }

// Returns the first recipe that's nearest to `target`, and its distance. `predicted` has a list
// of the recipes' colors for each shirt.
pub fn nearest(target: Lab, predicted: [List<Lab>]) -> (Int, Int) {
  var best = (0, Int.max_value())
  for recipe in 0..predicted[0].size {
    var total = 0
    for shirt in predicted { total += color.distance(target, shirt[recipe]) }
    if total < best.1 { best = (recipe, total) }
  }

  best
}

// Whenever the base's white is printed first, it's the base.
pub fn plan_of(job: Job, inks: [InkId]) -> Plan {
  Plan { inks, has_base: not inks.is_empty() and job.base == inks[0] }
}

pub fn printed(job: Job, inks: [InkId], shirt: Rgb, coverage: fn(Int) -> Coverage) -> Rgb {
  var shown = shirt
  for screen, ink in inks { shown = press.print(shown, job.inks[ink], coverage(screen)) }
  shown
}

// Returns how much of one screen each recipe prints.
pub fn coverages(recipes: Recipes, screen: Int) -> List<Coverage> {
  var values = List.filled(recipes.size, u8(0))
  for run in recipes.runs {
    if run.screen == screen {
      values[run.start..run.start + run.count].fill(run.coverage)
    } else {
      values.copy_items(run.beneath, run.start, run.count)
    }
  }

  values
}

// Returns a list of the recipes' colors for each shirt.
pub fn predict(job: Job, draft: Draft, detail: Detail) -> List<List<Lab>> {
  all = Recipes.new(draft.screen_count(), draft.has_base, detail)
  by_screen = List.filled_by(draft.screen_count(), screen => coverages(all, screen))
  job.shirts.map(shirt => {
    List.filled_by(
      all.size,
      i => printed(job, draft.inks, shirt.color, screen => by_screen[screen][i]).lab(),
    )
  })
}

pub fn mismatch(job: Job, pixels: [Pixel], draft: Draft, detail: Detail) -> i128 {
  predicted = predict(job, draft, detail)
  pixels.sum(pixel => {
    wanted = pixel.color.lab()
    exact = job.exact.first_where(entry => entry.color == pixel.color)
      else return i128(pixel.alpha) * nearest(wanted, predicted).1
    i128(pixel.alpha) * job.shirts.sum(shirt => {
      shown =
        printed(job, draft.inks, shirt.color, screen => draft.exact_coverage(screen, exact.ink))
      color.distance(wanted, shown.lab())
    })
  })
}

// Adds up how far a preview is from the artwork as laid on its shirt, with each pixel by its alpha.
pub fn preview_mismatch(artwork: [Pixel], shirt: Rgb, shown: [Pixel]) -> i128 {
  var total: i128 = 0
  for i, pixel in artwork {
    share = F64(pixel.alpha) / 255.0
    wanted = Rgb {
      red: blend(pixel.color.red, shirt.red, share),
      green: blend(pixel.color.green, shirt.green, share),
      blue: blend(pixel.color.blue, shirt.blue, share),
    }

    total += pixel.alpha * color.distance(wanted.lab(), shown[i].color.lab())
  }

  total
}

fn blend(over: u8, under: u8, share: F64) -> u8 {
  u8((F64(over) * share + F64(under) * (1.0 - share)).round().to_int() else panic("it's a number"))
}

// `masks` have neither the choke nor the trap.
pub fn is_near_bare_shirt(masks: [List<Coverage>], width: Size, i: Size, distance: Int) -> Bool {
  for y in i / width - distance..=i / width + distance {
    for x in i % width - distance..=i % width + distance {
      if F64((x - i % width).pow(2) + (y - i / width).pow(2)).sqrt() > F64(distance) { continue }
      if not 0 <= x < width or not 0 <= y < masks[0].size / width { return true }
      if masks.all(mask => mask[y * width + x] == 0) { return true }
    }
  }

  false
}

pub table Spread | reach: Int     | step: Int {
  same           | 0              | 1
  full_of_ties   | 2              | 1
  close          | 40             | 1
  anywhere       | max_coordinate | 1
  extremes       | 1              | max_coordinate
}

pub fn random_colors(edit rng: random.Rng, count: Size, spread: Spread) -> List<Lab> {
  List.filled_by(count, _ => {
    var lab: Lab = [0, 0, 0]
    for edit value in lab {
      value = Coordinate((rng.below(2 * spread.reach + 1) - spread.reach) * spread.step)
    }

    lab
  })
}

// `shown` has the recipe's color on each shirt.
fn candidate_of(label: u32, shown: [Lab]) -> Candidate {
  var bias: Bias = 0, pull: [Pull; 3] = [0; 3]
  for lab in shown {
    for axis in 0..3 {
      bias += i32(lab[axis]) * i32(lab[axis])
      pull[axis] += 2 * i32(lab[axis])
    }
  }

  Candidate { bias, pull, mean: fixed.map(pull, own => F32(own) * (0.5 / F32(shown.size))), label }
}

pub fn candidates_of(predicted: [List<Lab>]) -> List<Candidate> {
  List.filled_by(predicted[0].size, i => candidate_of(u32(i), predicted.map(shirt => shirt[i])))
}
