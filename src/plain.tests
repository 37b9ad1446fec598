// The slow and obvious comparison that the fast code is tested against, and inputs for both.
import random
import ./candidates { Candidates }
import ./color { Coordinate, Lab, max_coordinate }

// Returns the first recipe that's nearest to `target`, and its distance. `predicted` has a list
// of the recipes' colors for each shirt.
pub fn nearest(target: Lab, predicted: [List<Lab>]) -> (Int, Int) {
  var best = (0, Int.max_value())
  for recipe in 0..predicted[0].size {
    var total = 0
    for shirt in predicted { total += color.distance(target, shirt[recipe]) }
    if total < best.1 { best = (recipe, total) }
  }

  best
}

pub table Spread | reach: Int     | step: Int {
  same           | 0              | 1
  full_of_ties   | 2              | 1
  close          | 40             | 1
  anywhere       | max_coordinate | 1
  extremes       | 1              | max_coordinate
}

pub fn random_colors(edit rng: random.Rng, count: Size, spread: Spread) -> List<Lab> {
  List.filled_by(count, _ => {
    var lab: Lab = [0, 0, 0]
    for edit value in lab {
      value = Coordinate((rng.below(2 * spread.reach + 1) - spread.reach) * spread.step)
    }

    lab
  })
}

pub fn candidates_of(predicted: [List<Lab>]) -> Candidates {
  var all = Candidates.new(predicted[0].size)
  for shirt in predicted { all.add_shirt(shirt) }
  all
}
