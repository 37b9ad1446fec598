import random
import ./plain { Spread, random_colors }

type Shirts = Int where 1 <= it <= max_shirts
type Count = Int where 1 <= it <= 100

fn candidates_of(predicted: [List<Lab>]) -> Candidates {
  var all = Candidates.new(predicted[0].size)
  for shirt in predicted { all.add_shirt(shirt) }
  all
}

fn expect_plain_answers(targets: [Lab], predicted: [List<Lab>]) {
  var block: Block = [[0; lanes]; 3]
  for k, target in targets {
    for axis in 0..3 { block[axis][k] = target[axis] }
  }

  found = candidates_of(predicted).nearest(block)
  for k, target in targets {
    expect (Int(found.recipe[k]), Int(found.distance[k])) == plain.nearest(target, predicted)
  }
}

test "each lane gets the plain version's recipe and distance" (
  seed: u32,
  shirts: Shirts,
  recipes: Count,
  spread: Spread,
) {
  var rng = random.new(seed)
  predicted = List.filled_by(shirts, _ => random_colors(edit rng, recipes, spread))
  expect_plain_answers(random_colors(edit rng, lanes, spread), predicted)
}

test "the largest distance on the most shirts fits in a lane" {
  corner: Lab = [max_coordinate; 3]
  opposite: Lab = [-max_coordinate; 3]
  expect_plain_answers([corner, opposite], List.filled(max_shirts, [each(corner, opposite)]))
}
