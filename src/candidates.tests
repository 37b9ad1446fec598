import random
import ./plain { Spread, candidates_of, random_colors }

type Shirts = Int where 1 <= it <= max_shirts
type Count = Int where 1 <= it <= 100

fn expect_plain_answers(targets: [Lab], predicted: [List<Lab>]) {
  var block: Block = [[0; lanes]; 3]
  for k, target in targets {
    for axis in 0..3 { block[axis][k] = target[axis] }
  }

  found = candidates_of(predicted).nearest(block)
  for k, target in targets {
    expect (Int(found.recipe[k]), Int(found.distance[k])) == plain.nearest(target, predicted)
  }
}

test "each lane gets the plain version's recipe and distance" (
  seed: u32,
  shirts: Shirts,
  recipes: Count,
  spread: Spread,
) {
  var rng = random.new(seed)
  predicted = List.filled_by(shirts, _ => random_colors(edit rng, recipes, spread))
  expect_plain_answers(random_colors(edit rng, lanes, spread), predicted)
}

test "the largest distance on the most shirts fits in a lane" {
  corner: Lab = [max_coordinate; 3]
  opposite: Lab = [-max_coordinate; 3]
  expect_plain_answers([corner, opposite], List.filled(max_shirts, [each(corner, opposite)]))
}

fn contenders(all: Candidates, region: Region) -> List<u32> {
  var marks = List<u32>(), kept = Candidates.new(0)
  count = all.mark_contenders(region, edit marks)
  kept.copy_marked(all, marks, count)
  kept.recipe
}

test "narrowing keeps the recipes that could win, and the first of two that are equal" {
  all = candidates_of([[[900, 0, 0], [100, 0, 0], [100, 0, 0], [130, 0, 0], [100, 200, 0]]])
  expect contenders(all, Region { center: [100, 0, 0], radius: [20, 20, 20] }) == [1, 3]
}

test "narrowing opposite corners on the most shirts fits in a lane" {
  corners: List<Lab> = [[max_coordinate; 3], [-max_coordinate; 3]]
  leader = each(0, 1)
  region = Region { center: corners[leader], radius: [max_coordinate; 3] }
  all = candidates_of(List.filled(max_shirts, corners.repeat(20)))

  // The region just reaches the point where the corners tie, and recipe 0 wins there.
  expect contenders(all, region) == if leader == 0 { [0] } else { [0, 1] }
}
