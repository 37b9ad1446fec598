import random
import ./color { Lab, max_coordinate }
import ./job { max_shirts }
import ./plain { Spread, candidates_of, random_colors }
import ./targets { Target }

type Shirts = Int where 1 <= it <= max_shirts
type Recipes = Int where 1 <= it <= 300
type Colors = Int where 0 <= it <= 200

fn expect_plain_answers(
  seed: Int,
  colors: Size,
  recipes: Size,
  shirts: Size,
  spreads: [Spread; 2],
) {
  var rng = random.new(seed)
  predicted = List.filled_by(shirts, _ => random_colors(edit rng, recipes, spreads[0]))
  wanted = random_colors(edit rng, colors, spreads[1]).map(lab => {
    Target { lab, weight: 1 + rng.below(1 << if rng.chance(0.05) { 29 } else { 24 }) }
  })

  expect_plain_matches(wanted, predicted)
}

fn among(targets: Frozen<Targets>, shirts: Size, rivals: [Candidate]) -> Matches {
  var found = Matches.sampled(targets, shirts, rivals)
  found.add(in_lists(rivals))
  found
}

fn expect_plain_matches(wanted: [Target], predicted: [List<Lab>]) {
  expected = wanted.map(target => plain.nearest(target.lab, predicted))
  var total: i128 = 0
  for i, (_, distance) in expected { total += i128(wanted[i].weight) * distance }

  targets = Frozen.of(Targets.new(wanted))
  found = among(targets, predicted.size, candidates_of(predicted))
  expect found.winners(wanted.size) == expected.map(((recipe, _)) => u32(recipe))
  expect found.total_distance() == total

  var sole = Set<Int>()
  found.each_sole_winner(label => {
    sole.add(label)
    true
  })

  for recipe in 0..predicted[0].size {
    if sole.has(recipe) {
      others = predicted.map(shirt => shirt[..recipe] + shirt[recipe + 1..])
      expect List.filled_by(wanted.size, i => i).any(i => {
        expected[i].0 == recipe and plain.nearest(wanted[i].lab, others).1 > expected[i].1
      })
    }
  }
}

test "the tree gives the plain version's recipes and distances" (
  seed: Int,
  colors: Colors,
  recipes: Recipes,
  shirts: Shirts,
  spreads: [Spread; 2],
) {
  expect_plain_answers(seed, colors, recipes, shirts, spreads)
}

test "and does so in a deep tree" {
  spread = each(Spread.all)
  expect_plain_answers(1, 3000, 1600, each(1, 2), [spread, spread])
  expect_plain_answers(1, 17_000, 100, 1, [spread, spread])
}

test "and with the most shirts" {
  expect_plain_answers(2, 100, 100, max_shirts, [each(Spread.all), each(Spread.all)])
}

test "the largest distance on the most shirts fits in a lane, for a color as heavy as a picture" {
  corners: List<Lab> = [[max_coordinate; 3], [-max_coordinate; 3]]
  wanted = corners.map(lab => Target { lab, weight: 1 << 33 })
  expect_plain_matches(wanted, List.filled(max_shirts, [corners[each(0, 1)]]))
}

test "the first of two equal recipes wins, whichever is added first" {
  targets = Frozen.of(Targets.new([Target { lab: [100, 0, 0], weight: 1 }]))
  rivals = candidates_of([[[900, 0, 0], [130, 0, 0], [70, 0, 0]]])
  first = each(1, 2)
  var found = among(targets, 1, [rivals[0], rivals[first]])
  found.lower_caps()
  found.add([rivals[3 - first..4 - first]])
  expect found.winners(1) == [1]
  found.each_sole_winner(_ => panic("the match is a tie"))
}

test "a tree with a third tier, as a photograph has, gives the plain answers" {
  set_time_limit(120s)
  var rng = random.new(3)
  predicted = [random_colors(edit rng, 24, :anywhere)]
  wanted = random_colors(edit rng, 270_000, :anywhere).map(lab => Target { lab, weight: 1 })
  targets = Frozen.of(Targets.new(wanted))
  expect targets.regions[0].tiers.size == 3

  expected = wanted.map(target => plain.nearest(target.lab, predicted))
  found = among(targets, 1, candidates_of(predicted))
  is_same = found.winners(wanted.size) == expected.map(((recipe, _)) => u32(recipe))
  expect is_same and found.total_distance() == expected.sum(((_, distance)) => distance)
}
