import random
import ./job { max_shirts }
import ./plain { Spread, candidates_of, random_colors }

type Shirts = Int where 1 <= it <= 4
type Recipes = Int where 1 <= it <= 300
type Colors = Int where 0 <= it <= 200

fn expect_plain_answers(
  seed: Int,
  colors: Size,
  recipes: Size,
  shirts: Size,
  spreads: [Spread; 2],
) {
  var rng = random.new(seed)
  predicted = List.filled_by(shirts, _ => random_colors(edit rng, recipes, spreads[0]))
  wanted = random_colors(edit rng, colors, spreads[1])
    .map(lab => { Target { lab, weight: rng.below(1 << 40) } })

  expected = wanted.map(target => plain.nearest(target.lab, predicted))
  var total: i128 = 0
  for i, (_, distance) in expected { total += i128(wanted[i].weight) * distance }

  (targets, all) = (Targets.new(wanted), candidates_of(predicted))
  expect targets.nearest_recipes(all) == expected.map(((recipe, _)) => u32(recipe))
  expect targets.total_distance(all) == total
}

test "the tree gives the plain version's recipes and distances" (
  seed: Int,
  colors: Colors,
  recipes: Recipes,
  shirts: Shirts,
  spreads: [Spread; 2],
) {
  expect_plain_answers(seed, colors, recipes, shirts, spreads)
}

test "and does so in a deep tree" {
  spread = each(Spread.all)
  expect_plain_answers(1, 3000, 1500, each(1, 2), [spread, spread])
}

test "and with the most shirts" {
  expect_plain_answers(2, 100, 100, max_shirts, [each(Spread.all), each(Spread.all)])
}
