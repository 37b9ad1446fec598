import random
import ./plain { Spread, random_colors }

type Count = Int where 1 <= it <= 200

fn total(colors: [Target], predicted: [List<Lab>]) -> i128 {
  colors.sum(target => i128(target.weight) * plain.nearest(target.lab, predicted).1)
}

test "no recipes come out below a sketch's bound" (
  seed: Int,
  count: Count,
  wanted: Count,
  spreads: [Spread; 2],
) {
  var rng = random.new(seed)
  (shirts, recipes) = (1 + rng.below(3), 1 + rng.below(30))
  predicted = List.filled_by(shirts, _ => random_colors(edit rng, recipes, spreads[0]))
  colors = random_colors(edit rng, count, spreads[1])
    .map(lab => { Target { lab, weight: rng.below(1 << rng.below(34)) } })

  sketch = Sketch.of(colors, wanted)
  expect total(sketch.colors, predicted) - sketch.spread * shirts <= total(colors, predicted)
}

test "with one recipe and no rounding the bound is exact, though the colors are far fewer" {
  var rng = random.new(1)
  colors = random_colors(edit rng, 2000, :close).map(lab => Target { lab, weight: 1 << share_bits })
  (sketch, predicted) = (Sketch.of(colors, each(10, 100)), [random_colors(edit rng, 1, :anywhere)])
  expect sketch.colors.size < 400
  expect total(sketch.colors, predicted) - sketch.spread == total(colors, predicted)
}
