import random

test "each pixel is like its kind's example on every screen, and few kinds are repeated" (
  seed: Int,
) {
  var rng = random.new(seed)
  (size, noise) = (1 + rng.below(300), [0.0, 0.003, 0.3][rng.below(3)])
  masks = List.filled_by(rng.below(18), _ => {
    List.filled_by(size, _ => if rng.chance(noise) { u8(254 + rng.below(2)) } else { u8(0) })
  })

  Spots { kinds, examples } = sort(masks.map(mask => mask[..]), size)
  expect kinds.size == size
  for i, kind in kinds { expect masks.all(mask => mask[i] == mask[examples[kind]]) }
  if noise == 0.0 { expect examples.size == 1 }
}
