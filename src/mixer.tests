import ./plain
import ./press { Draft }
import ./recipes { Detail }
import ./studio

type Few = Int where 1 <= it <= 4

test "a recipe's colors come from printing its screens in order" (
  seed: Int,
  has_base: Bool,
  tints: Few,
  overprints: Few,
) {
  (given, _) = studio.random_job(seed)
  draft = Draft { inks: [2, 0, 3, 1].map(ink => ink % given.inks.size), has_base }
  detail = Detail { tints, overprints }
  expect Mixer.new(given, draft.inks, Recipes.new(4, has_base, detail))
      .candidates(Sieve.open())
      .flatten()
    == plain.candidates_of(plain.predict(given, draft, detail))
}

test "the shares have each recipe once, and about as many as each other" {
  (given, _) = studio.random_job(1)
  recipes = Recipes.new(3, true, Detail { tints: 30, overprints: 2 })
  (mixer, open) = (Mixer.new(given, [0, 0, 0], recipes), Sieve.open())
  (quarter, rest) =
    (mixer.candidates(open, 0, shares / 4).flatten(), mixer.candidates(open, shares / 4).flatten())
  expect (quarter + rest).map(rival => Int(rival.label)).sorted()
    == List.filled_by(recipes.size, i => i)
  expect recipes.size / 5 < quarter.size < recipes.size / 3
}
