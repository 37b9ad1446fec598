import ./plain
import ./press { Plan }
import ./recipes { Detail }
import ./studio

type Few = Int where 1 <= it <= 4

test "a recipe's colors come from printing its screens in order" (
  seed: Int,
  has_base: Bool,
  tints: Few,
  overprints: Few,
) {
  (given, _) = studio.random_job(seed)
  plan = Plan { inks: [2, 0, 3, 1].map(ink => ink % given.inks.size), has_base }
  detail = Detail { tints, overprints }
  expect Mixer.new(given, plan.inks, Recipes.new(4, has_base, detail)).candidates()
    == plain.candidates_of(plain.predict(given, plan, detail))
}
