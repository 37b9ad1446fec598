import ./plain

type Few = Int where 1 <= it <= 4

fn coverages(recipes: Recipes, screens: Size) -> List<List<u8>> {
  by_screen = List.filled_by(screens, screen => plain.coverages(recipes, screen))
  List.filled_by(recipes.size, recipe => by_screen.map(column => column[recipe]))
}

// Every way to give each screen one of these coverages.
fn combinations(levels: [u8], screens: Int) -> List<List<u8>> {
  if screens == 0 { return [[]] }
  combinations(levels, screens - 1).flat_map(start => levels.map(level => start + [level]))
}

test "the recipes are every combination within the limit on overprints, once each" {
  (screens, has_base, overprints) = (each(1..=5), each(false, true), each(1..=3))
  detail = Detail { tints: 3, overprints }
  expected = combinations([0, 85, 170, 255], screens).filter(recipe => {
    recipe[Int(has_base)..].count(coverage => coverage > 0) <= overprints
  })

  expect coverages(Recipes.new(screens, has_base, detail), screens).sorted() == expected
  expect count(screens, has_base, detail) == expected.size
}

test "with no screens there's only the bare shirt" {
  expect Recipes.new(0, false, Detail { tints: 10, overprints: 3 }).size == 1
}

test "the steps are evenly spaced, up to solid" {
  made = coverages(Recipes.new(1, false, Detail { tints: 10, overprints: 3 }), 1).flatten()
  expect made.sorted() == [0, 26, 51, 77, 102, 128, 153, 179, 204, 230, 255]
}

test "recipes with fewer inks above the base come first" (
  screens: Few,
  has_base: Bool,
  overprints: Few,
) {
  made = coverages(Recipes.new(screens, has_base, Detail { tints: 2, overprints }), screens)
  expect made.map(recipe => recipe[Int(has_base)..].count(coverage => coverage > 0)).is_sorted()
}

test "counting stops at the limit" {
  expect count(26, false, Detail { tints: 1, overprints: 26 }) == max_recipes
  expect count(27, false, Detail { tints: 1, overprints: 27 }) is none
  expect count(1_000_000, true, Detail { tints: 255, overprints: Int.max_value() }) is none
}

test "a recipe's layers are its coverages" (screens: Few, has_base: Bool, overprints: Few) {
  recipes = Recipes.new(screens, has_base, Detail { tints: 2, overprints })
  for recipe, expected in coverages(recipes, screens) {
    var printed = List.filled(screens, u8(0))
    recipes.each_layer(recipe, (screen, coverage) => { printed[screen] = coverage })
    expect printed == expected
  }
}

test "recipes only have the steps that the mesh holds, and only those are counted" (dots: Dots) {
  (has_base, detail) = (each(false, true), Detail { tints: 5, overprints: 3, dots })
  levels = [u8(0), 51, 102, 153, 204, 255].filter(own => {
    own is 0 | 255 or dots.low <= Int(own) / 51 * 20 <= dots.high
  })

  expect coverages(Recipes.new(3, has_base, detail), 3).sorted() == combinations(levels, 3)
  expect count(3, has_base, detail) == levels.size.pow(3)
}
