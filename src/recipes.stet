// Every tint and overprint that a set of screens can make. A recipe says how much of each screen
// goes on one spot of the shirt.
import ./color { Rgb }
import ./job { Ink }
import ./press { Coverage, Plan, solid }

// A mask's byte can't tell more tints apart.
pub type Tints = Int where 1 <= it <= 255
pub type Overprints = Int where it >= 1, "must be at least 1"

// `tints` is the number of equal steps from no ink to solid. `overprints` is how many inks may lie
// on one spot, apart from the base.
pub data Detail { tints: Tints, overprints: Overprints }

// The recipes grow as a power of the overprints, and each takes memory on every core.
pub const max_recipes = 1 << 24

// A recipe is one layer, printed on top of an earlier recipe.
data Layer { beneath: u32, screen: u32, coverage: Coverage }

// The recipes for any plan of one shape, whatever its inks are. Recipe 0 is the bare shirt, and
// recipe n ends with `layers[n - 1]`. Those with fewer layers come first, and so win a tie.
pub type Recipes { layers: List<Layer> }

// Counts the recipes without making them, or returns none if there are more than `max_recipes`.
pub fn count(screens: Size, has_base: Bool, detail: Detail) -> Int? {
  inks = screens - Int(has_base)
  var with_this_many = if has_base { 1 + detail.tints } else { 1 }
  var total = with_this_many
  for used in 1..=min(inks, detail.overprints) {
    with_this_many = with_this_many * detail.tints * (inks - used + 1) / used
    total += with_this_many
    if total > max_recipes { return none }
  }

  total
}

pub fn Recipes.new(screens: Size, has_base: Bool, detail: Detail) -> Recipes {
  require count(screens, has_base, detail) is not none

  // For each recipe: the first screen that can still be printed on it, and how many inks it has.
  var open: List<(Int, Int)> = [(0, 0)]
  var layers = List<Layer>(), beneath = 0
  while beneath < open.size {
    (first_screen, inks) = open[beneath]
    if inks < detail.overprints {
      for screen in first_screen..screens {
        is_base = has_base and screen == 0
        for tint in reverse 1..=detail.tints {
          coverage = u8((tint * solid + detail.tints / 2) / detail.tints)
          layers.push(Layer { beneath: u32(beneath), screen: u32(screen), coverage })
          open.push((screen + 1, inks + Int(not is_base)))
        }
      }
    }

    beneath += 1
  }

  Recipes { layers }
}

pub fn Recipes.size(self) -> Size { @layers.size + 1 }

// Returns how much of one screen a recipe prints.
pub fn Recipes.coverage(self, recipe: Int, screen: Int) -> Coverage {
  var rest = recipe
  while rest > 0 {
    layer = @layers[rest - 1]
    if layer.screen == screen { return layer.coverage }
    rest = layer.beneath
  }

  0
}

// Returns the color of each recipe when a plan is printed on one shirt.
pub fn Recipes.colors(self, plan: Plan, stock: [Ink], shirt: Rgb) -> List<Rgb> {
  inks = plan.inks.map(id => stock[id])
  var colors = List.filled(@size(), shirt)
  for i, layer in @layers {
    colors[i + 1] = press.print(colors[layer.beneath], inks[layer.screen], layer.coverage)
  }

  colors
}
