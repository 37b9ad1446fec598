// Every tint and overprint that a set of screens can make. A recipe says how much of each screen
// goes on one spot of the shirt.
import ./press { Coverage, solid }

// A mask's byte can't tell more tints apart.
pub type Tints = Int where 1 <= it <= 255
pub type Overprints = Int where it >= 1, "must be at least 1"

// `tints` is the number of equal steps from no ink to solid. `overprints` is how many inks may lie
// on one spot, apart from the base.
pub data Detail { tints: Tints, overprints: Overprints }

// The recipes grow as a power of the overprints, and so does the time that it takes to compare
// them.
pub const max_recipes = 1 << 26

// Makes `count` recipes, numbered from `start`, by printing one more layer on the earlier ones from
// `beneath` on.
pub data Run { start: Size, beneath: Size, count: Size, screen: Size, coverage: Coverage }

// The recipes for any plan of one shape, whatever its inks are. Recipe 0 is the bare shirt, and the
// runs make the rest. Those with fewer inks above the base come first, and so win a tie.
pub type Recipes { pub readonly runs: List<Run>, pub readonly size: Size }

// Counts the recipes without making them, or returns none if there are more than `max_recipes`.
pub fn count(screens: Size, has_base: Bool, detail: Detail) -> Int? {
  inks = screens - Int(has_base)
  var with_this_many = if has_base { 1 + detail.tints } else { 1 }
  var total = with_this_many
  for used in 1..=min(inks, detail.overprints) {
    with_this_many = with_this_many * detail.tints * (inks - used + 1) / used
    total += with_this_many
    if total > max_recipes { return none }
  }

  total
}

pub fn Recipes.new(screens: Size, has_base: Bool, detail: Detail) -> Recipes {
  require count(screens, has_base, detail) is not none

  var recipes = Recipes { runs: [], size: 1 }
  if has_base { recipes.add_tints(0, 1, 0, detail.tints) }

  // Each pass puts one more ink on the group of recipes that the last pass made. A group is in the
  // order of its top screens, so those that a screen can be printed on are its first `usable`.
  var group_start: Size = 0, usable = List.filled(screens, recipes.size)
  for _ in 0..min(screens, detail.overprints) {
    next_start = recipes.size
    for screen in Int(has_base)..screens {
      beneath_count = replace(edit usable[screen], recipes.size - next_start)
      recipes.add_tints(group_start, beneath_count, screen, detail.tints)
    }

    group_start = next_start
  }

  recipes
}

fn Recipes.add_tints(edit self, beneath: Size, beneath_count: Size, screen: Size, tints: Tints) {
  for tint in reverse 1..=tints {
    coverage = u8((tint * solid + tints / 2) / tints)
    @runs.push(Run { start: @size, beneath, count: beneath_count, screen, coverage })
    @size += beneath_count
  }
}

// Returns how much of one screen each recipe prints.
pub fn Recipes.coverages(self, screen: Int) -> List<Coverage> {
  var values = List.filled(@size, u8(0))
  for run in @runs {
    if run.screen == screen {
      values[run.start..run.start + run.count].fill(run.coverage)
    } else {
      values.copy_items(run.beneath, run.start, run.count)
    }
  }

  values
}
