// Every tint and overprint that a set of screens can make. A recipe says how much of each screen
// goes on one spot of the shirt.
import ./dots { Dots, any_dots }
import ./press { Coverage, solid }

// A mask's byte can't tell more tints apart.
pub type Tints = Int where 1 <= it <= 255
pub type Overprints = Int where it >= 1, "must be at least 1"

// `tints` is the number of equal steps from no ink to solid. `overprints` is how many inks may lie
// on one spot, apart from the base.
pub data Detail { tints: Tints, overprints: Overprints, dots: Dots = any_dots }

// The coverages that mixtures use, from solid down. They're the steps that the mesh holds.
pub fn Detail.steps(self) -> List<Coverage> {
  List
    .filled_by(@tints, lighter => u8(((@tints - lighter) * solid + @tints / 2) / @tints))
    .filter(coverage => @dots.holds(coverage))
}

// The recipes grow as a power of the overprints, and so does the time that it takes to compare
// them.
pub const max_recipes = 1 << 26

// Makes `count` recipes, numbered from `start`, by printing one more layer on the earlier ones from
// `beneath` on.
pub data Run {
  start: Size,
  beneath: Size,
  count: Size,
  screen: Size,
  coverage: Coverage,
  role: Role,
}

// A whole plan's recipes are `numbered`. Of those for a new ink, some are only `groundwork` to
// print it on, and the rest have a bit for each of the ink's places in the order that can make
// them.
pub type Role = numbered | groundwork | for_places(u8)

pub const max_places = 8

// The recipes for any plan of one shape, whatever its inks are. Recipe 0 is the bare shirt, and the
// runs make the rest. Those with fewer inks above the base come first, and so win a tie.
pub type Recipes {
  pub readonly runs: List<Run>,
  pub readonly size: Size,
  pub readonly bare_role: Role,
}

// Counts the recipes without making them, or returns none if there are more than `max_recipes`.
pub fn count(screens: Size, has_base: Bool, detail: Detail) -> Int? {
  (inks, steps) = (screens - Int(has_base), detail.steps().size)
  var with_this_many = if has_base { 1 + steps } else { 1 }
  var total = with_this_many
  for used in 1..=min(inks, detail.overprints) {
    with_this_many = with_this_many * steps * (inks - used + 1) / used
    total += with_this_many
    if total > max_recipes { return none }
  }

  total
}

pub fn Recipes.new(screens: Size, has_base: Bool, detail: Detail) -> Recipes {
  require count(screens, has_base, detail) is not none

  steps = detail.steps()
  var recipes = Recipes { runs: [], size: 1, bare_role: :numbered }
  if has_base { recipes.add_tints(0, 1, 0, steps, :numbered) }

  // Each pass puts one more ink on the group of recipes that the last pass made. A group is in the
  // order of its top screens, so those that a screen can be printed on are its first `usable`.
  var group_start: Size = 0, usable = List.filled(screens, recipes.size)
  for _ in 0..min(screens, detail.overprints) {
    next_start = recipes.size
    for screen in Int(has_base)..screens {
      beneath_count = replace(edit usable[screen], recipes.size - next_start)
      recipes.add_tints(group_start, beneath_count, screen, steps, :numbered)
    }

    group_start = next_start
  }

  recipes
}

// The recipes that print the same screens. `places` are those of the new ink that allow it so far.
data Stack { start: Size, count: Size, next_screen: Size, places: u8, has_new_ink: Bool }

// The recipes that a plan of this shape gains from one more ink, which is numbered as the screen
// after its last. They're made for several `places` in the order at once, since most are the same.
pub fn Recipes.for_new_ink(
  screens: Size,
  has_base: Bool,
  detail: Detail,
  places: [Size],
) -> Recipes {
  require 1 <= places.size <= max_places

  steps = detail.steps()
  var recipes = Recipes { runs: [], size: 1, bare_role: :groundwork }
  if has_base { recipes.add_tints(0, 1, 0, steps, :groundwork) }

  var stacks: List<Stack> = [
    Stack {
      start: 0,
      count: recipes.size,
      next_screen: Int(has_base),
      places: bits_where(places, _ => true),
      has_new_ink: false,
    },
  ]

  depth = min(screens + 1, detail.overprints)
  for printed in 1..=depth {
    for stack in stacks.take() {
      if not stack.has_new_ink {
        stacks.push(recipes.add_stack(Stack { ..stack, has_new_ink: true }, screens, steps))
        if printed == depth { continue }
      }

      for screen in stack.next_screen..screens {
        allowed = stack.places & bits_where(places, place => (place <= screen) == stack.has_new_ink)
        if allowed == 0 { continue }
        beneath = Stack { ..stack, next_screen: screen + 1, places: allowed }
        stacks.push(recipes.add_stack(beneath, screen, steps))
      }
    }
  }

  recipes
}

// The spare bits repeat the last place, so that no set of recipes is empty.
fn bits_where(places: [Size], is_set: fn(Size) -> Bool) -> u8 {
  var bits: u8 = 0
  for i in 0..max_places { bits |= u8(is_set(places[min(i, places.size - 1)])) << i }
  bits
}

// Prints each tint of a screen on a stack's recipes, and returns the stack with those in their
// place.
fn Recipes.add_stack(edit self, stack: Stack, screen: Size, steps: [Coverage]) -> Stack {
  start = copy @size
  role = if stack.has_new_ink { Role.for_places(stack.places) } else { Role.groundwork }
  @add_tints(stack.start, stack.count, screen, steps, role)
  Stack { ..stack, start, count: @size - start }
}

fn Recipes.add_tints(
  edit self,
  beneath: Size,
  beneath_count: Size,
  screen: Size,
  steps: [Coverage],
  role: Role,
) {
  for coverage in steps {
    @runs.push(Run { start: @size, beneath, count: beneath_count, screen, coverage, role })
    @size += beneath_count
  }
}

// Visits each screen that one recipe prints, from the top down.
pub fn Recipes.each_layer(self, recipe: Size, visit: fn(Size, Coverage)) {
  var at = recipe
  while at > 0 {
    run = @runs[@runs.partition_point(own => own.start + own.count <= at)]
    visit(run.screen, run.coverage)
    at = run.beneath + (at - run.start)
  }
}
