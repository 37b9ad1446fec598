import ./studio { black, cyan, job_on, red, white, yellow }

const free = job_on([0])
const needs_red = job_on([0], [(0x110000, red), (0x220000, red)])
const on_base = Draft { inks: [white, red, cyan], has_base: true }

fn inks_of(drafts: [Draft]) -> List<List<InkId>> { drafts.map(draft => draft.inks) }

test "the smallest draft has each exact ink once" {
  expect smallest(free, none).inks.is_empty()
  expect smallest(needs_red, none) == Draft { inks: [red], has_base: false }
  expect smallest(needs_red, white) == Draft { inks: [white, red], has_base: true }
  expect smallest(job_on([0], [(0xffffff, white)]), white).inks == [white]
}

test "any unused ink, and white again, can be added anywhere above the base" {
  added = inks_of(additions(on_base, free))
  expect added.size == 9 and added.all(inks => inks[0] == white)
  expect added[..3]
    == [[white, red, cyan, white], [white, red, white, cyan], [white, white, red, cyan]]
}

test "a screen can change its ink or its place, but the base can't" {
  expect inks_of(changes(on_base, 1, free))
    == [[white, white, cyan], [white, black, cyan], [white, yellow, cyan], [white, cyan, red]]
  expect changes(on_base, 0, free).is_empty()
}

test "taking out the screen before the base's white makes that the base" {
  expect smaller_plans(Plan { inks: [red, white], has_base: false }, free)
    == [Plan { inks: [white], has_base: true }, Plan { inks: [red], has_base: false }]
  expect smaller_plans(Plan { inks: [white, white], has_base: true }, free)
    .all(plan => plan == Plan { inks: [white], has_base: true })
}

test "an exact color's ink can only move" {
  expect inks_of(changes(on_base, 1, needs_red)) == [[white, cyan, red]]
  expect removals(on_base, needs_red)
    == [Draft { inks: [red, cyan], has_base: false }, Draft { inks: [white, red], has_base: true }]
}
