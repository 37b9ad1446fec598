// The job file: a studio's shirts, its stocked inks, and the artwork colors that must be exact.
import json { Json }
import ./color { Rgb }

// A color's distances on all the shirts are added up in one 32-bit lane, which has room for this
// many.
pub const max_shirts = 64

pub type Name = Text where not it.is_blank(), "can't be blank"
pub type Percent = Int where 0 <= it <= 100

pub data Shirt is Json { name: Name, color: Rgb }

// `color` is that of a solid print on white. At an opacity of 100 the ink hides what's beneath it,
// and at 0 it only filters it, as a dye does.
pub data Ink is Json { name: Name, color: Rgb, opacity: Percent }

// A position in a job's list of inks.
pub type InkId = Size

// An artwork color that has to be printed in one particular ink.
pub data Exact { color: Rgb, ink: InkId }

// `base` is the white ink that may be printed first, under all the others.
pub data Job { shirts: List<Shirt>, inks: List<Ink>, base: InkId?, exact: List<Exact> }

// The file names its inks, where a Job numbers them.
data ExactEntry is Json { color: Rgb, ink: Text }

data JobFile is Json {
  shirts: List<Shirt>,
  inks: List<Ink>,
  base: Text? = none,
  exact: List<ExactEntry> = [],
}

pub type Mistake =
  | no_shirts
  | too_many_shirts
  | no_inks
  | repeated_shirt(Text)
  | repeated_ink(Text)
  | repeated_exact(Rgb)
  | unknown_ink(Text)

Mistake is Shown {
  fn text(self) -> LogLine {
    match self {
      :no_shirts => "there are no shirts"
      :too_many_shirts => "there are more than {max_shirts} shirts"
      :no_inks => "there are no inks"
      :repeated_shirt(name) => "two shirts are named {name}"
      :repeated_ink(name) => "two inks are named {name}"
      :repeated_exact(color) => "{color} is marked as exact twice"
      :unknown_ink(name) => "no stocked ink is named {name}"
    }
  }
}

fn first_repeat<T: Key + Copy>(items: [T]) -> T? {
  var seen = Set<T>()
  for item in items {
    if seen.has(item) { return item }
    seen.add(item)
  }

  none
}

fn find_ink(inks: [Ink], name: Str) -> InkId {
  inks.find_where(ink => ink.name == name) else fail Mistake.unknown_ink(name)
}

pub fn parse(source: [u8]) -> Job {
  JobFile { shirts, inks, base, exact } = json.decode_strict<JobFile>(source)
  if shirts.is_empty() { fail Mistake.no_shirts }
  if shirts.size > max_shirts { fail Mistake.too_many_shirts }
  if inks.is_empty() { fail Mistake.no_inks }
  if first_repeat(shirts.map(shirt => shirt.name)) is some(name) {
    fail Mistake.repeated_shirt(name)
  }

  if first_repeat(inks.map(ink => ink.name)) is some(name) { fail Mistake.repeated_ink(name) }
  if first_repeat(exact.map(entry => entry.color)) is some(color) {
    fail Mistake.repeated_exact(color)
  }

  Job {
    shirts,
    inks,
    base: if base is some(name) { find_ink(inks, name) } else { none },
    exact: exact.map(entry => Exact { color: entry.color, ink: find_ink(inks, entry.ink) }),
  }
}
