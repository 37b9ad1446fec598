import ./job { Ink, Job }
import ./moves
import ./plain
import ./studio

type Few = Int where 1 <= it <= 4

fn expect_own_bounds(design: Design, rest: Draft, drafts: [Draft], detail: Detail) {
  var family = Family.new(design, rest, detail)
  for level in 0..=design.ladder.exact_level() {
    expected = drafts.map(draft => design.bound(draft, detail, level))

    // A guess of 0 brings in the scouts.
    for guess in [0, family.guess] {
      expect family.bounds(drafts.map(draft => Member { draft, guess }), level) == expected
    }
  }
}

test "each draft gets the bounds that it would by itself" (
  seed: Int,
  has_base: Bool,
  screens: Few,
  overprints: Few,
  left_out: u8,
) {
  (given, pixels) = studio.random_job(seed, max_inks: 6)
  rest = Draft { inks: List.filled_by(min(screens, given.inks.size), ink => ink), has_base }
  all = moves.additions(rest, given)
  drafts =
    List.filled_by(all.size, i => i).filter(i => ((left_out >> (i % 8)) & 1) == 0).map(i => all[i])
  expect_own_bounds(studio.design(given, pixels, 1), rest, drafts, Detail { tints: 2, overprints })
}

test "and so it does with no other screens, or more places than one batch holds" {
  (given, pixels) = studio.random_job(3)
  inks = List.filled_by(11, i => given.inks[i % given.inks.size])
  design = studio.design(Job { ..given, inks }, pixels)
  rest = Draft { inks: List.filled_by(each(0, 9), ink => ink), has_base: false }
  expect_own_bounds(design, rest, moves.additions(rest, design.job), Detail {
    tints: 1,
    overprints: 3,
  })
}

test "with enough recipes for sieves, each draft still gets the plain version's mismatch" {
  set_time_limit(120s)
  (given, pixels) = studio.random_job(each(1, 2), colors: 12)
  inks = List.filled_by(4, i => Ink { ..given.inks[i % given.inks.size], opacity: 30 * i })
  job = Job { ..given, inks, exact: [] }
  (design, fine) = (studio.design(job, pixels), Detail { tints: 16, overprints: 3 })
  rest = Draft { inks: [3, 0, 1], has_base: true }
  drafts = moves.additions(rest, job)
  expected = drafts.map(draft => plain.mismatch(job, pixels, draft, fine))

  var family = Family.new(design, rest, fine)
  for guess in [0, family.guess] {
    expect family.bounds(drafts.map(draft => Member { draft, guess }), 0) == expected
  }
}
