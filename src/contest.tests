import ./job { Job }
import ./moves
import ./studio

const detail = Detail { tints: 2, overprints: 2 }

test "the first of the best drafts wins if it's below the limit, whatever is known already" (
  seed: Int,
  has_base: Bool,
  is_family: Bool,
) {
  // Each ink is stocked twice, so that there are always ties.
  (given, pixels) = studio.random_job(seed, colors: 200)
  design = studio.design(Job { ..given, inks: given.inks + given.inks }, pixels, 1)
  rest = Draft { inks: [0], has_base }
  drafts = moves.additions(rest, design.job)
  best = drafts
      .map(draft => Trial { draft, mismatch: design.mismatch(draft, detail) })
      .min_by(trial => trial.mismatch)
    else panic("there's an unused ink")

  var known = Records()
  shared: Draft? = if is_family { rest } else { none }
  expect winner(design, drafts, shared, detail, best.mismatch / 2, edit known) is none
  expect winner(design, drafts, shared, detail, best.mismatch, edit known) is none
  expect winner(design, drafts, shared, detail, best.mismatch + 1, edit known) == best
  expect winner(design, drafts, shared, detail, none, edit known) == best
  known = Records()
  expect winner(design, drafts, shared, detail, none, edit known) == best
}
