// What the studio reads: the screens to prepare, and what each number of screens would buy.
import unicode
import ./angles { Angles }
import ./design { Design, Mismatch }
import ./cost { Choice, Gain }
import ./job { Job }
import ./names
import ./press { Plan }
import ./search { Findings }

// `has_ink` says whether each mask has any. `previews` has each preview's mismatch with the artwork
// on its shirt. `film_angles` is none if there are no films.
pub fn text(
  design: Design,
  findings: Findings,
  has_ink: [Bool],
  previews: [Mismatch],
  screens: Size,
  least_gain: Gain,
  film_angles: Angles? = none,
) -> Text {
  [
    screen_list(design.job, findings.best.plan, has_ink, film_angles is not none, screens)
      + shared_angles(findings.best.plan, film_angles),
    preview_list(design, previews),
    comparison(design, findings),
    one_more_screen(design, findings, screens, least_gain),
  ].join("\n")
}

fn ink_label(job: Job, plan: Plan, screen: Int) -> Text {
  name = job.inks[plan.inks[screen]].name
  if plan.is_base(screen) { "{name} (base)" } else { name }
}

fn screen_list(job: Job, plan: Plan, has_ink: [Bool], has_films: Bool, screens: Size) -> Text {
  rows = List.filled_by(plan.screen_count(), screen => {
    var row: List<Text> = [
      "",
      "{screen + 1}",
      ink_label(job, plan, screen),
      names.mask(job, plan, screen),
    ]
    if has_films { row.push(names.film(job, plan, screen)) }
    exact = job.exact.filter(entry => entry.ink == plan.inks[screen]).map(entry => "{entry.color}")
    if not exact.is_empty() { row.push("exact: {exact.join(" ")}") }
    if not has_ink[screen] { row.push("blank") }
    row
  })

  "Screens in printing order, using {plan.screen_count()} of {screens}:\n"
    + unicode.format_table(rows, [:left, :right])
}

// A preview takes tints to overlap at random, but dots on one grid fall right on each other.
fn shared_angles(plan: Plan, film_angles: Angles?) -> Text {
  angles = film_angles else return ""
  var lines = ""
  for screen in 0..plan.screen_count() {
    earlier = angles.earlier_twin(screen) else continue
    lines.add("Screens {earlier + 1} and {screen + 1} share an angle, ")
    lines.add("so their tints may not print as previewed.\n")
  }

  lines
}

fn preview_list(design: Design, previews: [Mismatch]) -> Text {
  job = design.job
  rows: List<List<Text>> = List.filled_by(job.shirts.size, i => {
    [
      "",
      job.shirts[i].name,
      names.preview(job, i),
      "ΔE {design.delta_e_over(1, previews[i]).to_fixed(2)}",
    ]
  })

  "Previews:\n" + unicode.format_table(rows, [])
}

fn comparison(design: Design, findings: Findings) -> Text {
  var rows: List<List<Text>> = [["", "screens", "ΔE", "inks"]]
  for choice in findings.fewer { rows.push(comparison_row(design, choice, "")) }
  rows.push(comparison_row(design, findings.best, ">"))
  if findings.with_one_more is some(quoted) and quoted != findings.best {
    rows.push(comparison_row(design, quoted, ""))
  }

  "Difference from the artwork, over all shirts:\n"
    + unicode.format_table(rows, [:left, :right, :right])
}

fn comparison_row(design: Design, choice: Choice, marker: Str) -> List<Text> {
  plan = choice.plan
  inks = List.filled_by(plan.screen_count(), screen => ink_label(design.job, plan, screen))
  [
    marker,
    "{plan.screen_count()}",
    design.delta_e(choice.mismatch).to_fixed(2),
    if inks.is_empty() { "none" } else { inks.join(", ") },
  ]
}

fn one_more_screen(design: Design, findings: Findings, screens: Size, least_gain: Gain) -> Text {
  quoted =
    findings.with_one_more else return "One more screen would make too many mixtures to compare.\n"
  if quoted == findings.best {
    if least_gain == cost.any_gain { return "One more screen wouldn't improve the print.\n" }
    return "One more screen wouldn't be worth it, at a least gain of {least_gain} ΔE a screen.\n"
  }

  (now, then) = (design.delta_e(findings.best.mismatch), design.delta_e(quoted.mismatch))
  gain = if quoted.mismatch == findings.best.mismatch {
    "would keep ΔE at {now.to_fixed(2)}"
  } else {
    percent = (100.0 * (now - then) / now).to_fixed(1)
    "would lower ΔE from {now.to_fixed(2)} to {then.to_fixed(2)}, by {percent}%"
  }

  needed = quoted.plan.screen_count()
  if needed > screens { return "One more screen {gain}.\n" }

  // With a spare screen to work in, the search can reach a plan that then does without it. This run
  // can't take that plan, since it has to give the one that a run with one screen fewer quotes.
  "A better plan fits the screens that you have. To get it, run again with --screens {screens + 1}.\n"
    + "It uses only {needed}, and {gain}.\n"
}
