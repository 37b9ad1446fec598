import ./cost { any_gain }
import ./recipes { Detail }
import ./studio { black, job_on, pixel, red, white }

// A mismatch that comes to this ΔE, for one opaque pixel on one shirt.
fn choice(inks: List<Size>, delta_e: Int) -> Choice {
  Choice {
    plan: Plan { inks, has_base: inks.first() == white },
    mismatch: 255 * 100 * delta_e * delta_e,
  }
}

test "it lists the screens, the previews and what another screen would buy" {
  design = studio.design(job_on([7], [(0xff0000, red)]), [pixel(0xff0000)])
  findings = Findings {
    fewer: [choice([red], 40)],
    best: choice([white, red], 8),
    with_one_more: choice([white, red, black], 6),
  }

  expect text(design, findings, [true; 2], [255 * 100 * 81], 2, any_gain) == """
    Screens in printing order, using 2 of 2:
      1  white (base)  screen-1-white-base.png
      2  red           screen-2-red.png         exact: #ff0000

    Previews:
      7  preview-1-7.png  ΔE 9.00

    Difference from the artwork, over all shirts:
       screens     ΔE  inks
             1  40.00  red
    >        2   8.00  white (base), red
             3   6.00  white (base), red, black

    One more screen would lower ΔE from 8.00 to 6.00, by 25.0%.

    """
}

test "the row of a mask with no ink ends with blank" {
  design = studio.design(job_on([7], [(0xff0000, red)]), [pixel(0xff0000)])
  findings = Findings { fewer: [], best: choice([white, red, black], 8), with_one_more: none }
  expect text(design, findings, [false, false, true], [0], 3, any_gain).lines()[1..4] == [
    "  1  white (base)  screen-1-white-base.png  blank",
    "  2  red           screen-2-red.png         exact: #ff0000  blank",
    "  3  black         screen-3-black.png",
  ]
}

test "it says when no screen is needed" {
  bare = choice([], 0)
  report = text(
    studio.design(job_on([0]), [pixel(0)]),
    Findings { fewer: [], best: bare, with_one_more: bare },
    [],
    [0],
    4,
    any_gain,
  )
  expect report.starts_with("Screens in printing order, using 0 of 4:\n\nPreviews:")
  expect report.ends_with("0.00  none\n\nOne more screen wouldn't improve the print.\n")
}

test "it gives the least gain that one more screen falls short of" {
  findings = Findings { fewer: [], best: choice([red], 3), with_one_more: choice([red], 3) }
  expect text(studio.design(job_on([0]), [pixel(0)]), findings, [true], [0], 1, Gain {
    delta_e: 1.5,
  }).ends_with("\n\nOne more screen wouldn't be worth it, at a least gain of 1.50 ΔE a screen.\n")
}

test "a plan that's only better for having fewer screens isn't said to lower ΔE" {
  findings = Findings { fewer: [], best: choice([red, black], 3), with_one_more: choice([red], 3) }
  expect text(studio.design(job_on([0]), [pixel(0)]), findings, [true; 2], [0], 2, any_gain)
    .ends_with("It uses only 1, and would keep ΔE at 3.00.\n")
}

test "it says when one more screen can't be quoted" {
  findings = Findings { fewer: [], best: choice([red], 3), with_one_more: none }
  expect text(studio.design(job_on([0]), [pixel(0)]), findings, [true], [0], 1, any_gain)
    .ends_with("3.00  red\n\nOne more screen would make too many mixtures to compare.\n")
}

test "it only credits one more screen with a gain that the screens there are can't give" {
  screens = each(1..=4)
  (used, needed) = (each(0..=screens), each(1..=screens + 1))
  findings = Findings {
    fewer: [],
    best: choice(List.filled_by(used, ink => ink), 8),
    with_one_more: choice(List.filled_by(needed, ink => 4 - ink), 6),
  }

  report = text(
    studio.design(job_on([0]), [pixel(0)]),
    findings,
    List.filled(used, true),
    [0],
    screens,
    any_gain,
  )
  expect report.contains("would lower ΔE from 8.00 to 6.00, by 25.0%")
  expect report.contains("One more screen") == (needed > screens)
  expect report.contains("--screens {screens + 1}") == (needed <= screens)
}

const example: [u8] = embed "../example/job.json"

test "a better plan that fits the screens isn't offered as the gain from one more" {
  set_time_limit(120s)
  stock = job.parse(example)
  on_black = Job { ..stock, shirts: stock.shirts.filter(own => own.name == "black"), exact: [] }
  design = studio.design(on_black, [pixel(0x94c96b)])
  findings = search.search(design, 4, Detail { tints: 4, overprints: 3 }, any_gain)
  expect findings.with_one_more?.plan.inks.size == 4
  expect text(design, findings, [true; 4], [0], 4, any_gain).lines().last_items(2) == [
    "A better plan fits the screens that you have. To get it, run again with --screens 5.",
    "It uses only 4, and would lower ΔE from 4.22 to 2.11, by 49.9%.",
  ]
}
