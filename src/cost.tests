import ./studio { job_on, pixel }

type Screens = Int where 0 <= it <= 20

fn choice(screens: Size, mismatch: Mismatch) -> Choice {
  Choice { plan: Plan { inks: List.filled_by(screens, ink => ink), has_base: false }, mismatch }
}

test "a gain is from 0 to 100, with at most two decimals" {
  expect ["0", "0.25", ".5", "07", "100.00"].filter_map(Gain.read).map(gain => "{gain}")
    == ["0.00", "0.25", "0.50", "7.00", "100.00"]
  expect Gain.read(
    each("", ".", "100.01", "0.125", "0.250", "-1", "-0", "+1", "1e1", "1,5", "1..", " 1", "nan")
  ) is none
}

test "the limit is where the costs cross" (
  least_gain: Gain,
  screens: Screens,
  rival_screens: Screens,
  mismatch: u32,
) {
  design = studio.design(job_on([0, 1, 2]), [pixel(0), pixel(1, 7)])
  found = limit(design, least_gain, screens, choice(rival_screens, mismatch))
  allowed = design.delta_e(mismatch) + F64(least_gain.delta_e) * F64(rival_screens - screens)
  expect design.delta_e(found) > allowed - 1e-11
  expect found == 0 or design.delta_e(found - 1) < allowed + 1e-11
}

test "fewer screens win an exact tie, and the least bit more gain breaks it" (
  tenths: u8,
  gain_in_tenths: u8,
  screens: Screens,
) {
  // One opaque pixel that's this many tenths of ΔE off has 255 times the square as its mismatch.
  design = studio.design(job_on([0]), [pixel(0)])
  least_gain = Gain { delta_e: Amount(Hundredths.units(10 * Int(gain_in_tenths))) }
  added = each(1, 2, 3)
  large = choice(screens + added, 255 * Int(tenths).pow(2))
  small = choice(screens, 255 * (tenths + added * gain_in_tenths).pow(2))
  expect is_better(design, least_gain, small, large)
  expect not is_better(design, least_gain, large, small)
  expect not is_better(design, least_gain, small, small)

  worse = Choice { ..small, mismatch: small.mismatch + 1 }
  expect is_better(design, least_gain, large, worse)
  expect not is_better(design, least_gain, worse, large)
}

test "a mismatch whose square is beyond 128 bits is still compared exactly" {
  design = studio.design(job_on([0]), [pixel(0)])
  tenths: i128 = 1 << 48
  expect limit(design, Gain { delta_e: 100 }, 2, choice(1, 255 * tenths * tenths))
    == 255 * (tenths - 1000) * (tenths - 1000)
}
