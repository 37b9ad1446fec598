import ./cost { any_gain }
import ./studio { job_on, pixel, red, white, yellow }

test "a first screen that's in use still goes, if the white after it does better as the base" {
  // With one overprint, white can only lie under the yellow as the base.
  (given, one) = (job_on([0x000000]), Detail { tints: 1, overprints: 1 })
  design = studio.design(given, List.filled(9, pixel(0xffff00)) + [pixel(0x800000)])
  judge = Judge { design, detail: one, least_gain: any_gain }
  expect judge.trim(Plan { inks: [red, white, yellow], has_base: false }).plan
    == Plan { inks: [white, yellow], has_base: true }
}
