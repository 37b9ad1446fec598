const sample = `
  {
    "shirts": [{"name": "black", "color": "#101010"}, {"name": "sand", "color": "#d8c8a8"}],
    "inks": [
      {"name": "red", "color": "#c8102e", "opacity": 60},
      {"name": "white", "color": "#ffffff", "opacity": 90}
    ],
    "base": "white",
    "exact": [{"color": "#cc0000", "ink": "red"}]
  }
  `

fn job_with(shirt_count: Size, inks: Str) -> Text {
  shirts = List.filled_by(shirt_count, i => `{"color": "#000000", "name": "` + "{i}\"}")
  `{"shirts": [` + shirts.join(",") + `], "inks": [` + inks + "]}"
}

const one_ink = `{"name": "red", "color": "#ff0000", "opacity": 0}`

test "inks are found by their names" {
  job = parse(sample)
  expect job.shirts[1] == Shirt { name: "sand", color: Rgb.unpack(0xd8c8a8) }
  expect job.inks[0] == Ink { name: "red", color: Rgb.unpack(0xc8102e), opacity: 60 }
  expect job.base == 1
  expect job.exact == [Exact { color: Rgb.unpack(0xcc0000), ink: 0 }]
}

test "the base and the exact colors are optional" {
  job = parse(job_with(1, one_ink))
  expect job.base is none and job.exact.is_empty()
}

test "a job needs an ink, and from 1 to 64 shirts" {
  expect parse(job_with(1, "")) fails Mistake.no_inks
  expect parse(job_with(0, one_ink)) fails Mistake.no_shirts
  expect parse(job_with(64, one_ink)).shirts.size == 64
  expect parse(job_with(65, one_ink)) fails Mistake.too_many_shirts
}

test "names and exact colors can't be ambiguous" {
  expect parse(sample.replace(`"sand"`, `"black"`)) fails Mistake.repeated_shirt("black")
  expect parse(sample.replace(`"name": "red"`, `"name": "white"`)) fails Mistake.repeated_ink(
    "white"
  )
  expect parse(
    sample.replace(`"red"}]`, `"red"}, {"color": "#CC0000", "ink": "white"}]`)
  ) fails Mistake.repeated_exact(_)
}

test "the base and each exact color name a stocked ink" {
  expect parse(sample.replace(`"base": "white"`, `"base": "snow"`)) fails Mistake.unknown_ink(
    "snow"
  )
  expect parse(sample.replace(`"ink": "red"`, `"ink": "rose"`)) fails Mistake.unknown_ink("rose")
}

test "a bad value or a misspelled field is refused" {
  expect parse(sample.replace("60", each("101", "-1", "0.6"))) fails json.Error {
    path: "inks[0].opacity",
    ..,
  }

  expect parse(sample.replace("#101010", "black")) fails json.Error { path: "shirts[0].color", .. }
  expect parse(sample.replace("sand", " ")) fails json.Error { path: "shirts[1].name", .. }
  expect parse(sample.replace("exact", "exacts")) fails json.Error { .. }
}
