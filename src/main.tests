// These tests run the real main on a simulated machine.
import server/scenarios {
  CommandResult, check_concurrent, read_file, read_file_bytes, run_command, write_file,
}
import ./color { Rgb }
import ./halftone { Halftone }
import ./picture { Canvas, Resolution }
import ./plain
import ./pngs
import ./studio

const job_file = `
  {
    "shirts": [{"name": "Jet Black", "color": "#000000"}, {"name": "white", "color": "#ffffff"}],
    "inks": [
      {"name": "white", "color": "#ffffff", "opacity": 100},
      {"name": "yellow", "color": "#ffff00", "opacity": 0},
      {"name": "cyan", "color": "#00ffff", "opacity": 0}
    ],
    "base": "white",
    "exact": [{"color": "#ffff00", "ink": "yellow"}]
  }
  `

type Repeats = Int where 1 <= it <= 150

const colors: List<u32> = [0xffff00, 0x00ffff, 0x00ff00, 0xffffff]

const at_600_dpi = Resolution { across: 23_622, down: 23_622, unit: 1 }

fn write_artwork(resolution: Resolution?) {
  canvas = Canvas { width: 2, height: 2, resolution }
  write_file("art.png", pngs.of_colors(canvas, colors.map(Rgb.unpack)))
}

fn with_tool(scene: fn()) {
  scenarios.run(main, autostart: false, files: [("job.json", job_file)], () => {
    write_artwork(none)
    scene()
  })
}

fn colors_in(path: Str) -> List<u32> {
  png_read.decode(read_file_bytes(path) else panic("{path} is missing"))
    .pixels()
    .map(pixel => pixel.color.pack())
}

fn refusal(exit_code: Int, message: Str) -> CommandResult {
  CommandResult { exit_code, stderr: "shirt-ink: {message}\n" }
}

test "a run writes the masks, the previews and the report" with scenarios {
  with_tool(() => {
    result = run_command("job.json art.png --screens 3 --out out --tints 2")
    expect result.exit_code == 0 and result.stderr == ""
    expect result.stdout.starts_with("Screens in printing order, using 3 of 3:\n  1  white (base)")
    expect read_file("out/report.txt") == result.stdout
    expect colors_in("out/screen-1-white-base.png") == [0, 0, 0, 0]
    expect colors_in("out/screen-2-yellow.png") == [0, 0xffffff, 0, 0xffffff]
    expect colors_in("out/screen-3-cyan.png") == [0xffffff, 0, 0, 0xffffff]
    expect colors_in("out/preview-1-jet-black.png") == colors
    expect colors_in("out/preview-2-white.png") == colors
  })
}

test "each preview's figure is the distance of its file from the artwork on that shirt" (
  seed: Int,
  repeats: Repeats,
) with scenarios {
  drawn = studio.random_job(seed).1 + [studio.pixel(0xffff00, 200)]
  artwork = drawn.flat_map(pixel => List.filled(repeats, pixel))
  weight = F64(artwork.sum(pixel => Int(pixel.alpha)))
  with_tool(() => {
    write_file("art.png", pngs.of_pixels(Canvas { width: artwork.size, height: 1 }, artwork))
    report = run_command("job.json art.png -s {each(1, 3)} -o out --tints 2").stdout
    for (name, shirt) in [("preview-1-jet-black.png", u32(0)), ("preview-2-white.png", 0xffffff)] {
      shown =
        png_read.decode(read_file_bytes("out/{name}") else panic("{name} is missing")).pixels()
      figure =
        (F64(plain.preview_mismatch(artwork, Rgb.unpack(shirt), shown)) / weight).sqrt() / 10.0
      expect report.lines()
        .any(line => line.contains(name) and line.ends_with("  ΔE {figure.to_fixed(2)}"))
    }
  })
}

test "a job that can't be printed exits with 1" with scenarios {
  with_tool(() => {
    write_file("absent.json", job_file.replace(`{"color": "#ffff00"`, `{"color": "#ffff01"`))
    expect run_command("absent.json art.png -s 2 -o out")
      == refusal(1, `"#ffff01" is marked as exact, but the artwork doesn't have it`)

    write_file(
      "two.json",
      job_file.replace(`"yellow"}]`, `"yellow"}, {"color": "#00ffff", "ink": "cyan"}]`),
    )
    expect run_command("two.json art.png -s 1 -o out")
      == refusal(1, "the inks of the exact colors need 2 screens")
  })
}

test "the report names each film after its mask" with scenarios {
  with_tool(() => {
    write_artwork(at_600_dpi)
    expect run_command("job.json art.png -s 2 -o out --tints 1 --lpi 60").stdout.lines()[1..3] == [
      "  1  white (base)  screen-1-white-base.png  film-1-white-base.png",
      "  2  yellow        screen-2-yellow.png      film-2-yellow.png      exact: #ffff00",
    ]

    expect colors_in("out/film-2-yellow.png")[300 * 602 + 299..][..4]
      == [0xffffff, 0, 0xffffff, 0xffffff]
  })
}

test "the report warns of each film that has an earlier one's grid, and names the earliest"
    with scenarios {
  set_time_limit(120s)
  degrees = [each(0, 45), each(0, 45, 90), each(0, 45, 90)]
  grids = degrees.map(angle => Halftone.new(600, 60, 10 * angle))
  var warnings = List<Text>()
  for later in 0..3 {
    earliest = grids[..later].find(grids[later]) else continue
    warnings.push(
      "Screens {earliest + 1} and {later + 1} share an angle, so their tints may not print as previewed."
    )
  }

  with_tool(() => {
    write_artwork(at_600_dpi)
    listed = degrees.map(angle => "{angle}").join(",")
    report = run_command("job.json art.png -s 3 -o out --tints 1 --lpi 60 --angles {listed}").stdout
    expect report.cut_text("\n\n").0.lines()[4..].map(line => "{line}") == warnings
  })
}

test "artwork that can't have films exits with 1, and nothing is written" with scenarios {
  with_tool(() => {
    cases: List<(Resolution?, Str)> = [
      (none, "the artwork has no physical resolution, which a film needs"),
      (
        Resolution { ..at_600_dpi, down: 11_811 },
        "the artwork has different resolutions across and down, 600 and 300 dpi",
      ),
      (
        Resolution { across: 1_181_102, down: 1_181_102, unit: 1 },
        "a film would be 30002 by 30002 pixels, which is over 30,000 on a side",
      ),
    ]

    for (resolution, message) in cases {
      write_artwork(resolution)
      expect run_command("job.json art.png -s 2 -o out --lpi 50") == refusal(1, message)
    }

    // The folder would be refused if it had any file.
    expect run_command("job.json art.png -s 2 -o out --tints 1").exit_code == 0
  })
}

test "bad input exits with 2" with scenarios {
  with_tool(() => {
    expect run_command("job.json x -s 2 -o out") == refusal(2, `"x": no such file or folder`)
    expect run_command("job.json job.json -s 2 -o out")
      == refusal(2, "job.json: it isn't a PNG file")
    write_file("typo.json", job_file.replace(`"base": "white"`, `"base": "whit"`))
    expect run_command("typo.json art.png -s 2 -o out")
      == refusal(2, "typo.json: no stocked ink is named whit")
    for options in [
      "-o out",
      "-s 2",
      "-s 0 -o out",
      "-s 2 -o out --tints 0",
      "-s 2 -o out --overprints 0",
    ] {
      expect run_command("job.json art.png {options}").exit_code == 2
    }
  })
}

// These get as far as the artwork, and are only refused because that isn't a picture.
fn expect_accepted(options: Str) {
  write_file("art.png", "not a picture\n")
  expect run_command("job.json art.png -o out {options}")
    == refusal(2, "art.png: it isn't a PNG file")
}

// These are refused first, with a message that has the words that are `named`.
fn expect_refused(options: Str, named: Str) {
  write_file("art.png", "not a picture\n")
  result = run_command("job.json art.png -o out {options}")
  expect result.exit_code == 2 and result.stdout == "" and result.stderr.contains(named)
}

test "the options for choosing a plan are checked before the artwork is read" with scenarios {
  with_tool(() => {
    expect_accepted("-s 3 --least-gain 0")
    expect_accepted("-s 3 --least-gain 100.00")
    expect_accepted("-s 3 --tints 255 --choke 2 --trap 8")
    expect_refused("-s 3 --least-gain 100.01", "least-gain")
    expect_refused("-s 3 --least-gain 0.125", "least-gain")
    expect_refused("-s 3 --tints 256", "tints")
    expect_refused("-s 0", "screens")
  })
}

test "the options for finishing masks are checked before the artwork is read" with scenarios {
  with_tool(() => {
    for options in [
      "--dots 50-50 --choke 16 --lpi 85 --angles 0,22.5,90",
      "--trap 0",
      "--lpi 50 --angles 22.5,22.5,0,90",
      "--trap 8 --choke 2 --dots 10-85 --lpi 55",
    ] {
      expect_accepted("-s 3 {options}")
    }

    for (options, named) in [
      ("--dots 85-10", "dots"),
      ("--choke 17", "choke"),
      ("--choke -1", "choke"),
      ("--trap 9", "trap"),
      ("--trap 1.5", "trap"),
      ("--trap -1", "trap"),
      ("--angles 22.5", "lpi"),
      ("--lpi 19", "lpi"),
      ("--lpi 86", "lpi"),
      ("--lpi 50.5", "lpi"),
      ("--lpi 50 --angles 90.1", "angles"),
      ("--lpi 50 --angles 22.50", "angles"),
    ] {
      expect_refused("-s 3 {options}", named)
    }
  })
}

test "the job is checked before the artwork is read" with scenarios {
  with_tool(() => {
    marked_again = `"yellow"}, {"color": "#FFFF00", "ink": "yellow"}]`
    for (right, wrong, named) in [
      (`"name": "cyan"`, `"name": "white"`, "two inks"),
      (`"opacity": 100`, `"opacity": 101`, "opacity"),
      (`"yellow"}]`, marked_again, "twice"),
      (`"exact"`, `"exacts"`, "exacts"),
    ] {
      write_file("job.json", job_file.replace(right, wrong))
      expect_refused("-s 3", named)
    }

    write_file("job.json", job_file.replace(`"base": "white"`, `"base": "underlay"`))
    expect run_command("job.json art.png -s 3 -o out --choke 2")
      == refusal(2, "job.json: no stocked ink is named underlay")
  })
}

fn job_file_with_shirts(count: Size) -> Text {
  more = List.filled_by(count - 2, i => `{"color": "#141416", "name": "` + "s{i}\"}, ")
  job_file.replace(`"shirts": [`, `"shirts": [` + more.join(""))
}

test "a job can have 64 shirts, and no more" with scenarios {
  with_tool(() => {
    write_file("job.json", job_file_with_shirts(64))
    expect_accepted("-s 3")
    write_file("job.json", job_file_with_shirts(65))
    expect_refused("-s 3", "64")
  })
}

test "a folder that has files is left alone, with exit code 3" with scenarios {
  with_tool(() => {
    write_file("out/screen-9-old.png", "old")
    expect run_command("job.json art.png -s 2 -o out")
      == refusal(3, "the output folder already has files in it")
    expect read_file("out/screen-9-old.png") == "old" and read_file("out/report.txt") is none
  })
}

test "two runs into one folder never mix their files" with scenarios {
  with_tool(() => {
    check_concurrent(
      "job.json art.png -s 2 -o out --tints 1",
      "job.json art.png -s 3 -o out --tints 1",
    )
  })
}

test "a full disk exits with 3, and leaves no report" with scenarios {
  with_tool(() => {
    scenarios.set_disk_fault(:full)
    result = run_command("job.json art.png -s 2 -o out --tints 1")
    expect result.exit_code == 3 and result.stdout == "" and read_file("out/report.txt") is none
  })
}

fn expect_whole_files(command: Str, files: [Str]) {
  expect run_command("{command} -o whole").exit_code == 0
  exit_code = simulate(() => run_command("{command} -o out").exit_code)
  scenarios.power_loss()
  has_report = read_file("out/report.txt") is not none
  expect has_report or exit_code != 0
  for name in files {
    whole = read_file_bytes("whole/{name}") else panic("{name} is missing")
    found = read_file_bytes("out/{name}")
    expect found == whole or (found is none and not has_report)
  }
}

test "whatever fails, a file that has its name is whole, and a report comes with them all"
    with scenarios {
  with_tool(() => {
    expect_whole_files("job.json art.png -s 2 --tints 1", [
      "screen-1-white-base.png",
      "screen-2-yellow.png",
      "preview-1-jet-black.png",
      "preview-2-white.png",
      "report.txt",
    ])
  })
}

test "and so it is with films" with scenarios {
  set_time_limit(120s)
  with_tool(() => {
    write_artwork(at_600_dpi)
    expect_whole_files("job.json art.png -s 1 --tints 1 --lpi 60 --angles 0", [
      "screen-1-yellow.png",
      "film-1-yellow.png",
      "report.txt",
    ])
  })
}
