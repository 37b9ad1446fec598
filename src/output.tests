import random
import system { FakeDisk }
import ./angles { Angles }
import ./design { Design }
import ./halftone { Halftone }
import ./part_files { bands_at_once }
import ./picture { Resolution, Band, Pixel }
import ./plain
import ./pngs
import ./recipes { Detail }
import ./sheet { Sheet }
import ./studio { cyan, job_on, pixel, red, white, yellow }
import ./png_read

with Fs, Disk, FileInfo, FileControl = FakeDisk.new()

const canvas = Canvas { width: 2, height: 1 }
const on_white = job_on([0xffffff])
const just_red = Plan { inks: [red], has_base: false }

fn red_and_white() -> Picture {
  Picture { canvas, bands: [studio.band_of([pixel(0xff0000), pixel(0xffffff)])] }
}

// Saves a mask with ink on the left, and then replaces its file before the preview is made.
fn preview_after_replacing_mask(file: [u8]) -> List<u32> {
  out = Output.open("out")
  artwork = red_and_white()
  design = Design.new(on_white, artwork.bands)
  _ = out.save_masks(Separator.new(design, just_red, Detail { tints: 1, overprints: 1 }), artwork)
  expect io.read("out/screen-1-red.png") == pngs.of_mask(canvas, [255, 0])
  io.save("out/screen-1-red.png", file)
  _ = out.save_previews(on_white, just_red, artwork)
  png_read.decode(io.read("out/preview-1-16777215.png")).pixels().map(pixel => pixel.color.pack())
}

test "a preview follows the mask on disk, and not the one that was in memory" {
  expect preview_after_replacing_mask(pngs.of_mask(canvas, [0, 255])) == [0xffffff, 0xff0000]
}

test "there's no preview if the mask on disk can't be read" {
  expect preview_after_replacing_mask("junk") fails Trouble.mask_changed("screen-1-red.png")
}

test "nor if it turns out to be damaged partway" {
  expect preview_after_replacing_mask(pngs.of_mask(canvas, [
    0, 0, 0, 0,
  ])) fails Trouble.mask_changed("screen-1-red.png")
  expect not io.exists("out/preview-1-16777215.png")
}

const on_three = job_on([0x000000, 0x203060, 0xffffff])

// Saves the masks of some artwork, and puts others in their place. They have stripes that differ
// from screen to screen and from row to row, and some are blank on all.
fn expect_previews_of_other_masks(size: Canvas, plan: Plan, stripe: Size) {
  out = Output.open("out")
  bands = List.filled_by(size.band_count(), band => {
    Band.of(List.filled(4 * size.width * size.rows_in(band), u8(255 - 19 * band)))
  })

  design = Design.new(on_three, bands)
  separator = Separator.new(design, plan, Detail { tints: 1, overprints: 1 })
  artwork = Picture { canvas: size, bands }
  _ = out.save_masks(separator, artwork)

  var rng = random.new(1)
  stripes = List.filled_by(size.width * size.height / stripe, i => {
    plan.inks.map(_ => if i % 5 == 0 or rng.chance(0.3) { u8(0) } else { u8(rng.below(256)) })
  })

  for screen in 0..plan.screen_count() {
    mask = stripes.flat_map(own => List.filled(stripe, own[screen]))
    io.save("out/{names.mask(on_three, plan, screen)}", pngs.of_mask(size, mask))
  }

  mismatches = out.save_previews(on_three, plan, artwork)
  expect io.list_names("out").size == plan.screen_count() + on_three.shirts.size
  for i, shirt in on_three.shirts {
    shown = png_read.decode(io.read("out/{names.preview(on_three, i)}"))
    expected = stripes.flat_map(own => {
      color = plain.printed(on_three, plan.inks, shirt.color, screen => own[screen])
      List.filled(stripe, Pixel { color, alpha: 255 })
    })

    is_right = shown.canvas == size and shown.pixels() == expected
    expect is_right
    expect mismatches[i] == plain.preview_mismatch(artwork.pixels(), shirt.color, expected)
  }
}

test "each shirt's preview follows each mask on disk, over more bands than are read at once" {
  set_time_limit(120s)
  size = Canvas { width: 44_000, height: 2 * bands_at_once + 3 }
  expect size.band_count() == bands_at_once + 2 and size.rows_in(bands_at_once + 1) == 1
  expect_previews_of_other_masks(size, Plan { inks: [white, yellow, cyan], has_base: true }, 900)
}

test "and so it does with no screens, or with more than one key holds" {
  inks = List.filled_by(each(0, 8, 9, 13), screen => Size([yellow, cyan, red][screen % 3]))
  expect_previews_of_other_masks(
    Canvas { width: 70, height: 6 },
    Plan { inks, has_base: false },
    each(1, 35),
  )
}

test "it's the damaged one of several masks that's named" {
  out = Output.open("out")
  plan = Plan { inks: [white, red, cyan], has_base: true }
  for screen in 0..3 {
    rows = if screen == 1 { 2 } else { 1 }
    io.save(
      "out/{names.mask(on_white, plan, screen)}",
      pngs.of_mask(canvas, List.filled(2 * rows, 9)),
    )
  }

  expect out.save_previews(on_white, plan, red_and_white()) fails Trouble.mask_changed(
    "screen-2-red.png"
  )
}

test "a mask has ink if any one of its bands does" {
  size = Canvas { width: 1 << 17, height: 3 }
  inked = each(0..=3)
  bands = List.filled_by(3, band => {
    var samples = List.filled(4 * size.width, u8(0))
    if band == inked { samples[400..404].copy_from([255, 0, 0, 1]) }
    Band.of(samples)
  })

  (design, plan) = (Design.new(on_white, bands), Plan { inks: [cyan, red], has_base: false })
  separator = Separator.new(design, plan, Detail { tints: 1, overprints: 1 })
  expect Output.open("out").save_masks(separator, Picture { canvas: size, bands })
    == [false, inked < 3]
}

// At 200 dpi, each pixel of a mask is 3 of a film's, so some rows are shared by two of its bands.
fn screening_for(width: Size, height: Size) -> Screening {
  resolution = Resolution { across: 7874, down: 7874, unit: 1 }
  sheet = Sheet.new(Canvas { width, height, resolution })
  Screening { sheet, lpi: 60, angles: Angles { tenths: [450, 0] } }
}

const three_screens = Plan { inks: [white, red, cyan], has_base: true }

test "each film follows its mask on disk at its own angle, over more bands than are made at once" {
  set_time_limit(120s)
  (out, screening) = (Output.open("out"), screening_for(500, 300))
  Sheet { artwork, canvas: size, .. } = screening.sheet
  expect artwork.band_count() > 1 and size.band_count() > bands_at_once

  var rng = random.new(1)
  masks = List.filled_by(3, _ => List.filled_by(500 * 300, _ => u8(rng.below(4) * 85)))
  for screen, mask in masks {
    io.save("out/{names.mask(on_white, three_screens, screen)}", pngs.of_mask(artwork, mask))
  }

  out.save_films(on_white, three_screens, screening)
  for screen, name in ["film-1-white-base.png", "film-2-red.png", "film-3-cyan.png"] {
    shown = png_read.decode(io.read("out/{name}"))
    (pixels, halftone) = (shown.pixels(), Halftone.new(600, 60, [450, 0, 450][screen]))
    expect shown.canvas == size
    for y in 0..900 {
      is_right = pixels[(300 + y) * size.width + 300..][..1500].map(own => own.color.red == 0)
        == halftone.inked(List.filled_by(1500, x => masks[screen][y / 3 * 500 + x / 3]), y)
      expect is_right
    }
  }
}

test "there's no film if a mask on disk is damaged" {
  (out, screening) = (Output.open("out"), screening_for(2, 1))
  io.save("out/screen-1-red.png", pngs.of_mask(screening.sheet.artwork, [0, 0, 0, 0]))
  expect out.save_films(on_white, just_red, screening) fails Trouble.mask_changed(
    "screen-1-red.png"
  )
  expect not io.exists("out/film-1-red.png")
}
