import random
import system { FakeDisk }
import ./design { Design }
import ./mask_output
import ./part_files { bands_at_once }
import ./picture { Band, Canvas, Pixel }
import ./plain
import ./png_read
import ./pngs
import ./recipes { Detail }
import ./saved_masks { MaskChanged }
import ./separation { Separator }
import ./studio { cyan, job_on, pixel, red, white, yellow }

with Fs, Disk, FileInfo, FileControl = FakeDisk.new()

const canvas = Canvas { width: 2, height: 1 }
const on_white = job_on([0xffffff])
const just_red = Plan { inks: [red], has_base: false }

fn red_and_white() -> Picture {
  Picture { canvas, bands: [studio.band_of([pixel(0xff0000), pixel(0xffffff)])] }
}

// Saves a mask with ink on the left, and then replaces its file before the preview is made.
fn preview_after_replacing_mask(file: [u8]) -> List<u32> {
  out = Output.open("out")
  artwork = red_and_white()
  design = Design.new(on_white, artwork.bands)
  _ = mask_output.save(
    out,
    Separator.new(design, just_red, Detail { tints: 1, overprints: 1 }),
    artwork,
  )
  expect io.read("out/screen-1-red.png") == pngs.of_mask(canvas, [255, 0])
  io.save("out/screen-1-red.png", file)
  _ = save(out, on_white, just_red, artwork)
  png_read.decode(io.read("out/preview-1-16777215.png")).pixels().map(pixel => pixel.color.pack())
}

test "a preview follows the mask on disk, and not the one that was in memory" {
  expect preview_after_replacing_mask(pngs.of_mask(canvas, [0, 255])) == [0xffffff, 0xff0000]
}

test "there's no preview if the mask on disk can't be read" {
  expect preview_after_replacing_mask("junk") fails MaskChanged { name: "screen-1-red.png" }
}

test "nor if it turns out to be damaged partway" {
  expect preview_after_replacing_mask(pngs.of_mask(canvas, [0, 0, 0, 0])) fails MaskChanged {
    name: "screen-1-red.png",
  }

  expect not io.exists("out/preview-1-16777215.png")
}

const on_three = job_on([0x000000, 0x203060, 0xffffff])

// Saves the masks of some artwork, and puts others in their place. They have stripes that differ
// from screen to screen and from row to row, and some are blank on all.
fn expect_previews_of_other_masks(size: Canvas, plan: Plan, stripe: Size) {
  out = Output.open("out")
  bands = List.filled_by(size.band_count(), band => {
    Band.of(List.filled(4 * size.width * size.rows_in(band), u8(255 - 19 * band)))
  })

  design = Design.new(on_three, bands)
  separator = Separator.new(design, plan, Detail { tints: 1, overprints: 1 })
  artwork = Picture { canvas: size, bands }
  _ = mask_output.save(out, separator, artwork)

  var rng = random.new(1)
  stripes = List.filled_by(size.width * size.height / stripe, i => {
    plan.inks.map(_ => if i % 5 == 0 or rng.chance(0.3) { u8(0) } else { u8(rng.below(256)) })
  })

  for screen in 0..plan.screen_count() {
    mask = stripes.flat_map(own => List.filled(stripe, own[screen]))
    io.save("out/{names.mask(on_three, plan, screen)}", pngs.of_mask(size, mask))
  }

  mismatches = save(out, on_three, plan, artwork)
  expect io.list_names("out").size == plan.screen_count() + on_three.shirts.size
  for i, shirt in on_three.shirts {
    shown = png_read.decode(io.read("out/{names.preview(on_three, i)}"))
    expected = stripes.flat_map(own => {
      color = plain.printed(on_three, plan.inks, shirt.color, screen => own[screen])
      List.filled(stripe, Pixel { color, alpha: 255 })
    })

    is_right = shown.canvas == size and shown.pixels() == expected
    expect is_right
    expect mismatches[i] == plain.preview_mismatch(artwork.pixels(), shirt.color, expected)
  }
}

test "each shirt's preview follows each mask on disk, over more bands than are read at once" {
  set_time_limit(120s)
  size = Canvas { width: 44_000, height: 2 * bands_at_once + 3 }
  expect size.band_count() == bands_at_once + 2 and size.rows_in(bands_at_once + 1) == 1
  expect_previews_of_other_masks(size, Plan { inks: [white, yellow, cyan], has_base: true }, 900)
}

test "and so it does with no screens, or with more than one key holds" {
  inks = List.filled_by(each(0, 8, 9, 13), screen => Size([yellow, cyan, red][screen % 3]))
  expect_previews_of_other_masks(
    Canvas { width: 70, height: 6 },
    Plan { inks, has_base: false },
    each(1, 35),
  )
}

test "it's the damaged one of several masks that's named" {
  out = Output.open("out")
  plan = Plan { inks: [white, red, cyan], has_base: true }
  for screen in 0..3 {
    rows = if screen == 1 { 2 } else { 1 }
    io.save(
      "out/{names.mask(on_white, plan, screen)}",
      pngs.of_mask(canvas, List.filled(2 * rows, 9)),
    )
  }

  expect save(out, on_white, plan, red_and_white()) fails MaskChanged { name: "screen-2-red.png" }
}
