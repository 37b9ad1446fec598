import random
import system { FakeDisk }
import ./angles { Angles }
import ./halftone { Halftone }
import ./part_files { bands_at_once }
import ./picture { Canvas, Resolution }
import ./png_read
import ./pngs
import ./saved_masks { MaskChanged }
import ./sheet { Sheet }
import ./studio { cyan, job_on, red, white }

with Fs, Disk, FileInfo, FileControl = FakeDisk.new()

const on_white = job_on([0xffffff])
const just_red = Plan { inks: [red], has_base: false }

// At 200 dpi, each pixel of a mask is 3 of a film's, so some rows are shared by two of its bands.
fn screening_for(width: Size, height: Size) -> Screening {
  resolution = Resolution { across: 7874, down: 7874, unit: 1 }
  sheet = Sheet.new(Canvas { width, height, resolution })
  Screening { sheet, lpi: 60, angles: Angles { tenths: [450, 0] } }
}

const three_screens = Plan { inks: [white, red, cyan], has_base: true }

test "each film follows its mask on disk at its own angle, over more bands than are made at once" {
  set_time_limit(120s)
  (out, screening) = (Output.open("out"), screening_for(500, 300))
  Sheet { artwork, canvas: size, .. } = screening.sheet
  expect artwork.band_count() > 1 and size.band_count() > bands_at_once

  var rng = random.new(1)
  masks = List.filled_by(3, _ => List.filled_by(500 * 300, _ => u8(rng.below(4) * 85)))
  for screen, mask in masks {
    io.save("out/{names.mask(on_white, three_screens, screen)}", pngs.of_mask(artwork, mask))
  }

  save(out, on_white, three_screens, screening)
  for screen, name in ["film-1-white-base.png", "film-2-red.png", "film-3-cyan.png"] {
    shown = png_read.decode(io.read("out/{name}"))
    (pixels, halftone) = (shown.pixels(), Halftone.new(600, 60, [450, 0, 450][screen]))
    expect shown.canvas == size
    for y in 0..900 {
      is_right = pixels[(300 + y) * size.width + 300..][..1500].map(own => own.color.red == 0)
        == halftone.inked(List.filled_by(1500, x => masks[screen][y / 3 * 500 + x / 3]), y)
      expect is_right
    }
  }
}

test "there's no film if a mask on disk is damaged" {
  (out, screening) = (Output.open("out"), screening_for(2, 1))
  io.save("out/screen-1-red.png", pngs.of_mask(screening.sheet.artwork, [0, 0, 0, 0]))
  expect save(out, on_white, just_red, screening) fails MaskChanged { name: "screen-1-red.png" }
  expect not io.exists("out/film-1-red.png")
}
