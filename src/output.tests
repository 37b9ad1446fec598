import system { FakeDisk }
import ./design { Design }
import ./pngs
import ./recipes { Detail }
import ./studio { job_on, pixel, red }
import ./png_read

with Fs, Disk, FileInfo, FileControl = FakeDisk.new()

const canvas = Canvas { width: 2, height: 1 }
const on_white = job_on([0xffffff])
const just_red = Plan { inks: [red], has_base: false }

// Saves a mask with ink on the left, and then replaces its file before the preview is made.
fn preview_after_replacing_mask(file: [u8]) -> List<u32> {
  out = Output.open("out")
  artwork = Picture { canvas, bands: [studio.band_of([pixel(0xff0000), pixel(0xffffff)])] }
  design = Design.new(on_white, artwork.bands)
  out.save_masks(Separator.new(design, just_red, Detail { tints: 1, overprints: 1 }), artwork)
  expect io.read("out/screen-1-red.png") == pngs.of_mask(canvas, [255, 0])
  io.save("out/screen-1-red.png", file)
  out.save_previews(on_white, just_red, canvas)
  png_read.decode(io.read("out/preview-1-16777215.png")).pixels().map(pixel => pixel.color.pack())
}

test "a preview follows the mask on disk, and not the one that was in memory" {
  expect preview_after_replacing_mask(pngs.of_mask(canvas, [0, 255])) == [0xffffff, 0xff0000]
}

test "there's no preview if the mask on disk can't be read" {
  expect preview_after_replacing_mask("junk") fails Trouble.mask_changed("screen-1-red.png")
}

test "nor if it turns out to be damaged partway" {
  expect preview_after_replacing_mask(pngs.of_mask(canvas, [
    0, 0, 0, 0,
  ])) fails Trouble.mask_changed("screen-1-red.png")
  expect not io.exists("out/preview-1-16777215.png")
}
