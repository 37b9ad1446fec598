// Draws a print from its screens. This module never sees the artwork.
import ./color { Rgb }
import ./deflate_colors
import ./job { Ink, Shirt }
import ./png_write { Chunk }
import ./press { Coverage }
import ./spots { Spots }

// The color that the masks leave at one pixel of a shirt, once the first `screens` are printed.
pub spec fn printed(shirt: Rgb, inks: [Ink], masks: [[Coverage]], pixel: Int, screens: Int) -> Rgb {
  if not 0 < screens <= min(inks.size, masks.size) { return shirt }

  beneath = printed(shirt, inks, masks, pixel, screens - 1)
  press.print(beneath, inks[screens - 1], masks[screens - 1].get(pixel) else 0)
}

// A picture for each shirt. Each has its own palette, and they share each pixel's position in it.
pub data Drawing { kinds: List<u32>, palettes: List<List<Rgb>> }

pub spec fn Drawing.color(self, shirt: Int, pixel: Int) -> Rgb? {
  (try @palettes.get(shirt)).get(try @kinds.get(pixel))
}

// Draws some pixels on each shirt. Few of them have coverages of their own, so only those are
// worked out.
pub fn draw(shirts: [Shirt], inks: [Ink], masks: [[Coverage]], size: Size) -> Drawing {
  require inks.size == masks.size, every mask in masks { mask.size == size }
  claim result.palettes.size == shirts.size and result.kinds.size == size

  // Each pixel is what the masks print there, in order.
  claim every number, shirt in shirts {
    every pixel in 0..size {
      result.color(number, pixel) == printed(shirt.color, inks, masks, pixel, masks.size)
    }
  }

  // The shirt shows wherever no mask has ink.
  claim every number, shirt in shirts {
    every pixel in 0..size {
      if masks.all(mask => mask[pixel] == 0) { result.color(number, pixel) == shirt.color }
    }
  }

  Spots { kinds, examples } = spots.sort(masks, size)
  palettes = shirts.map(shirt => examples.map(pixel => color_at(pixel, shirt.color, inks, masks)))
  prove every shirt in shirts {
    every pixel, kind in kinds {
      printed(shirt.color, inks, masks, pixel, masks.size)
        == printed(shirt.color, inks, masks, examples[kind], masks.size)
    }
  } by {
    alike_pixels_print_alike(shirt.color, inks, masks, pixel, examples[kind], masks.size)
  }

  Drawing { kinds, palettes }
}

fn color_at(pixel: Int, shirt: Rgb, inks: [Ink], masks: [[Coverage]]) -> Rgb {
  require inks.size == masks.size
  claim result == printed(shirt, inks, masks, pixel, masks.size)
  claim if masks.all(mask => mask.get(pixel) == 0) { result == shirt }

  var color = shirt
  for screen, mask in masks {
    invariant color == printed(shirt, inks, masks, pixel, screen)

    if mask[pixel] > 0 { color = press.print(color, inks[screen], mask[pixel]) }
  }

  color
}

proof fn alike_pixels_print_alike(
  shirt: Rgb,
  inks: [Ink],
  masks: [[Coverage]],
  first: Int,
  second: Int,
  screens: Int,
) {
  require spots.is_alike(masks, first, second)
  claim printed(shirt, inks, masks, first, screens) == printed(shirt, inks, masks, second, screens)
}

// Returns one band of each shirt's preview.
pub fn Drawing.encode(self, width: Size) -> List<Chunk> {
  deflate_colors.compress(@kinds, width, @palettes).map(png_write.chunk)
}
