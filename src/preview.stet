// Draws a print from its screens. This module never sees the artwork.
import ./color { Rgb }
import ./deflate_colors
import ./job { Ink, Shirt }
import ./png_write { Chunk }
import ./press { Coverage }
import ./separation { Mask }
import ./spots { Spots }

pub data Screen { ink: Ink, mask: Mask }

// Returns the color of each pixel after the screens are printed on a shirt, in order.
pub fn render(shirt: Rgb, screens: [Screen], pixel_count: Size) -> List<Rgb> {
  require every screen in screens { screen.mask.size == pixel_count }
  claim result.size == pixel_count

  // The shirt shows wherever no mask has ink.
  claim every i in 0..pixel_count {
    if screens.all(screen => screen.mask[i] == 0) { result[i] == shirt }
  }

  List.filled_by(pixel_count, i => color_at(i, shirt, screens))
}

fn color_at(i: Int, shirt: Rgb, screens: [Screen]) -> Rgb {
  var color = shirt
  for screen in screens {
    if screen.mask[i] > 0 { color = press.print(color, screen.ink, screen.mask[i]) }
  }

  color
}

// Returns one band of each shirt's preview, from that band of each mask. Few of its pixels have
// coverages of their own, so only those are drawn, and the shirts share the rest of the work.
pub fn encode(
  shirts: [Shirt],
  inks: [Ink],
  masks: [[Coverage]],
  width: Size,
  size: Size,
) -> List<Chunk> {
  Spots { kinds, examples } = spots.sort(masks, size)
  screens = List.filled_by(masks.size, i => {
    Screen { ink: inks[i], mask: examples.map(pixel => masks[i][pixel]) }
  })

  palettes = shirts.map(shirt => render(shirt.color, screens, examples.size))
  deflate_colors.compress(kinds, width, palettes).map(png_write.chunk)
}
