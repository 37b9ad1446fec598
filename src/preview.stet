// Draws a print from its screens. This module never sees the artwork.
import ./color { Rgb }
import ./job { Ink }
import ./press
import ./separation { Mask }

pub data Screen { ink: Ink, mask: Mask }

// Returns the color of each pixel after the screens are printed on a shirt, in order.
pub fn render(shirt: Rgb, screens: [Screen], pixel_count: Size) -> List<Rgb> {
  require every screen in screens { screen.mask.size == pixel_count }
  claim result.size == pixel_count

  // The shirt shows wherever no mask has ink.
  claim every i in 0..pixel_count {
    if screens.all(screen => screen.mask[i] == 0) { result[i] == shirt }
  }

  List.filled_by(pixel_count, i => color_at(i, shirt, screens))
}

fn color_at(i: Int, shirt: Rgb, screens: [Screen]) -> Rgb {
  var color = shirt
  for screen in screens {
    if screen.mask[i] > 0 { color = press.print(color, screen.ink, screen.mask[i]) }
  }

  color
}
