import random

// `all` has a flag for each pixel of the picture.
fn clearance(all: [Bool], canvas: Canvas, outside: Outside, i: Size, distance: Int) -> Int {
  (middle_x, middle_y) = (i % canvas.width, i / canvas.width)
  var least = distance.pow(2) + 1
  for y in middle_y - distance..=middle_y + distance {
    for x in middle_x - distance..=middle_x + distance {
      is_in_picture = 0 <= x < canvas.width and 0 <= y < canvas.height
      is_flagged = if is_in_picture { all[y * canvas.width + x] } else { outside == :flagged }
      if is_flagged {
        least = min(least, (x - middle_x).pow(2) + (y - middle_y).pow(2))
      }
    }
  }

  least
}

type Short = Int where 1 <= it <= 24

test "the clearances are the plain version's, whatever is outside the picture" (
  seed: Int,
  width: Short,
  height: Short,
  distance: Distance,
  outside: Outside,
) {
  var rng = random.new(seed)
  (canvas, all) = (Canvas { width, height }, List.filled_by(width * height, _ => rng.chance(0.02)))
  expect Flags.around(canvas, 0, distance, outside, _ => all).clearances().map(own => Int(own))
    == List.filled_by(all.size, i => clearance(all, canvas, outside, i, distance))
}

test "the bands within a distance stop at the top and the bottom of the picture" {
  canvas = Canvas { width: 1 << 15, height: 21 }
  expect canvas.band_height() == 4
  expect bands(canvas, 2, 0) == (2, 1) and bands(canvas, 2, 4) == (1, 3)
  expect bands(canvas, 2, 5) == (0, 5) and bands(canvas, 2, 16) == (0, 6)
  expect bands(canvas, 0, 1) == (0, 2) and bands(canvas, 5, 1) == (4, 2)
}
