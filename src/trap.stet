// Spreads solid inks under later ones, so that a small slip of the press leaves no gap.
import ./choke { Choke }
import ./nearby { Flags }
import ./press { solid }
import ./separation { Mask }

// In pixels, in a straight line between their centers.
pub type Spread = Int where 0 <= it <= 8

// The choke only changes the base, which neither spreads nor is spread under. So the trap can judge
// by the separator's masks.
pub data Trap { choke: read Choke, distance: Spread }

// Returns each screen's mask for one band of the artwork.
pub fn Trap.masks(self, band: Size) -> List<Mask> {
  (separator, artwork) = (@choke.separator, @choke.artwork)
  lowest = Int(separator.plan.has_base)
  var masks = @choke.masks(band)
  if @distance == 0 or masks.size < lowest + 2 { return masks }

  (first, count) = nearby.bands(artwork.canvas, band, @distance)
  around = List.filled_by(count, i => separator.masks(artwork.bands[first + i]))
  is_exact = separator.exact_pixels(artwork.bands[band])
  var is_covered = List.filled(is_exact.size, false)
  for screen in reverse lowest..masks.size - 1 {
    // That screen has already spread, but only where a later one is solid anyway.
    cover(edit is_covered, masks[screen + 1])
    bands = around.map(own => not_solid(own[screen]))
    is_far =
      Flags { canvas: artwork.canvas, first, bands, outside: true }.surrounded(band, @distance)
    spread(edit masks[screen], is_covered, is_far, is_exact)
  }

  masks
}

simd fn not_solid(mask: Mask) -> List<Bool> { mask.map(coverage => coverage != solid) }

simd fn cover(edit is_covered: [Bool], later: Mask) {
  require later.size == is_covered.size

  for i in 0..later.size { is_covered[i] = is_covered[i] or later[i] == solid }
}

// No other ink but the base may touch an exact color, so nothing spreads under one.
simd fn spread(edit mask: [u8], is_covered: [Bool], is_far: [Bool], is_exact: [Bool]) {
  require is_covered.size == mask.size, is_far.size == mask.size, is_exact.size == mask.size

  for i in 0..mask.size {
    mask[i] = if is_covered[i] and not is_far[i] and not is_exact[i] { solid } else { mask[i] }
  }
}
