// Spreads solid inks under later ones, so that a small slip of the press leaves no gap.
part proofs/trap

import ./bare
import ./choke { Choke }
import ./nearby { Clearance, Flags }
import ./picture { Band, Pixel }
import ./press { Coverage, solid }
import ./separation { Mask, is_faithful }

// In pixels, in a straight line between their centers.
pub type Spread = Int where 0 <= it <= 8

// The trap judges by the choke's masks, so white that's choked away neither spreads nor covers.
pub data Trap { choke: read Choke, distance: Spread }

// Whether a screen would be solid without the trap.
spec fn Trap.is_solid(self, screen: Int, x: Int, y: Int) -> Bool {
  pixel = @choke.artwork.pixel(x, y) else return false
  @choke.coverage(screen, x, y, pixel) == solid
}

// Bare shirt is as for the choke, but the outside of the picture doesn't count.
spec fn Trap.is_bare(self, x: Int, y: Int) -> Bool {
  pixel = @choke.artwork.pixel(x, y) else return false
  bare.is_bare(@choke.separator, pixel)
}

spec fn Trap.has_bare_nearer(self, x: Int, y: Int, squared_distance: Int) -> Bool {
  any down in -@distance..=@distance {
    any across in -@distance..=@distance {
      across * across + down * down < squared_distance and @is_bare(x + across, y + down)
    }
  }
}

// The screen is solid within the distance, at a pixel that's no further than any bare shirt.
spec fn Trap.reaches(self, screen: Int, x: Int, y: Int) -> Bool {
  any down in -@distance..=@distance {
    any across in -@distance..=@distance {
      across * across + down * down <= @distance * @distance
        and @is_solid(screen, x + across, y + down)
        and not @has_bare_nearer(x, y, across * across + down * down)
    }
  }
}

spec fn Trap.is_under_solid(self, screen: Int, band: Int, i: Int, pixel: Pixel) -> Bool {
  (x, y) = @choke.artwork.canvas.place(band, i)
  any later in screen + 1..@choke.separator.plan.screen_count() {
    @choke.coverage(later, x, y, pixel) == solid
  }
}

// Whether the trap makes a screen solid at one of a band's pixels.
spec fn Trap.spreads_to(self, screen: Int, band: Int, i: Int, pixel: Pixel) -> Bool {
  (x, y) = @choke.artwork.canvas.place(band, i)
  @distance > 0
    and not @choke.separator.plan.is_base(screen)
    and not @is_exact(pixel)
    and not @choke.is_choked(screen, x, y)
    and @is_under_solid(screen, band, i, pixel)
    and @reaches(screen, x, y)
}

// What `Choke.masks` gives a screen at one of a band's pixels.
spec fn Trap.untrapped(self, screen: Int, band: Int, i: Int) -> Coverage {
  (x, y) = @choke.artwork.canvas.place(band, i)
  own = @choke.artwork.bands.get(band) else return 0
  if 0 <= i < own.size() { @choke.coverage(screen, x, y, own.pixel(i)) } else { 0 }
}

// Whether this is one band of a screen's mask, with the trap.
spec fn Trap.is_mask(self, screen: Int, band: Int, mask: [Coverage]) -> Bool {
  own = @choke.artwork.bands.get(band) else return false
  mask.size == own.size() and every i in 0..own.size() {
    mask[i]
      == if @spreads_to(screen, band, i, own.pixel(i)) {
        solid
      } else {
        @untrapped(screen, band, i)
      }
  }
}

// Returns each screen's mask for one band of the artwork. proofs/trap has what follows from these
// claims.
pub fn Trap.masks(self, band: Size) -> List<Mask> {
  claim result.size == @choke.separator.plan.screen_count()
  claim every screen, mask in result { @is_mask(screen, band, mask) }

  var masks = @choke.masks(band)
  lowest = Int(@choke.separator.plan.has_base)
  if @distance == 0 or masks.size < lowest + 2 { return masks }

  vicinity = Vicinity.new(self, band)
  var is_covered = solid_pixels(masks[masks.size - 1])
  spec own = @choke.artwork.bands[band]
  for screen in reverse lowest..masks.size - 1 {
    invariant masks.size == @choke.separator.plan.screen_count() and is_covered.size == own.size()
    invariant every i in 0..own.size() {
      is_covered[i] == @is_under_solid(screen - 1, band, i, own.pixel(i))
    }

    // The screens that are done have their trap, and the rest are as the choke left them.
    invariant every other, mask in masks {
      if other >= screen { @is_mask(other, band, mask) } else { @choke.is_mask(other, band, mask) }
    }

    spread(edit masks[screen], edit is_covered, vicinity.reached(screen), vicinity.spared(screen))
  }

  masks
}

inline fn Trap.is_exact(self, pixel: Pixel) -> Bool {
  @choke.separator.design.job.exact.any(entry => entry.color == pixel.color)
}

// Says which of a band's pixels have an exact color.
fn Trap.exact_pixels(self, band: Band) -> List<Bool> {
  claim result.size == band.size() and every i, own in result { own == @is_exact(band.pixel(i)) }

  var all = List.filled(band.size(), false)
  band.lay_out(
    band.flats.map(pixel => @is_exact(pixel)),
    band.details.map(pixel => @is_exact(pixel)),
    edit all,
  )

  all
}

// What all the screens need to know about one band. `around` has the separator's masks of the bands
// that are near it, from `first` on, and `to_bare` has how far each pixel is from bare shirt.
type Vicinity {
  trap: read Trap,
  band: Size,
  first: Size,
  around: List<List<Mask>>,
  to_bare: List<Clearance>,
  is_exact: List<Bool>,
}
  claim nearby.has_near_rows(
    @trap.choke.artwork.canvas, @band, @trap.distance, @first, @around.size,
  )
  claim every k, masks in @around {
    @trap.choke.artwork.bands.get(@first + k) is some(own)
      and masks.size == @trap.choke.separator.plan.screen_count()
      and every screen, mask in masks { @trap.choke.separator.is_mask(screen, own, mask) }
  }
  claim every i, own in @to_bare {
    (x, y) = @trap.choke.artwork.canvas.place(@band, i)
    every squared in 0..=@trap.distance * @trap.distance {
      (own < squared) == @trap.has_bare_nearer(x, y, squared)
    }
  }
  claim @trap.choke.artwork.bands.get(@band) is some(own)
    and @is_exact.size == own.size()
    and every i, is_exact in @is_exact { is_exact == @trap.is_exact(own.pixel(i)) }

fn Vicinity.new(trap: Trap, band: Size) -> Vicinity {
  from trap
  claim identical(result.trap, trap) and result.band == band

  (separator, artwork) = (trap.choke.separator, trap.choke.artwork)
  (first, count) = nearby.bands(artwork.canvas, band, trap.distance)
  around = List.filled_by(count, i => separator.masks(artwork.bands[first + i]))
  flags = trap.flags_around(band, near => bare.pixels(around[near - first]))
  prove flags.are_set_where((x, y) => trap.is_bare(x, y))
  is_exact = trap.exact_pixels(artwork.bands[band])
  Vicinity { trap, band, first, around, to_bare: flags.clearances(), is_exact }
}

inline fn Trap.flags_around(self, band: Size, flags_in: fn(Size) -> List<Bool>) -> Flags {
  Flags.around(@choke.artwork.canvas, band, @distance, :ignored, flags_in)
}

// Says which of the band's pixels a screen reaches.
fn Vicinity.reached(self, screen: Size) -> List<Bool> {
  proved require screen < @trap.choke.separator.plan.screen_count()
  claim every i, is_reached in result {
    (x, y) = @trap.choke.artwork.canvas.place(@band, i)
    is_reached == @trap.reaches(screen, x, y)
  }

  flags = @trap.flags_around(@band, near => {
    solid_pixels(@trap.choke.mask(screen, near, @around[near - @first][screen]))
  })

  prove flags.are_set_where((x, y) => @trap.is_solid(screen, x, y))
  within_reach(flags.clearances(), @to_bare, @trap.distance)
}

// Says which of the band's pixels a screen mustn't spread to. No other ink but the base may touch
// an exact color, and white isn't put back where the choke would take it away.
fn Vicinity.spared(self, screen: Size) -> List<Bool> {
  claim result.size == @is_exact.size and every i, is_spared in result {
    (x, y) = @trap.choke.artwork.canvas.place(@band, i)
    is_spared == (@is_exact[i] or @trap.choke.is_choked(screen, x, y))
  }

  if not @trap.choke.applies_to(screen) { return copy @is_exact }

  is_near_bare = @trap.choke.near_bare(@band)
  List.filled_by(@is_exact.size, i => @is_exact[i] or is_near_bare[i])
}

simd fn within_reach(to_solid: [Clearance], to_bare: [Clearance], distance: Spread) -> List<Bool> {
  require to_solid.size == to_bare.size
  claim result.size == to_solid.size
  claim every i, own in to_solid {
    result[i] == (own <= distance * distance and own <= to_bare[i])
  }

  furthest = Clearance(distance * distance)
  List.filled_by(to_solid.size, i => to_solid[i] <= min(furthest, to_bare[i]))
}

simd fn solid_pixels(mask: Mask) -> List<Bool> { mask.map(coverage => coverage == solid) }

// `is_covered` says where a later screen is solid, and is updated for the screen before this.
simd fn spread(edit mask: [u8], edit is_covered: [Bool], is_reached: [Bool], is_spared: [Bool]) {
  require is_covered.size == mask.size, is_reached.size == mask.size, is_spared.size == mask.size
  claim mask.size == is_reached.size and is_covered.size == is_reached.size
  claim every i, coverage in old mask {
    mask[i]
      == if (old is_covered)[i] and is_reached[i] and not is_spared[i] { solid } else { coverage }
  }

  claim every i, coverage in old mask {
    is_covered[i] == ((old is_covered)[i] or coverage == solid)
  }

  for i in 0..mask.size {
    coverage = mask[i]
    mask[i] = if is_covered[i] and is_reached[i] and not is_spared[i] { solid } else { coverage }
    is_covered[i] = is_covered[i] or coverage == solid
  }
}
