// Spreads solid inks under later ones, so that a small slip of the press leaves no gap.
import ./bare
import ./choke { Choke }
import ./nearby { Clearance, Flags }
import ./picture { Band, Pixel }
import ./press { solid }
import ./separation { Mask, is_faithful }

// In pixels, in a straight line between their centers.
pub type Spread = Int where 0 <= it <= 8

// The trap judges by the choke's masks, so white that's choked away neither spreads nor covers.
pub data Trap { choke: read Choke, distance: Spread }

// Whether a screen would be solid without the trap.
spec fn Trap.is_solid(self, screen: Int, x: Int, y: Int) -> Bool {
  pixel = @choke.artwork.pixel(x, y) else return false
  @choke.coverage(screen, x, y, pixel) == solid
}

// Bare shirt is as for the choke, but the outside of the picture doesn't count.
spec fn Trap.is_bare(self, x: Int, y: Int) -> Bool {
  pixel = @choke.artwork.pixel(x, y) else return false
  bare.is_bare(@choke.separator, pixel)
}

// The screen is solid somewhere near, and there's no bare shirt in the box that has both pixels at
// its corners. So there's none on the way from one to the other.
spec fn Trap.is_joined_to_solid(self, screen: Int, x: Int, y: Int) -> Bool {
  any down in -@distance..=@distance {
    any across in -@distance..=@distance {
      @is_solid(screen, x + across, y + down) and every v in min(down, 0)..=max(down, 0) {
        every u in min(across, 0)..=max(across, 0) { not @is_bare(x + u, y + v) }
      }
    }
  }
}

spec fn Trap.has_bare_nearer(self, x: Int, y: Int, squared_distance: Int) -> Bool {
  any down in -@distance..=@distance {
    any across in -@distance..=@distance {
      across * across + down * down < squared_distance and @is_bare(x + across, y + down)
    }
  }
}

// The screen is solid within the distance, at a pixel that's no further than any bare shirt.
spec fn Trap.reaches(self, screen: Int, x: Int, y: Int) -> Bool {
  any down in -@distance..=@distance {
    any across in -@distance..=@distance {
      across * across + down * down <= @distance * @distance
        and @is_solid(screen, x + across, y + down)
        and not @has_bare_nearer(x, y, across * across + down * down)
    }
  }
}

// Every other pixel of the box is nearer than its far corner.
proof fn Trap.reaches_only_joined(self, screen: Int, x: Int, y: Int) {
  require 0 <= screen < @choke.separator.plan.screen_count()
  claim if @reaches(screen, x, y) { @is_joined_to_solid(screen, x, y) }
}

spec fn Trap.is_under_solid(self, screen: Int, band: Int, i: Int, pixel: Pixel) -> Bool {
  (x, y) = @choke.artwork.canvas.place(band, i)
  any later in screen + 1..@choke.separator.plan.screen_count() {
    @choke.coverage(later, x, y, pixel) == solid
  }
}

// Whether the trap makes a screen solid at one of a band's pixels.
spec fn Trap.spreads_to(self, screen: Int, band: Int, i: Int, pixel: Pixel) -> Bool {
  (x, y) = @choke.artwork.canvas.place(band, i)
  @distance > 0
    and not @choke.separator.plan.is_base(screen)
    and not @is_exact(pixel)
    and not @choke.is_choked(screen, x, y)
    and @is_under_solid(screen, band, i, pixel)
    and @reaches(screen, x, y)
}

// Returns each screen's mask for one band of the artwork.
pub fn Trap.masks(self, band: Size) -> List<Mask> {
  claim result.size == @choke.separator.plan.screen_count()

  // An ink is added just under a later solid one, and where it reaches from a solid pixel of its
  // own.
  claim every screen, mask in result {
    own = @choke.artwork.bands[band]
    mask.size == own.size() and every i in 0..own.size() {
      mask[i]
        == if @spreads_to(screen, band, i, own.pixel(i)) {
          solid
        } else {
          @choke.masks(band)[screen][i]
        }
    }
  }

  // So no mask loses ink, or gets a coverage that the mesh can't hold, and the base is as it was.
  claim every screen, mask in result {
    every i, coverage in mask {
      coverage >= @choke.masks(band)[screen][i] and @choke.separator.dots.holds(coverage)
    }
  }

  claim if @choke.separator.plan.has_base { result.first() == @choke.masks(band).first() }

  // No white is added within the choke's distance of bare shirt.
  claim every screen, mask in result {
    every i, coverage in mask {
      (x, y) = @choke.artwork.canvas.place(band, i)
      if @choke.is_choked(screen, x, y) { coverage == @choke.masks(band)[screen][i] }
    }
  }

  // No ink is carried across bare shirt.
  claim every screen, mask in result {
    every i, coverage in mask {
      (x, y) = @choke.artwork.canvas.place(band, i)
      coverage == @choke.masks(band)[screen][i] or @is_joined_to_solid(screen, x, y)
    }
  }

  // Transparent pixels stay bare, and exact colors keep just their own ink.
  claim every screen, mask in result {
    (own, made_by) = (@choke.artwork.bands[band], @choke.separator)
    made_by.plan.is_base(screen) or every i in 0..own.size() {
      is_faithful(
        mask[i],
        own.pixel(i),
        made_by.plan,
        screen,
        made_by.design.job.exact,
        made_by.dots,
      )
    }
  }

  (separator, artwork) = (@choke.separator, @choke.artwork)
  lowest = Int(separator.plan.has_base)
  var masks = @choke.masks(band)
  if @distance == 0 or masks.size < lowest + 2 { return masks }

  (first, count) = nearby.bands(artwork.canvas, band, @distance)
  around = List.filled_by(count, i => separator.masks(artwork.bands[first + i]))
  to_bare = @to_bare_shirt(band, first, around)
  is_exact = @exact_pixels(artwork.bands[band])
  var is_covered = solid_pixels(masks[masks.size - 1])
  spec untrapped = masks
  spec own = artwork.bands[band]

  // A pixel that can take one solid ink can take another, unless its color is exact.
  spec exact = separator.design.job.exact
  prove every screen in 0..masks.size {
    every i in 0..own.size() {
      is_faithful(
        separator.coverage(screen, own.pixel(i)),
        own.pixel(i),
        separator.plan,
        screen,
        exact,
        separator.dots,
      )
    }
  }

  prove every screen in 0..masks.size {
    every i in 0..own.size() {
      if @spreads_to(screen, band, i, own.pixel(i)) {
        is_faithful(solid, own.pixel(i), separator.plan, screen, exact, separator.dots)
      }
    }
  }

  prove every screen in 0..masks.size {
    every i in 0..own.size() {
      (x, y) = artwork.canvas.place(band, i)
      if @reaches(screen, x, y) { @is_joined_to_solid(screen, x, y) }
    }
  } by {
    @reaches_only_joined(screen, artwork.canvas.place(band, i).0, artwork.canvas.place(band, i).1)
  }

  for screen in reverse lowest..masks.size - 1 {
    invariant masks.size == untrapped.size and is_covered.size == own.size()
    invariant every i in 0..own.size() {
      is_covered[i] == @is_under_solid(screen - 1, band, i, own.pixel(i))
    }

    // The screens that are done have their trap, and the rest are as the choke left them.
    invariant every other, mask in masks {
      mask.size == own.size() and every i in 0..own.size() {
        mask[i]
          == if other >= screen and @spreads_to(other, band, i, own.pixel(i)) {
            solid
          } else {
            untrapped[other][i]
          }
      }
    }

    is_reached = @reached(screen, band, first, around, to_bare)
    spread(edit masks[screen], edit is_covered, is_reached, @spared(screen, band, is_exact))
  }

  masks
}

inline fn Trap.is_exact(self, pixel: Pixel) -> Bool {
  @choke.separator.design.job.exact.any(entry => entry.color == pixel.color)
}

// Says which of a band's pixels have an exact color.
fn Trap.exact_pixels(self, band: Band) -> List<Bool> {
  claim result.size == band.size() and every i, own in result { own == @is_exact(band.pixel(i)) }

  var all = List.filled(band.size(), false)
  band.lay_out(
    band.flats.map(pixel => @is_exact(pixel)),
    band.details.map(pixel => @is_exact(pixel)),
    edit all,
  )

  all
}

// Says which of a band's pixels a screen mustn't spread to. No other ink but the base may touch an
// exact color, and white isn't put back where the choke would take it away.
fn Trap.spared(self, screen: Size, band: Size, is_exact: [Bool]) -> List<Bool> {
  claim result.size == is_exact.size and every i, is_spared in result {
    (x, y) = @choke.artwork.canvas.place(band, i)
    is_spared == (is_exact[i] or @choke.is_choked(screen, x, y))
  }

  if not @choke.applies_to(screen) { return copy is_exact }

  is_near_bare = @choke.near_bare(band)
  List.filled_by(is_exact.size, i => is_exact[i] or is_near_bare[i])
}

// `around` has the separator's masks of the bands that are near this one, from `first` on.
spec fn Trap.is_around(self, band: Int, first: Int, around: [List<Mask>]) -> Bool {
  nearby.has_near_rows(@choke.artwork.canvas, band, @distance, first, around.size)
    and every k, masks in around {
      @choke.artwork.bands.get(first + k) is some(own)
        and masks.size == @choke.separator.plan.screen_count()
        and every screen, mask in masks { @choke.separator.is_mask(screen, own, mask) }
    }
}

spec fn Trap.is_to_bare(self, band: Int, to_bare: [Clearance]) -> Bool {
  every i, own in to_bare {
    (x, y) = @choke.artwork.canvas.place(band, i)
    every squared in 0..=@distance * @distance {
      (own < squared) == @has_bare_nearer(x, y, squared)
    }
  }
}

// Returns how far each of a band's pixels is from bare shirt.
fn Trap.to_bare_shirt(self, band: Size, first: Size, around: [List<Mask>]) -> List<Clearance> {
  proved require @is_around(band, first, around)
  claim @is_to_bare(band, result)

  flags = Flags.around(@choke.artwork.canvas, band, @distance, :ignored, near => {
    bare.pixels(around[near - first])
  })

  prove flags.are_set_where((x, y) => @is_bare(x, y))
  flags.clearances()
}

// Says which of a band's pixels a screen reaches.
fn Trap.reached(
  self,
  screen: Size,
  band: Size,
  first: Size,
  around: [List<Mask>],
  to_bare: [Clearance],
) -> List<Bool> {
  proved require @is_around(band, first, around) and @is_to_bare(band, to_bare)
  proved require screen < @choke.separator.plan.screen_count()
  claim every i, is_reached in result {
    (x, y) = @choke.artwork.canvas.place(band, i)
    is_reached == @reaches(screen, x, y)
  }

  flags = Flags.around(@choke.artwork.canvas, band, @distance, :ignored, near => {
    solid_pixels(@choke.mask(screen, near, around[near - first][screen]))
  })

  prove flags.are_set_where((x, y) => @is_solid(screen, x, y))
  within_reach(flags.clearances(), to_bare, @distance)
}

simd fn within_reach(to_solid: [Clearance], to_bare: [Clearance], distance: Spread) -> List<Bool> {
  require to_solid.size == to_bare.size
  claim result.size == to_solid.size
  claim every i, own in to_solid {
    result[i] == (own <= distance * distance and own <= to_bare[i])
  }

  furthest = Clearance(distance * distance)
  List.filled_by(to_solid.size, i => to_solid[i] <= min(furthest, to_bare[i]))
}

simd fn solid_pixels(mask: Mask) -> List<Bool> { mask.map(coverage => coverage == solid) }

// `is_covered` says where a later screen is solid, and is updated for the screen before this.
simd fn spread(edit mask: [u8], edit is_covered: [Bool], is_reached: [Bool], is_spared: [Bool]) {
  require is_covered.size == mask.size, is_reached.size == mask.size, is_spared.size == mask.size
  claim mask.size == is_reached.size and is_covered.size == is_reached.size
  claim every i, coverage in old mask {
    mask[i]
      == if (old is_covered)[i] and is_reached[i] and not is_spared[i] { solid } else { coverage }
  }

  claim every i, coverage in old mask {
    is_covered[i] == ((old is_covered)[i] or coverage == solid)
  }

  for i in 0..mask.size {
    coverage = mask[i]
    mask[i] = if is_covered[i] and is_reached[i] and not is_spared[i] { solid } else { coverage }
    is_covered[i] = is_covered[i] or coverage == solid
  }
}
