// What a studio relies on of the trap. It all follows from the claims of `Trap.masks`.
part of trap

// No mask loses ink, or gets a coverage that the mesh can't hold.
pub proof fn Trap.only_adds_printable_ink(self, band: Size) {
  claim every screen, mask in @masks(band) {
    every i, coverage in mask {
      coverage >= @untrapped(screen, band, i) and @choke.separator.dots.holds(coverage)
    }
  }
}

pub proof fn Trap.leaves_the_base(self, band: Size) {
  claim every screen, mask in @masks(band) {
    if @choke.separator.plan.is_base(screen) { @choke.is_mask(screen, band, mask) }
  }
}

// No white is added within the choke's distance of bare shirt.
pub proof fn Trap.leaves_white_choked(self, band: Size) {
  claim every screen, mask in @masks(band) {
    every i, coverage in mask {
      (x, y) = @choke.artwork.canvas.place(band, i)
      if @choke.is_choked(screen, x, y) { coverage == @untrapped(screen, band, i) }
    }
  }
}

// Transparent pixels stay bare, and exact colors keep just their own ink.
pub proof fn Trap.stays_faithful(self, band: Size) {
  spec made_by = @choke.separator
  claim every screen, mask in @masks(band) {
    every i, coverage in mask {
      (pixel, exact) = (@choke.artwork.bands[band].pixel(i), made_by.design.job.exact)
      made_by.plan.is_base(screen)
        or is_faithful(coverage, pixel, made_by.plan, screen, exact, made_by.dots)
    }
  } by {
    made_by.coverage_is_faithful(screen, @choke.artwork.bands[band].pixel(i))
  }
}

// The screen is solid somewhere near, and there's no bare shirt in the box that has both pixels at
// its corners. So there's none on the way from one to the other.
spec fn Trap.is_joined_to_solid(self, screen: Int, x: Int, y: Int) -> Bool {
  any down in -@distance..=@distance {
    any across in -@distance..=@distance {
      @is_solid(screen, x + across, y + down) and every v in min(down, 0)..=max(down, 0) {
        every u in min(across, 0)..=max(across, 0) { not @is_bare(x + u, y + v) }
      }
    }
  }
}

pub proof fn Trap.never_crosses_bare_shirt(self, band: Size) {
  claim every screen, mask in @masks(band) {
    every i, coverage in mask {
      (x, y) = @choke.artwork.canvas.place(band, i)
      coverage == @untrapped(screen, band, i) or @is_joined_to_solid(screen, x, y)
    }
  } by {
    @reaches_only_joined(
      screen,
      @choke.artwork.canvas.place(band, i).0,
      @choke.artwork.canvas.place(band, i).1,
    )
  }
}

// Every other pixel of the box is nearer than its far corner.
proof fn Trap.reaches_only_joined(self, screen: Int, x: Int, y: Int) {
  require 0 <= screen < @choke.separator.plan.screen_count()
  claim if @reaches(screen, x, y) { @is_joined_to_solid(screen, x, y) }
}
