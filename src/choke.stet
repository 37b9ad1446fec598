// Pulls the base's white back from bare shirt, so that it can't peek out from under the other inks.
import parallel
import ./bare
import ./dots { Dots }
import ./nearby { Distance, Flags }
import ./picture { Picture, Pixel }
import ./press { Coverage }
import ./separation { Mask, Separator, fade }

// Whether the shirt is bare, for each of a band's flats and details.
data BareBand { flats: List<Bool>, details: List<Bool> }

// `bare_bands` has an entry for each band, or is empty if there's nothing to choke.
pub type Choke {
  pub readonly separator: read Separator,
  pub readonly artwork: read Picture,
  pub readonly distance: Distance,
  bare_bands: List<BareBand>,
}
  claim @bare_bands.size
    == if @distance > 0 and has_white(@separator) { @artwork.bands.size } else { 0 }
  claim every band, own in @bare_bands {
    is_right(own.flats, @artwork.bands[band].flats, @separator)
      and is_right(own.details, @artwork.bands[band].details, @separator)
  }

fn has_white(separator: Separator) -> Bool {
  separator.design.job.base is some(white) and separator.plan.inks.has(white)
}

spec fn is_right(flags: [Bool], pixels: [Pixel], separator: Separator) -> Bool {
  flags.size == pixels.size
    and every i, pixel in pixels { flags[i] == bare.is_bare(separator, pixel) }
}

// For the choke, all that's outside the picture is bare shirt too.
spec fn Choke.is_bare(self, x: Int, y: Int) -> Bool {
  pixel = @artwork.pixel(x, y) else return true
  bare.is_bare(@separator, pixel)
}

pub spec fn Choke.is_near_bare(self, x: Int, y: Int) -> Bool {
  any down in -@distance..=@distance {
    any across in -@distance..=@distance {
      across * across + down * down <= @distance * @distance and @is_bare(x + across, y + down)
    }
  }
}

// It applies to each screen of the base's white, whether that's the base or is printed later.
pub fn Choke.applies_to(self, screen: Int) -> Bool {
  @distance > 0
    and @separator.plan.inks.get(screen) is some(ink)
    and @separator.design.job.base == ink
}

// Only the base's white is choked, and just where it's near bare shirt.
pub spec fn Choke.is_choked(self, screen: Int, x: Int, y: Int) -> Bool {
  @applies_to(screen) and @is_near_bare(x, y)
}

// What a screen of white prints for a pixel that's near bare shirt.
spec fn Choke.choked_coverage(self, screen: Int, pixel: Pixel) -> Coverage {
  claim @separator.dots.holds(result)
  claim result <= @separator.coverage(screen, pixel)

  // An exact color's own ink is never choked.
  claim if @separator.design.job.exact.first_where(entry => entry.color == pixel.color)
        is some(marked)
      and @separator.plan.inks.get(screen) == marked.ink {
    result == @separator.coverage(screen, pixel)
  }

  showing = 255 - @separator.printed_over_at(screen, pixel)
  @separator.dots.nearest(fade(@separator.coverage(screen, pixel), showing))
}

// What one screen prints for the pixel that's at this place, without the trap.
pub spec fn Choke.coverage(self, screen: Int, x: Int, y: Int, pixel: Pixel) -> Coverage {
  if @is_choked(screen, x, y) {
    @choked_coverage(screen, pixel)
  } else {
    @separator.coverage(screen, pixel)
  }
}

// Whether this is one band of a screen's mask, with the choke.
pub spec fn Choke.is_mask(self, screen: Int, band: Int, mask: [Coverage]) -> Bool {
  own = @artwork.bands.get(band) else return false
  mask.size == own.size() and every i in 0..own.size() {
    (x, y) = @artwork.canvas.place(band, i)
    mask[i] == @coverage(screen, x, y, own.pixel(i))
  }
}

pub fn Choke.new(separator: Separator, artwork: Picture, distance: Distance) -> Choke {
  from separator, artwork
  claim identical(result.separator, separator) and result.artwork == artwork
  claim result.distance == distance

  if distance == 0 or not has_white(separator) {
    return Choke { separator, artwork, distance, bare_bands: [] }
  }

  bare_bands = parallel.map(artwork.bands, band => {
    BareBand {
      flats: bare.pixels(separator.separate(band.flats)),
      details: bare.pixels(separator.separate(band.details)),
    }
  })

  Choke { separator, artwork, distance, bare_bands }
}

// Returns each screen's mask for one band of the artwork.
pub fn Choke.masks(self, band: Size) -> List<Mask> {
  claim result.size == @separator.plan.screen_count()
  claim every screen, mask in result { @is_mask(screen, band, mask) }

  // So no mask gains ink, or gets a coverage that the mesh can't hold.
  claim every screen, mask in result {
    every i, coverage in mask {
      coverage <= @separator.masks(@artwork.bands[band])[screen][i]
        and @separator.dots.holds(coverage)
    }
  }

  var masks = List<Mask>()
  for screen, unchoked in take @separator.masks(@artwork.bands[band]) {
    masks.push(@mask(screen, band, unchoked))
  }

  masks
}

// Returns one band of a screen's mask, given the separator's.
pub fn Choke.mask(self, screen: Size, band: Size, take unchoked: Mask) -> Mask {
  proved require @artwork.bands.get(band) is some(own) and @separator.is_mask(screen, own, unchoked)
  claim @is_mask(screen, band, result)

  if not @applies_to(screen) { return unchoked }

  printed_over = @separator.printed_over_in(screen, @artwork.bands[band])
  pulled_back(unchoked, printed_over, @near_bare(band), @separator.dots)
}

// Near bare shirt, only as much white is left as would show.
simd fn pulled_back(white: Mask, printed_over: [Coverage], is_near: [Bool], dots: Dots) -> Mask {
  require white.size == is_near.size, printed_over.size == is_near.size
  claim result.size == is_near.size
  claim every i, own in result {
    own == if is_near[i] { dots.nearest(fade(white[i], 255 - printed_over[i])) } else { white[i] }
  }

  List.filled_by(is_near.size, i => {
    showing = dots.nearest(fade(white[i], 255 - printed_over[i]))
    if is_near[i] { showing } else { white[i] }
  })
}

// Says which of a band's pixels have bare shirt within the distance.
pub fn Choke.near_bare(self, band: Size) -> List<Bool> {
  claim every i, is_near in result {
    (x, y) = @artwork.canvas.place(band, i)
    is_near == @is_near_bare(x, y)
  }

  flags = Flags.around(@artwork.canvas, band, @distance, :flagged, near => @bare_pixels(near))
  prove flags.are_set_where((x, y) => @is_bare(x, y))
  flags.clearances().map(clearance => clearance <= @distance * @distance)
}

fn Choke.bare_pixels(self, band: Size) -> List<Bool> {
  claim band < @artwork.bands.size and result.size == @artwork.bands[band].size()
  claim every i, own in result {
    own == bare.is_bare(@separator, @artwork.bands[band].pixel(i))
  }

  var all = List.filled(@artwork.bands[band].size(), false)
  @artwork.bands[band].lay_out(@bare_bands[band].flats, @bare_bands[band].details, edit all)
  all
}
