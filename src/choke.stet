// Pulls the base's white back from bare shirt, so that it can't peek out from under the other inks.
import parallel
import ./nearby { Distance, Flags }
import ./picture { Picture, Pixel }
import ./press { Coverage }
import ./separation { Mask, Separator }

// Whether any screen would print without the choke, for each of a band's flats and details.
data Inked { flats: List<Bool>, details: List<Bool> }

// `inked` has an entry for each band, or is empty if there's nothing to choke.
pub type Choke {
  pub readonly separator: read Separator,
  pub readonly artwork: read Picture,
  pub readonly distance: Distance,
  inked: List<Inked>,
}
  claim @inked.size == if @distance > 0 and has_white(@separator) { @artwork.bands.size } else { 0 }
  claim every band, own in @inked {
    is_right(own.flats, @artwork.bands[band].flats, @separator)
      and is_right(own.details, @artwork.bands[band].details, @separator)
  }

fn has_white(separator: Separator) -> Bool {
  separator.design.job.base is some(white) and separator.plan.inks.has(white)
}

spec fn is_right(inked: [Bool], pixels: [Pixel], separator: Separator) -> Bool {
  inked.size == pixels.size and every i, pixel in pixels { inked[i] == separator.has_ink(pixel) }
}

// Bare shirt is all that's outside the picture, and wherever no screen would print.
spec fn Choke.is_bare(self, x: Int, y: Int) -> Bool {
  pixel = @artwork.pixel(x, y) else return true
  not @separator.has_ink(pixel)
}

pub spec fn Choke.is_near_bare(self, x: Int, y: Int) -> Bool {
  any down in -@distance..=@distance {
    any across in -@distance..=@distance {
      across * across + down * down <= @distance * @distance and @is_bare(x + across, y + down)
    }
  }
}

pub fn Choke.applies_to(self, screen: Int) -> Bool { @distance > 0 and @separator.is_white(screen) }

// Only the base's white is choked, and just where it's near bare shirt.
pub spec fn Choke.is_choked(self, screen: Int, x: Int, y: Int) -> Bool {
  @applies_to(screen) and @is_near_bare(x, y)
}

// What one screen prints for the pixel that's at this place, without the trap.
pub spec fn Choke.coverage(self, screen: Int, x: Int, y: Int, pixel: Pixel) -> Coverage {
  if @is_choked(screen, x, y) {
    @separator.choked_coverage(screen, pixel)
  } else {
    @separator.coverage(screen, pixel)
  }
}

// Whether this is one band of a screen's mask, with the choke.
pub spec fn Choke.is_mask(self, screen: Int, band: Int, mask: [Coverage]) -> Bool {
  own = @artwork.bands.get(band) else return false
  mask.size == own.size() and every i in 0..own.size() {
    (x, y) = @artwork.canvas.place(band, i)
    mask[i] == @coverage(screen, x, y, own.pixel(i))
  }
}

pub fn Choke.new(separator: Separator, artwork: Picture, distance: Distance) -> Choke {
  from separator, artwork
  claim identical(result.separator, separator) and result.artwork == artwork
  claim result.distance == distance

  if distance == 0 or not has_white(separator) {
    return Choke { separator, artwork, distance, inked: [] }
  }

  inked = parallel.map(artwork.bands, band => {
    Inked { flats: separator.inked(band.flats), details: separator.inked(band.details) }
  })

  Choke { separator, artwork, distance, inked }
}

// Returns each screen's mask for one band of the artwork.
pub fn Choke.masks(self, band: Size) -> List<Mask> {
  claim result.size == @separator.plan.screen_count()
  claim every screen, mask in result { @is_mask(screen, band, mask) }

  // So no mask gains ink, or gets a coverage that the mesh can't hold.
  claim every screen, mask in result {
    every i, coverage in mask {
      coverage <= @separator.masks(@artwork.bands[band])[screen][i]
        and @separator.dots.holds(coverage)
    }
  }

  var masks = List<Mask>()
  for screen, unchoked in take @separator.masks(@artwork.bands[band]) {
    masks.push(@mask(screen, band, unchoked))
  }

  masks
}

// Returns one band of a screen's mask, given the separator's.
pub fn Choke.mask(self, screen: Size, band: Size, take unchoked: Mask) -> Mask {
  proved require @artwork.bands.get(band) is some(own) and @separator.is_mask(screen, own, unchoked)
  claim @is_mask(screen, band, result)

  if not @applies_to(screen) { return unchoked }

  blended(unchoked, @separator.choked_mask(screen, @artwork.bands[band], unchoked), @inside(band))
}

simd fn blended(unchoked: Mask, choked: Mask, inside: [Bool]) -> Mask {
  require unchoked.size == inside.size, choked.size == inside.size
  claim result.size == inside.size
  claim every i, own in result {
    own == if inside[i] { unchoked[i] } else { choked[i] }
  }

  List.filled_by(inside.size, i => if inside[i] { unchoked[i] } else { choked[i] })
}

// Says which of a band's pixels have no bare shirt within the distance.
pub fn Choke.inside(self, band: Size) -> List<Bool> {
  claim every i, is_inside in result {
    (x, y) = @artwork.canvas.place(band, i)
    is_inside == not @is_near_bare(x, y)
  }

  (first, count) = nearby.bands(@artwork.canvas, band, @distance)
  bands = List.filled_by(count, i => @inked_pixels(first + i))
  flags = Flags { canvas: @artwork.canvas, first, bands, outside: false }
  spec top = band * flags.canvas.band_height()
  prove every y in top - @distance..top + flags.canvas.rows_in(band) + @distance {
    every x: Int { flags.is_set(x, y) == not @is_bare(x, y) }
  }

  flags.clearances(band, @distance).map(clearance => clearance > @distance * @distance)
}

fn Choke.inked_pixels(self, band: Size) -> List<Bool> {
  claim band < @artwork.bands.size and result.size == @artwork.bands[band].size()
  claim every i, has_ink in result { has_ink == @separator.has_ink(@artwork.bands[band].pixel(i)) }

  var all = List.filled(@artwork.bands[band].size(), false)
  @artwork.bands[band].lay_out(@inked[band].flats, @inked[band].details, edit all)
  all
}
