// Pulls the base back from bare shirt, so that it can't peek out from under the other inks.
import parallel
import ./nearby { Distance, Flags }
import ./picture { Picture, Pixel }
import ./separation { Mask, Separator }

// Whether any screen would print without the choke, for each of a band's flats and details.
data Inked { flats: List<Bool>, details: List<Bool> }

// `inked` has an entry for each band, or is empty if there's nothing to choke.
pub type Choke {
  pub readonly separator: read Separator,
  pub readonly artwork: read Picture,
  pub readonly distance: Distance,
  inked: List<Inked>,
}
  claim @inked.size
    == if @distance > 0 and @separator.plan.has_base { @artwork.bands.size } else { 0 }
  claim every band, own in @inked {
    is_right(own.flats, @artwork.bands[band].flats, @separator)
      and is_right(own.details, @artwork.bands[band].details, @separator)
  }

spec fn is_right(inked: [Bool], pixels: [Pixel], separator: Separator) -> Bool {
  inked.size == pixels.size and every i, pixel in pixels { inked[i] == separator.has_ink(pixel) }
}

// Bare shirt is all that's outside the picture, and wherever no screen would print.
spec fn Choke.is_bare(self, x: Int, y: Int) -> Bool {
  pixel = @artwork.pixel(x, y) else return true
  not @separator.has_ink(pixel)
}

pub spec fn Choke.is_near_bare(self, x: Int, y: Int) -> Bool {
  any down in -@distance..=@distance {
    any across in -@distance..=@distance {
      across * across + down * down <= @distance * @distance and @is_bare(x + across, y + down)
    }
  }
}

pub fn Choke.new(separator: Separator, artwork: Picture, distance: Distance) -> Choke {
  from separator, artwork
  claim identical(result.separator, separator) and result.artwork == artwork
  claim result.distance == distance

  if distance == 0 or not separator.plan.has_base {
    return Choke { separator, artwork, distance, inked: [] }
  }

  inked = parallel.map(artwork.bands, band => {
    Inked { flats: separator.inked(band.flats), details: separator.inked(band.details) }
  })

  Choke { separator, artwork, distance, inked }
}

// Returns each screen's mask for one band of the artwork.
pub fn Choke.masks(self, band: Size) -> List<Mask> {
  claim result.size == @separator.plan.screen_count()

  // Only the base is choked, and just where it's near bare shirt.
  claim every screen, mask in result {
    (own, canvas) = (@artwork.bands[band], @artwork.canvas)
    mask.size == own.size() and every i in 0..own.size() {
      (x, y) = (i % canvas.width, band * canvas.band_height() + i / canvas.width)
      mask[i]
        == if @separator.plan.is_base(screen) and @distance > 0 and @is_near_bare(x, y) {
          @separator.choked_coverage(own.pixel(i))
        } else {
          @separator.coverage(screen, own.pixel(i))
        }
    }
  }

  // So no mask gains ink, or gets a coverage that the mesh can't hold.
  claim every screen, mask in result {
    every i, coverage in mask {
      coverage <= @separator.masks(@artwork.bands[band])[screen][i]
        and @separator.dots.holds(coverage)
    }
  }

  var masks = @separator.masks(@artwork.bands[band])
  if @inked.is_empty() { return masks }

  (choked, inside) = (@separator.choked_base(@artwork.bands[band]), @inside(band))
  masks[0] = List.filled_by(choked.size, i => if inside[i] { masks[0][i] } else { choked[i] })
  masks
}

// Says which of a band's pixels have no bare shirt within the distance.
fn Choke.inside(self, band: Size) -> List<Bool> {
  claim every i, is_inside in result {
    canvas = @artwork.canvas
    is_inside == not @is_near_bare(i % canvas.width, band * canvas.band_height() + i / canvas.width)
  }

  (first, count) = nearby.bands(@artwork.canvas, band, @distance)
  bands = List.filled_by(count, i => @inked_pixels(first + i))
  flags = Flags { canvas: @artwork.canvas, first, bands, outside: false }
  spec top = band * flags.canvas.band_height()
  prove every y in top - @distance..top + flags.canvas.rows_in(band) + @distance {
    every x: Int { flags.is_set(x, y) == not @is_bare(x, y) }
  }

  flags.surrounded(band, @distance)
}

fn Choke.inked_pixels(self, band: Size) -> List<Bool> {
  claim band < @artwork.bands.size and result.size == @artwork.bands[band].size()
  claim every i, has_ink in result { has_ink == @separator.has_ink(@artwork.bands[band].pixel(i)) }

  var all = List.filled(@artwork.bands[band].size(), false)
  @artwork.bands[band].lay_out(@inked[band].flats, @inked[band].details, edit all)
  all
}
