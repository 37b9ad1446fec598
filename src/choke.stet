// Pulls the base back from bare shirt, so that it can't peek out from under the other inks.
import parallel
import ./picture { Picture, Pixel }
import ./separation { Mask, Separator }

// In pixels, in a straight line between their centers.
pub type Distance = Int where 0 <= it <= 16

// Whether any screen would print without the choke, for each of a band's flats and details.
data Inked { flats: List<Bool>, details: List<Bool> }

// `inked` has an entry for each band, or is empty if there's nothing to choke.
pub type Choke {
  pub readonly separator: read Separator,
  pub readonly artwork: read Picture,
  pub readonly distance: Distance,
  inked: List<Inked>,
}
  claim @inked.size
    == if @distance > 0 and @separator.plan.has_base { @artwork.bands.size } else { 0 }
  claim every band, own in @inked {
    is_right(own.flats, @artwork.bands[band].flats, @separator)
      and is_right(own.details, @artwork.bands[band].details, @separator)
  }

spec fn is_right(inked: [Bool], pixels: [Pixel], separator: Separator) -> Bool {
  inked.size == pixels.size and every i, pixel in pixels { inked[i] == separator.has_ink(pixel) }
}

// Bare shirt is all that's outside the picture, and wherever no screen would print.
spec fn Choke.is_bare(self, x: Int, y: Int) -> Bool {
  pixel = @artwork.pixel(x, y) else return true
  not @separator.has_ink(pixel)
}

pub spec fn Choke.is_near_bare(self, x: Int, y: Int) -> Bool {
  any down in -@distance..=@distance {
    any across in -@distance..=@distance {
      across * across + down * down <= @distance * @distance and @is_bare(x + across, y + down)
    }
  }
}

pub fn Choke.new(separator: Separator, artwork: Picture, distance: Distance) -> Choke {
  from separator, artwork
  claim identical(result.separator, separator) and result.artwork == artwork
  claim result.distance == distance

  if distance == 0 or not separator.plan.has_base {
    return Choke { separator, artwork, distance, inked: [] }
  }

  inked = parallel.map(artwork.bands, band => {
    Inked { flats: separator.inked(band.flats), details: separator.inked(band.details) }
  })

  Choke { separator, artwork, distance, inked }
}

// Returns each screen's mask for one band of the artwork.
pub fn Choke.masks(self, band: Size) -> List<Mask> {
  claim result.size == @separator.plan.screen_count()

  // Only the base is choked, and just where it's near bare shirt.
  claim every screen, mask in result {
    (own, canvas) = (@artwork.bands[band], @artwork.canvas)
    mask.size == own.size() and every i in 0..own.size() {
      (x, y) = (i % canvas.width, band * canvas.band_height() + i / canvas.width)
      mask[i]
        == if @separator.plan.is_base(screen) and @distance > 0 and @is_near_bare(x, y) {
          @separator.choked_coverage(own.pixel(i))
        } else {
          @separator.coverage(screen, own.pixel(i))
        }
    }
  }

  // So no mask gains ink, or gets a coverage that the mesh can't hold.
  claim every screen, mask in result {
    every i, coverage in mask {
      coverage <= @separator.masks(@artwork.bands[band])[screen][i]
        and @separator.dots.holds(coverage)
    }
  }

  var masks = @separator.masks(@artwork.bands[band])
  if @inked.is_empty() { return masks }

  (choked, inside) = (@separator.choked_base(@artwork.bands[band]), @inside(band))
  width = @artwork.canvas.width
  masks[0] = List.filled_by(choked.size, i => {
    if inside[i / width][i % width] { masks[0][i] } else { choked[i] }
  })

  masks
}

// For each row of a band, says which of its pixels have no bare shirt within the distance.
fn Choke.inside(self, band: Size) -> List<List<Bool>> {
  claim every y, row in result {
    every x, is_inside in row {
      is_inside == not @is_near_bare(x, band * @artwork.canvas.band_height() + y)
    }
  }

  canvas = @artwork.canvas
  (top, count) = (band * canvas.band_height(), canvas.rows_in(band))
  rows = @inked_rows(top - @distance, top + count + @distance)
  List.filled_by(count, y => surrounded(rows[y..y + 2 * @distance + 1], canvas.width, @distance))
}

// Returns where there's ink in some rows, which go on for the distance to either side of the
// picture. They may be above it or below it, too.
fn Choke.inked_rows(self, top: Int, end: Int) -> List<List<Bool>> {
  claim every y, row in result {
    every x, has_ink in row { has_ink == not @is_bare(x - @distance, top + y) }
  }

  (canvas, band_height) = (@artwork.canvas, @artwork.canvas.band_height())
  (first, last) = (max(top, 0) / band_height, (min(end, canvas.height) - 1) / band_height)
  bands = List.filled_by(last + 1 - first, i => @inked_pixels(first + i))
  List.filled_by(end - top, i => {
    var row = List.filled(canvas.width + 2 * @distance, false)
    y = top + i
    if 0 <= y < canvas.height {
      row[@distance..@distance + canvas.width].copy_from(
        bands[y / band_height - first].chunk(y % band_height, canvas.width)
      )
    }

    row
  })
}

fn Choke.inked_pixels(self, band: Size) -> List<Bool> {
  claim band < @artwork.bands.size and result.size == @artwork.bands[band].size()
  claim every i, has_ink in result { has_ink == @separator.has_ink(@artwork.bands[band].pixel(i)) }

  var all = List.filled(@artwork.bands[band].size(), false)
  @artwork.bands[band].lay_out(@inked[band].flats, @inked[band].details, edit all)
  all
}

// Says which pixels of the middle row have ink everywhere within the distance.
simd fn surrounded(rows: [List<Bool>], width: Size, distance: Distance) -> List<Bool> {
  claim result.size == width
  claim every x in 0..width {
    result[x] == has_ink_above(rows, x, distance, 2 * distance + 1)
  }

  var all = List.filled(width, true)
  for down in 0..2 * distance + 1 {
    for across in 0..2 * distance + 1 {
      invariant every x in 0..width {
        all[x]
          == (has_ink_above(rows, x, distance, down)
            and has_ink_before(rows, x, distance, down, across))
      }

      if not is_within(across - distance, down - distance, distance) { continue }
      shifted = rows[down][across..across + width]
      for x in 0..width { all[x] = all[x] and shifted[x] }
    }
  }

  all
}

// The circle round a pixel has ink in all of its rows above `end`.
spec fn has_ink_above(rows: [List<Bool>], x: Int, distance: Distance, end: Int) -> Bool {
  every down in 0..end { has_ink_before(rows, x, distance, down, 2 * distance + 1) }
}

// One row of it has ink in all of its columns before `end`.
spec fn has_ink_before(
  rows: [List<Bool>],
  x: Int,
  distance: Distance,
  down: Int,
  end: Int,
) -> Bool {
  every across in 0..end {
    (u, v) = (across - distance, down - distance)
    if u * u + v * v <= distance * distance { rows.get(down)?.get(x + across) == true }
  }
}

inline fn is_within(across: Int, down: Int, distance: Distance) -> Bool {
  across * across + down * down <= distance * distance
}
