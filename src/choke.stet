// Pulls the base back from bare shirt, so that it can't peek out from under the other inks.
import parallel
import ./picture { Picture }
import ./separation { Mask, Separator }

// In pixels, in a straight line between their centers.
pub type Distance = Int where 0 <= it <= 16

// Whether any screen would print without the choke, for each of a band's flats and details.
data Inked { flats: List<Bool>, details: List<Bool> }

// `inked` has an entry for each band, or is empty if there's nothing to choke.
pub type Choke {
  pub readonly separator: read Separator,
  pub readonly artwork: read Picture,
  pub readonly distance: Distance,
  inked: List<Inked>,
}

pub fn Choke.new(separator: Separator, artwork: Picture, distance: Distance) -> Choke {
  from separator, artwork

  if distance == 0 or not separator.plan.has_base {
    return Choke { separator, artwork, distance, inked: [] }
  }

  inked = parallel.map(artwork.bands, band => {
    Inked { flats: separator.inked(band.flats), details: separator.inked(band.details) }
  })

  Choke { separator, artwork, distance, inked }
}

// Returns each screen's mask for one band of the artwork.
pub fn Choke.masks(self, band: Size) -> List<Mask> {
  var masks = @separator.masks(@artwork.bands[band])
  if @inked.is_empty() { return masks }

  (choked, inside) = (@separator.choked_base(@artwork.bands[band]), @inside(band))
  width = @artwork.canvas.width
  masks[0] = List.filled_by(choked.size, i => {
    if inside[i / width][i % width] { masks[0][i] } else { choked[i] }
  })

  masks
}

// For each row of a band, says which of its pixels have no bare shirt within the distance.
fn Choke.inside(self, band: Size) -> List<List<Bool>> {
  canvas = @artwork.canvas
  (top, count) = (band * canvas.band_height(), canvas.rows_in(band))
  rows = @inked_rows(top - @distance, top + count + @distance)
  List.filled_by(count, y => surrounded(rows[y..y + 2 * @distance + 1], canvas.width, @distance))
}

// Returns where there's ink in some rows, which go on for the distance to either side of the
// picture. They may be above it or below it, too.
fn Choke.inked_rows(self, top: Int, end: Int) -> List<List<Bool>> {
  (canvas, band_height) = (@artwork.canvas, @artwork.canvas.band_height())
  (first, last) = (max(top, 0) / band_height, (min(end, canvas.height) - 1) / band_height)
  bands = List.filled_by(last + 1 - first, i => @inked_pixels(first + i))
  List.filled_by(end - top, i => {
    var row = List.filled(canvas.width + 2 * @distance, false)
    y = top + i
    if 0 <= y < canvas.height {
      row[@distance..@distance + canvas.width].copy_from(
        bands[y / band_height - first].chunk(y % band_height, canvas.width)
      )
    }

    row
  })
}

fn Choke.inked_pixels(self, band: Size) -> List<Bool> {
  var all = List.filled(@artwork.bands[band].size(), false)
  @artwork.bands[band].lay_out(@inked[band].flats, @inked[band].details, edit all)
  all
}

// Says which pixels of the middle row have ink everywhere within the distance.
simd fn surrounded(rows: [List<Bool>], width: Size, distance: Distance) -> List<Bool> {
  var all = List.filled(width, true)
  for down in 0..2 * distance + 1 {
    for across in 0..2 * distance + 1 {
      if not is_within(across - distance, down - distance, distance) { continue }
      shifted = rows[down][across..across + width]
      for x in 0..width { all[x] = all[x] and shifted[x] }
    }
  }

  all
}

inline fn is_within(across: Int, down: Int, distance: Distance) -> Bool {
  across * across + down * down <= distance * distance
}
