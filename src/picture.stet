// The artwork in memory, and the canvas and bands that any picture is laid out by. Masks, films and
// previews are only ever made a few bands at a time.
import masks
import ./color { Rgb }

// An alpha of 0 is transparent, and 255 is opaque.
pub data Pixel { color: Rgb, alpha: u8 }

// Dots per meter, or only their ratio if `unit` is 0. It sets the size of the print.
pub data Resolution { across: u32, down: u32, unit: u8 }

// PNG's own limit.
pub type Side = Int where 1 <= it < 1 << 31

pub data Canvas { width: Side, height: Side, resolution: Resolution? = none }

// A picture is worked on in bands of whole rows, each about the size of a core's cache.
pub fn Canvas.band_height(self) -> Size { max(1, (1 << 17) / @width) }

pub fn Canvas.band_count(self) -> Size { Int(@height).ceil_div(@band_height()) }

pub fn Canvas.rows_in(self, band: Size) -> Size {
  min(@band_height(), @height - band * @band_height())
}

// The column and the row of one of a band's pixels.
pub spec fn Canvas.place(self, band: Int, i: Int) -> (Int, Int) {
  (i % @width, band * @band_height() + i / @width)
}

pub const tile_size = 64

// A band's pixels go row by row from the top left, in tiles. A tile that's all one pixel is kept as
// just that one, in `flats`. The others are in `details`, and so is a last tile that's short.
pub type Band {
  is_flat: List<Bool>,
  pub readonly flats: List<Pixel>,
  pub readonly details: List<Pixel>,
}
  claim @flats.size == flat_count(@is_flat)
  claim @details.size.ceil_div(tile_size) == @is_flat.size - @flats.size
  claim @details.size % tile_size == 0 or @is_flat.last() == false

spec fn flat_count(tiles: [Bool]) -> Int { tiles.count(is_flat => is_flat) }

// Where a pixel is kept, as a position in `flats + details`.
pub spec fn Band.slot(self, i: Int) -> Int {
  require 0 <= i < @details.size + tile_size * @flats.size
  claim 0 <= result < @flats.size + @details.size

  earlier = flat_count(@is_flat[..i / tile_size])
  if @is_flat[i / tile_size] { earlier } else { @flats.size + i - tile_size * earlier }
}

pub spec fn Band.pixel(self, i: Int) -> Pixel {
  require 0 <= i < @details.size + tile_size * @flats.size

  (@flats + @details)[@slot(i)]
}

pub data Picture { canvas: Canvas, bands: List<Band> }

// `samples` has each pixel's red, green, blue and alpha. A tile that's all transparent counts as
// flat, whatever colors it hides.
pub simd fn Band.of(samples: [u8]) -> Band {
  require samples.size % 4 == 0
  claim result.size() == samples.size / 4
  claim every i in 0..samples.size / 4 { looks_like(result.pixel(i), samples, i) }

  var is_flat = List<Bool>(), flats = List<Pixel>(), details = List<Pixel>()
  for tile in 0..samples.size / (4 * tile_size) {
    invariant is_flat.size == tile and flats.size == flat_count(is_flat)
    invariant every i in 0..tile_size * tile {
      if is_flat[i / tile_size] {
        flats.get(flat_count(is_flat[..i / tile_size])) is some(kept)
          and looks_like(kept, samples, i)
      }
    }

    own = samples[4 * tile_size * tile..][..4 * tile_size]
    is_flat.push(is_uniform(own))
    if is_flat[tile] { flats.push(pixel_at(own, 0)) }
  }

  if samples.size % (4 * tile_size) > 0 { is_flat.push(false) }
  details.reserve_exact(samples.size / 4 - tile_size * flats.size)
  for tile, is_skipped in is_flat {
    invariant details.size
      == min(tile_size * tile, samples.size / 4) - tile_size * flat_count(is_flat[..tile])
    invariant every i in 0..min(tile_size * tile, samples.size / 4) {
      if not is_flat[i / tile_size] {
        details.get(i - tile_size * flat_count(is_flat[..i / tile_size])) is some(kept)
          and looks_like(kept, samples, i)
      }
    }

    if is_skipped { continue }
    own = samples.chunk_up_to(tile, 4 * tile_size)
    for i in 0..own.size / 4 { details.push(pixel_at(own, i)) }
  }

  Band { is_flat, flats, details }
}

// The pixel has the alpha of the one at `i`, and its color too unless it's transparent.
pub spec fn looks_like(pixel: Pixel, samples: [u8], i: Int) -> Bool {
  if not 0 <= i < samples.size / 4 or pixel.alpha != samples[4 * i + 3] { return false }
  pixel.alpha == 0
    or pixel.color
      == Rgb { red: samples[4 * i], green: samples[4 * i + 1], blue: samples[4 * i + 2] }
}

inline fn is_uniform(tile: [u8]) -> Bool {
  require tile.size == 4 * tile_size
  claim if result {
    every i in 0..tile_size { looks_like(pixel_at(tile, 0), tile, i) }
  }

  var differences = [u32(0); 16], bits = [u32(0); 16]
  for row in 0..tile_size / 16 {
    invariant every k in 0..16 {
      every done in 0..row {
        (differences[k] != 0 or tile.load_le32(64 * done + 4 * k) == tile.load_le32(0))
          and tile.load_le32(64 * done + 4 * k) <= bits[k]
      }
    }

    for k in 0..16 {
      differences[k] |= tile.load_le32(64 * row + 4 * k) ^ tile.load_le32(0)
      bits[k] |= tile.load_le32(64 * row + 4 * k)
    }
  }

  is_same = masks.bitmask_x16(k => differences[k] != 0) == 0
  is_clear = masks.bitmask_x16(k => bits[k] >= 1 << 24) == 0

  prove if is_same {
    every i in 0..tile_size { tile.load_le32(4 * i) == tile.load_le32(0) }
  }

  prove if is_clear {
    every i in 0..tile_size { tile.load_le32(4 * i) < 1 << 24 }
  }

  is_same or is_clear
}

inline fn pixel_at(samples: [u8], i: Size) -> Pixel {
  color = Rgb { red: samples[4 * i], green: samples[4 * i + 1], blue: samples[4 * i + 2] }
  Pixel { color, alpha: samples[4 * i + 3] }
}

pub fn Band.size(self) -> Size { @details.size + tile_size * @flats.size }

// Given a value for each of `flats` and of `details`, this lays out one for each pixel.
pub inline fn Band.lay_out<T: Plain>(self, flats: [T], details: [T], edit out: [T]) {
  require flats.size == @flats.size, details.size == @details.size, out.size == @size()
  claim out.size == @size()
  claim every i in 0..out.size { identical(out[i], (flats + details)[@slot(i)]) }

  var flat = 0
  for tile, is_flat in @is_flat {
    invariant flat == flat_count(@is_flat[..tile])
    invariant every i in 0..min(tile_size * tile, out.size) {
      identical(out[i], (flats + details)[@slot(i)])
    }

    if is_flat {
      out.chunk(tile, tile_size).fill(flats[flat])
      flat += 1
    } else {
      out.chunk_up_to(tile, tile_size).copy_from(details.chunk_up_to(tile - flat, tile_size))
    }
  }
}

pub fn Band.pixels(self) -> List<Pixel> {
  claim result.size == @size() and every i, own in result { own == @pixel(i) }

  var all = List.filled(@size(), Pixel { color: Rgb.unpack(0), alpha: 0 })
  @lay_out(@flats, @details, edit all)
  all
}

// The pixel in a column and row, if that's in the picture.
pub spec fn Picture.pixel(self, x: Int, y: Int) -> Pixel? {
  if not (0 <= x < @canvas.width and 0 <= y < @canvas.height) { return none }
  band = try @bands.get(y / @canvas.band_height())
  i = y % @canvas.band_height() * @canvas.width + x
  if 0 <= i < band.details.size + tile_size * band.flats.size { band.pixel(i) } else { none }
}

pub fn Picture.pixels(self) -> List<Pixel> { @bands.flat_map(band => band.pixels()) }
