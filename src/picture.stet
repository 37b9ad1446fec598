// A picture in memory, whether it's the artwork, a mask or a preview.
import masks
import ./color { Rgb }

// An alpha of 0 is transparent, and 255 is opaque.
pub data Pixel { color: Rgb, alpha: u8 }

// Dots per meter, or only their ratio if `unit` is 0. It sets the size of the print.
pub data Resolution { across: u32, down: u32, unit: u8 }

// PNG's own limit.
pub type Side = Int where 1 <= it < 1 << 31

pub data Canvas { width: Side, height: Side, resolution: Resolution? = none }

// A picture is worked on in bands of whole rows, each about the size of a core's cache.
pub fn Canvas.band_height(self) -> Size { max(1, (1 << 17) / @width) }

pub fn Canvas.band_count(self) -> Size { Int(@height).ceil_div(@band_height()) }

pub fn Canvas.rows_in(self, band: Size) -> Size {
  min(@band_height(), @height - band * @band_height())
}

pub const tile_size = 64

// A band's pixels go row by row from the top left, in tiles. A tile that's all one pixel is kept as
// just that one, in `flats`. The others are in `details`, and so is a last tile that's short.
pub data Band { is_flat: List<Bool> = [], flats: List<Pixel> = [], details: List<Pixel> = [] }

pub data Picture { canvas: Canvas, bands: List<Band> }

// `samples` has each pixel's red, green, blue and alpha. A tile that's all transparent counts as
// flat, whatever colors it hides.
pub simd fn Band.of(samples: [u8]) -> Band {
  var band = Band {}, detailed = samples.size / 4 % tile_size
  for tile in 0..samples.size / (4 * tile_size) {
    own = samples[4 * tile_size * tile..][..4 * tile_size]
    var differences = [u32(0); 16], bits = [u32(0); 16]
    for row in 0..tile_size / 16 {
      for k in 0..16 {
        differences[k] |= own.load_le32(64 * row + 4 * k) ^ own.load_le32(0)
        bits[k] |= own.load_le32(64 * row + 4 * k)
      }
    }

    is_flat = masks.bitmask_x16(k => differences[k] != 0) == 0
      or masks.bitmask_x16(k => bits[k] >= 1 << 24) == 0
    band.is_flat.push(is_flat)
    if is_flat { band.flats.push(pixel_at(own, 0)) } else { detailed += tile_size }
  }

  if samples.size % (4 * tile_size) > 0 { band.is_flat.push(false) }
  band.details.reserve_exact(detailed)
  for tile, is_flat in band.is_flat {
    if is_flat { continue }
    own = samples.chunk_up_to(tile, 4 * tile_size)
    for i in 0..own.size / 4 { band.details.push(pixel_at(own, i)) }
  }

  band
}

inline fn pixel_at(samples: [u8], i: Size) -> Pixel {
  color = Rgb { red: samples[4 * i], green: samples[4 * i + 1], blue: samples[4 * i + 2] }
  Pixel { color, alpha: samples[4 * i + 3] }
}

pub fn Band.size(self) -> Size { @details.size + tile_size * @flats.size }

// Given a value for each of `flats` and of `details`, this lays out one for each pixel.
pub inline fn Band.lay_out<T: Plain>(self, flats: [T], details: [T], edit out: [T]) {
  require flats.size == @flats.size, details.size == @details.size, out.size == @size()

  var flat = 0
  for tile, is_flat in @is_flat {
    if is_flat {
      out.chunk(tile, tile_size).fill(flats[flat])
      flat += 1
    } else {
      out.chunk_up_to(tile, tile_size).copy_from(details.chunk_up_to(tile - flat, tile_size))
    }
  }
}

pub fn Picture.pixels(self) -> List<Pixel> {
  @bands.flat_map(band => {
    var own = List.filled(band.size(), Pixel { color: Rgb.unpack(0), alpha: 0 })
    band.lay_out(band.flats, band.details, edit own)
    own
  })
}
