// A picture in memory, whether it's the artwork, a mask or a preview.
import ./color { Rgb }

// An alpha of 0 is transparent, and 255 is opaque.
pub data Pixel { color: Rgb, alpha: u8 }

// Dots per meter, or only their ratio if `unit` is 0. It sets the size of the print.
pub data Resolution { across: u32, down: u32, unit: u8 }

// PNG's own limit.
pub type Side = Int where 1 <= it < 1 << 31

pub data Canvas { width: Side, height: Side, resolution: Resolution? = none }

// The pixels go row by row from the top left.
pub data Picture { canvas: Canvas, pixels: List<Pixel> }
