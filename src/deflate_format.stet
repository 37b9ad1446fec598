// What the reader and the writer of zlib streams share (RFC 1950 and RFC 1951).

pub const end_of_block = 256
pub const first_length_symbol = 257
pub const max_length = 258
pub const max_distance = 32_768

// A symbol stands for the numbers from `start` on, and `extra_bits` bits after it say which.
pub data Span { start: Int, extra_bits: Int }

pub const lengths: List<Span> = spans(28, 3, 4) + [Span { start: max_length, extra_bits: 0 }]
pub const distances: List<Span> = spans(30, 1, 2)

// The first two groups of symbols have no extra bits, and each later group has one more.
fn spans(count: Int, first: Int, group_size: Int) -> List<Span> {
  var all = List<Span>(), start = first
  for symbol in 0..count {
    extra_bits = max(symbol / group_size - 1, 0)
    all.push(Span { start, extra_bits })
    start += 1 << extra_bits
  }

  all
}

// The widths in bits of the codes for a block that doesn't bring its own.
pub const fixed_literal_widths: List<u8> = List.filled_by(288, fixed_literal_width)
pub const fixed_distance_widths: List<u8> = List.filled(32, 5)

table fixed_literal_width(symbol: Int) -> u8 {
  144..=255 => 9
  256..=279 => 7
  else      => 8
}

// Returns each symbol's Huffman code, first bit lowest, or none if there are too many short codes
// to tell apart. A width of 0 means that the symbol is unused.
pub fn codes(widths: [u8]) -> List<Int>? {
  var all = List.filled(widths.size, 0), next = 0
  for width in 1..=15 {
    next *= 2
    for symbol, own_width in widths {
      if own_width != width { continue }
      if next >= 1 << width { return none }
      for bit in 0..width { all[symbol] = 2 * all[symbol] + ((next >> bit) & 1) }
      next += 1
    }
  }

  all
}

// The Adler-32 checksum.
pub fn checksum(bytes: [u8]) -> u32 {
  var low = 1, high = 0
  for chunk in bytes.chunks(1 << 16) {
    for byte in chunk {
      low += byte
      high += low
    }

    (low, high) = (low % 65_521, high % 65_521)
  }

  u32(high * 65_536 + low)
}

expect checksum("Wikipedia") == 0x11e6_0398
expect codes([2, 1, 3, 3]) == [0b01, 0b0, 0b011, 0b111] and codes([1, 1, 2]) is none
expect lengths[27] == Span { start: 227, extra_bits: 5 }
expect distances[29] == Span { start: 24_577, extra_bits: 13 }
