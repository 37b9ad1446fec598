// What the reader and the writer of zlib streams share (RFC 1950 and RFC 1951).

pub const end_of_block = 256
pub const first_length_symbol = 257
pub const max_length = 258
pub const max_distance = 32_768

// A symbol stands for the numbers from `start` on, and `extra_bits` bits after it say which.
pub data Span { start: Int, extra_bits: Int }

pub const lengths: List<Span> = spans(28, 3, 4) + [Span { start: max_length, extra_bits: 0 }]
pub const distances: List<Span> = spans(30, 1, 2)

// The first two groups of symbols have no extra bits, and each later group has one more.
fn spans(count: Int, first: Int, group_size: Int) -> List<Span> {
  var all = List<Span>(), start = first
  for symbol in 0..count {
    extra_bits = max(symbol / group_size - 1, 0)
    all.push(Span { start, extra_bits })
    start += 1 << extra_bits
  }

  all
}

// The widths in bits of the codes for a block that doesn't bring its own.
pub const fixed_literal_widths: List<u8> = List.filled_by(288, fixed_literal_width)
pub const fixed_distance_widths: List<u8> = List.filled(32, 5)

table fixed_literal_width(symbol: Int) -> u8 {
  144..=255 => 9
  256..=279 => 7
  else      => 8
}

// Returns each symbol's Huffman code, first bit lowest, or none if there are too many short codes
// to tell apart. A width of 0 means that the symbol is unused.
pub fn codes(widths: [u8]) -> List<Int>? {
  var next = [0; 16], code = 0
  for width in widths { next[width] += 1 }
  for width in 1..=15 {
    code = 2 * code + replace(edit next[width], 2 * code)
    if code > 1 << width { return none }
  }

  widths.map(width => {
    if width == 0 { return 0 }
    next[width] += 1
    reversed(next[width] - 1) >> (16 - width)
  })
}

const reversed_bytes: List<Int> = List.filled_by(256, byte => {
  var mirrored = 0
  for bit in 0..8 { mirrored = 2 * mirrored + ((byte >> bit) & 1) }
  mirrored
})

fn reversed(code: Int) -> Int {
  256 * reversed_bytes[code % 256] + reversed_bytes[code / 256]
}

// The order in which a block gives the widths of the codes that its other widths are written in.
pub const width_order = [16, 17, 18, 0, 8, 7, 9, 6, 10, 5, 11, 4, 12, 3, 13, 2, 14, 1, 15]

pub const modulus = 65_521

// What some bytes add to an Adler-32 checksum: their `sum`, and `weighted` by how many bytes there
// are from each to the end. It can be worked out for each piece of a stream separately.
pub data Checksum { size: Size = 0, sum: Int = 0, weighted: Int = 0 }

pub fn Checksum.then(self, later: Checksum) -> Checksum {
  Checksum {
    size: @size + later.size,
    sum: (@sum + later.sum) % modulus,
    weighted: (@weighted + later.size % modulus * (@sum % modulus) + later.weighted) % modulus,
  }
}

pub fn Checksum.value(self) -> u32 {
  u32((@weighted + @size) % modulus * 65_536 + (@sum + 1) % modulus)
}

// Each of 32 lanes adds up its own bytes, in stretches that are short enough for 16 bits.
pub simd fn Checksum.of(bytes: [u8]) -> Checksum {
  var all = Checksum {}
  for part in bytes[..bytes.size / 512 * 512].chunks(64 * 512) {
    var sums = [u32(0); 32], weighted = [u32(0); 32]
    for stretch in 0..64 {
      invariant every k in 0..32 {
        sums[k] <= stretch * 4080 and weighted[k] <= stretch * 5_000_000
      }

      rows = part.slice(512 * stretch, 512 * stretch + 512) else break
      var own = [u16(0); 32], own_weighted = [u16(0); 32]
      for row in 0..16 {
        // Sixteen rows are few enough that these sums fit 16 bits.
        invariant every k in 0..32 { own[k] <= row * 255 and own_weighted[k] <= row * 4080 }

        for k in 0..32 {
          own[k] += rows[32 * row + k]
          own_weighted[k] += own[k]
        }
      }

      for k in 0..32 {
        weighted[k] += 16 * sums[k] + own_weighted[k]
        sums[k] += own[k]
      }
    }

    var own = Checksum { size: part.size }
    for k in 0..32 {
      own.sum += sums[k]
      own.weighted += 32 * Int(weighted[k]) - k * sums[k]
    }

    all = all.then(own)
  }

  var last = Checksum { size: bytes.size % 512 }
  for byte in bytes.last_items(last.size) {
    last.sum += byte
    last.weighted += last.sum
  }

  all.then(last)
}

expect Checksum.of("Wikipedia").value() == 0x11e6_0398
expect codes([2, 1, 3, 3]) == [0b01, 0b0, 0b011, 0b111] and codes([1, 1, 2]) is none
expect lengths[27] == Span { start: 227, extra_bits: 5 }
expect distances[29] == Span { start: 24_577, extra_bits: 13 }
