// Compresses rows of several color pictures that differ only in their palettes.
//
// A pixel is written as a copy of the last one of its kind, if that's in reach. So the pictures
// have the same bits, apart from the colors that have to be written out. Those all take the same
// room, so the bits are written once with gaps, and each picture fills in its own colors.
import masks
import ./color { Rgb }
import ./deflate_format { Checksum, max_distance }
import ./huffman_write { Code, Codes, Pen, Segment, distance_symbols, literal_symbols }

const byte_width = 10

// Copying one pixel is the commonest symbol, and copying as much as possible is next.
table literal_width(symbol: Int) -> u8 {
  0..=255                  => byte_width
  257                      => 1
  285                      => 3
  260 or 263 or 274 or 279 => 7
  else                     => 8
}

// The pixel before is the likeliest, and then those a few further back, or in the rows above.
table distance_weight(symbol: Int) -> Int {
  2                => 24
  0 or 1 or 3 or 5 => 1
  4..=10           => 6
  24..=29          => 4
  else             => 2
}

const codes = Codes.of(
  List.filled_by(literal_symbols, literal_width),
  huffman_write.widths_for(List.filled_by(distance_symbols, distance_weight)),
)

// The bits that copy one pixel from each distance, with their count in the top byte.
const copies: List<u32> = List.filled_by(max_distance + 1, distance => {
  code = codes.length(3).then(codes.distance(max(distance, 1)))
  code.bits | (code.width << 24)
})

// Where a kind's pixels are in the rows' bytes: the last one, how many, and their offsets added up.
data Uses { last: Int = -max_distance - 1, count: Int = 0, offsets: Int = 0 }

// A color that goes at a position in the bits.
data Gap { position: Int, kind: u32 }

// Longer repeats are only looked for in whole groups of this many pixels.
const group = 16

inline fn group_repeats(kinds: [u32], at: Size, distance: Size) -> Bool {
  (own, earlier) = (kinds[at..at + group], kinds[at - distance..at - distance + group])
  masks.bitmask_x16(k => own[k] != earlier[k]) == 0
}

// Returns how many of a row's pixels from `at` on, in whole groups, repeat those at a distance.
inline fn repeat_length(kinds: [u32], at: Size, end: Size, distance: Size) -> Size {
  var length = 0
  while at + length + group <= end and group_repeats(kinds, at + length, distance) {
    length += group
  }

  length
}

// `kinds` has a position in the palettes for each pixel. Each row is given PNG's filter byte of 0.
pub simd fn compress(kinds: [u32], width: Size, palettes: [List<Rgb>]) -> List<Segment> {
  stride = 1 + 3 * width
  (beside, above) = (codes.distance(3), codes.distance(min(stride, max_distance)))
  var uses = List.filled(palettes.first()?.size else 0, Uses {}), gaps = List<Gap>()
  var out = List.filled(huffman_write.block_overhead, u8(0))
  var pen = huffman_write.begin_block(codes, edit out)
  for y in 0..kinds.size / width {
    out.grow_to(pen.at + 4 * width + huffman_write.block_overhead, 0)
    pen.put(edit out, codes.literals[0])

    (start, end) = (y * width, (y + 1) * width)
    var at = start
    while at < end {
      offset = 3 * at + y + 1
      run = if at > start { repeat_length(kinds, at, end, 1) } else { 0 }
      if run > 0 {
        pen.put_repeat(edit out, codes, 3 * run, beside)
        uses[kinds[at]].add(offset, run)
        at += run
        continue
      }

      copied = if y > 0 and stride <= max_distance {
        repeat_length(kinds, at, min(end, at + 5 * group), width)
      } else {
        0
      }

      if copied > 0 {
        pen.put_repeat(edit out, codes, 3 * copied, above)
        for i, kind in kinds[at..at + copied] { uses[kind].add(offset + 3 * i, 1) }
        at += copied
        continue
      }

      singles = kinds[at..min(at + group, end)]
      for i, kind in singles {
        edit own = uses[kind]
        distance = offset + 3 * i - own.last
        own.add(offset + 3 * i, 1)
        if distance <= max_distance {
          pen.put_bits(edit out, copies[distance] & 0xff_ffff, copies[distance] >> 24)
        } else {
          gaps.push(Gap { position: pen.position(), kind })
          pen.put_bits(edit out, 0, 3 * byte_width)
        }
      }

      at += singles.size
    }
  }

  huffman_write.end_block(codes, pen, edit out)
  size = kinds.size / width * stride
  palettes.map(palette => Segment {
    bytes: filled_in(out, gaps, palette),
    checksum: checksum(uses, palette, size),
  })
}

// Adds `count` pixels in a row.
inline fn Uses.add(edit self, offset: Int, count: Int) {
  @last = offset + 3 * (count - 1)
  @count += count
  @offsets += count * offset + 3 * (count * (count - 1) / 2)
}

fn filled_in(bits: [u8], gaps: [Gap], palette: [Rgb]) -> List<u8> {
  var out = bits + [0; 8]
  literals = codes.literals[..256]
  for gap in gaps {
    Rgb { red, green, blue } = palette[gap.kind]
    own = literals[red].bits
      | (literals[green].bits << byte_width)
      | (literals[blue].bits << (2 * byte_width))
    at = gap.position / 8
    out.store_le64(at, out.load_le64(at) | (u64(own) << (gap.position % 8)))
  }

  out.truncate(bits.size)
  out
}

// The checksum follows from where each kind is used, so the pictures are never drawn in full.
fn checksum(uses: [Uses], palette: [Rgb], size: Size) -> Checksum {
  var sum = 0, weighted: i128 = 0
  for kind, own in uses {
    Rgb { red, green, blue } = palette[kind]
    total = Int(red) + green + blue
    sum += own.count * total
    weighted += (i128(own.count) * size - own.offsets) * total - own.count * (green + 2 * Int(blue))
  }

  Checksum { size, sum, weighted: Int(weighted % deflate_format.modulus) }
}
