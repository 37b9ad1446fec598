// Compresses rows of a mask. Where the artwork is flat, they repeat the byte before or the row
// above. Where it's grainy, they have few repeats but only a few common values, which get short
// codes.
import masks
import ./deflate_format { Checksum, max_distance, max_length }
import ./huffman_write { Code, Codes, Segment, distance_symbols, literal_symbols, symbol_for }

// Repeats are only looked for in whole groups of this many bytes.
const group = 32

// A distance of 0 means that the bytes are written out.
data Stretch { size: Size, distance: Size }

inline fn repeats(bytes: [u8], at: Size, distance: Size) -> Bool {
  if not 0 < distance <= min(at, max_distance) { return false }
  (own, earlier) = (bytes[at..at + group], bytes[at - distance..at - distance + group])
  masks.bitmask_x32(k => own[k] != earlier[k]) == 0
}

// Also counts a sample of the bytes that are to be written out.
simd fn stretches_of(
  bytes: [u8],
  stride: Size,
  edit counts: [Int; literal_symbols],
) -> List<Stretch> {
  var all = List<Stretch>(), start = 0, distance = 0
  for at in 0..bytes.size - group + 1 by group {
    if repeats(bytes, at, distance) { continue }

    own = if repeats(bytes, at, 1) { 1 } else if repeats(bytes, at, stride) { stride } else { 0 }
    if own == 0 {
      for byte in [bytes[at + 3], bytes[at + 14], bytes[at + 25]] { counts[byte] += group / 3 }
    }

    if own != distance {
      all.push(Stretch { size: at - start, distance })
      (start, distance) = (at, own)
    }
  }

  all.push(Stretch { size: bytes.size / group * group - start, distance })
  all.push(Stretch { size: bytes.size % group, distance: 0 })
  all
}

// `stride` is the size of a row.
pub simd fn compress(bytes: [u8], stride: Size) -> Segment {
  var counts = [0; literal_symbols], distance_counts = [0; distance_symbols], most_bytes = 0
  stretches = stretches_of(bytes, stride, edit counts)
  for own in stretches {
    if own.distance == 0 {
      most_bytes += 2 * own.size
      continue
    }

    most_bytes += 6 * (2 + own.size / max_length)
    counts[literal_symbols - 1] += own.size / max_length
    counts[257 + symbol_for(own.size % max_length, deflate_format.lengths)] += 1
    distance_counts[symbol_for(own.distance, deflate_format.distances)] += 1 + own.size / max_length
  }

  codes = Codes.of(huffman_write.widths_for(counts), huffman_write.widths_for(distance_counts))
  (beside, above) = (codes.distance(1), codes.distance(stride.clamp(1, max_distance)))
  var literals = [u16(0); 256], widths: [Narrow; 256] = [0; 256]
  for byte in 0..256 {
    (literals[byte], widths[byte]) =
      (u16(codes.literals[byte].bits), Narrow(codes.literals[byte].width))
  }

  var out = List.filled(most_bytes + huffman_write.block_overhead, u8(0))
  var pen = huffman_write.begin_block(codes, edit out), at = 0
  for own in stretches {
    if own.distance > 0 {
      pen.put_repeat(edit out, codes, own.size, if own.distance == 1 { beside } else { above })
    } else {
      written = bytes[at..at + own.size]
      for i in 0..written.size / 4 {
        var bits: u64 = 0, width = 0
        for byte in written[4 * i..4 * i + 4] {
          bits |= u64(literals[byte]) << width
          width += widths[byte]
        }

        pen.put_bits(edit out, bits, width)
      }

      for byte in written.last_items(written.size % 4) { pen.put(edit out, codes.literals[byte]) }
    }

    at += own.size
  }

  huffman_write.end_block(codes, pen, edit out)
  Segment { bytes: out, checksum: Checksum.of(bytes) }
}

type Narrow = u8 where it <= huffman_write.max_width
