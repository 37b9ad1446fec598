// A simple compressor, to make streams for tests. It takes the first match that it finds, and
// writes one block with the fixed codes.
import cursor/low_bits { Writer }
import ./deflate_format { Span, end_of_block, first_length_symbol, max_distance, max_length }

const literal_widths = deflate_format.fixed_literal_widths
const literal_codes = deflate_format.codes(literal_widths) else panic("the fixed codes are valid")

const distance_codes =
  deflate_format.codes(deflate_format.fixed_distance_widths) else panic("the fixed codes are valid")

const hash_bits = 14
const min_length = 4

pub fn compress(bytes: [u8]) -> List<u8> {
  var out = Writer.append_to([0x78, 0x01])
  out.put(0b011, 3)  // This is the last block, and it has the fixed codes.

  // Where four bytes with each hash were last seen.
  var last_seen = List.filled(1 << hash_bits, -max_distance - 1)
  var at = 0
  while at < bytes.size {
    if at + min_length <= bytes.size {
      hash = (bytes.load_le32(at) *% 0x9e37_79b1) >> (32 - hash_bits)
      from = replace(edit last_seen[hash], at)
      if at - from <= max_distance and bytes.load_le32(from) == bytes.load_le32(at) {
        length = match_length(bytes[from..], bytes[at..].first_items(max_length))
        put_match(edit out, length, at - from)
        at += length
        continue
      }
    }

    put_symbol(edit out, bytes[at])
    at += 1
  }

  put_symbol(edit out, end_of_block)
  var stream = out.finish()
  stream.put_be32(deflate_format.Checksum.of(bytes).value())
  stream
}

fn match_length(earlier: [u8], wanted: [u8]) -> Int {
  var length = 0
  while length + 8 <= wanted.size and earlier.load_le64(length) == wanted.load_le64(length) {
    length += 8
  }

  while length < wanted.size and earlier[length] == wanted[length] { length += 1 }
  length
}

inline fn put_symbol(edit out: Writer, symbol: Int) {
  out.put(literal_codes[symbol], literal_widths[symbol])
}

const length_symbols = symbols_up_to(max_length, deflate_format.lengths)
const distance_symbols = symbols_up_to(max_distance, deflate_format.distances)

// Returns the symbol of each number, at that number's position.
fn symbols_up_to(largest: Int, spans: [Span]) -> List<u8> {
  List.filled_by(largest + 1, n => u8(spans[1..].partition_point(span => span.start <= n)))
}

fn put_match(edit out: Writer, length: Int, distance: Int) {
  (length_symbol, distance_symbol) = (length_symbols[length], distance_symbols[distance])
  put_symbol(edit out, first_length_symbol + Int(length_symbol))
  put_extra_bits(edit out, length, deflate_format.lengths[length_symbol])
  out.put(distance_codes[distance_symbol], deflate_format.fixed_distance_widths[distance_symbol])
  put_extra_bits(edit out, distance, deflate_format.distances[distance_symbol])
}

fn put_extra_bits(edit out: Writer, number: Int, span: Span) {
  out.put(number - span.start, span.extra_bits)
}
