// Writes one block of a deflate stream, with codes of its own.
import cursor/low_bits
import ./deflate_format {
  Checksum, Span, end_of_block, first_length_symbol, max_distance, max_length, width_order,
}

// Some of a stream. It ends on a whole byte, so segments can be made separately and then joined.
pub data Segment { bytes: List<u8>, checksum: Checksum }

// What goes before the first segment.
pub const stream_start: [u8; 2] = [0x78, 0x01]

// What goes after the last: an empty final block, and the checksum of them all.
pub fn stream_end(all: Checksum) -> List<u8> {
  concat([[1, 0, 0, 0xff, 0xff], all.value().be_bytes()])
}

pub const literal_symbols = 286
pub const distance_symbols = 30

// Four codes of this width can be written at once.
pub const max_width = 14

// Returns the widths of a Huffman code in which every symbol can be written, even if its count
// is 0.
pub fn widths_for(counts: [Int]) -> List<u8> {
  var least = 1 + (counts.sum() >> max_width)
  loop {
    widths = huffman_widths(counts.map(count => max(count, least)))
    if widths.all(width => width <= max_width) { return widths }
    least *= 2
  }
}

// The leaves are sorted, and the joins are made in order too, so the lightest is first in one of
// them.
fn huffman_widths(counts: [Int]) -> List<u8> {
  var order = List.filled_by(counts.size, symbol => symbol)
  order.sort_by_int(symbol => counts[symbol])
  var weights = order.map(symbol => counts[symbol]), parents = List.filled(2 * counts.size - 1, 0)
  var leaf = 0, join = counts.size
  while weights.size < parents.size {
    var weight = 0
    for _ in 0..2 {
      is_leaf = leaf < counts.size and (join == weights.size or weights[leaf] <= weights[join])
      edit lightest = if is_leaf { leaf } else { join }
      weight += weights[lightest]
      parents[lightest] = weights.size
      lightest += 1
    }

    weights.push(weight)
  }

  var depths = List.filled(parents.size, u8(0)), widths = List.filled(counts.size, u8(0))
  for node in reverse 0..parents.size - 1 { depths[node] = depths[parents[node]] + 1 }
  for i, symbol in order { widths[symbol] = depths[i] }
  widths
}

// Some bits, first bit lowest.
pub data Code { bits: u32, width: Width }

type Width = u32 where it <= 32

pub inline fn Code.then(self, later: Code) -> Code {
  Code { bits: @bits | (later.bits << @width), width: @width + later.width }
}

pub data Codes { literals: List<Code>, distances: List<Code> }

pub fn Codes.of(literal_widths: [u8], distance_widths: [u8]) -> Codes {
  Codes { literals: codes_of(literal_widths), distances: codes_of(distance_widths) }
}

fn codes_of(widths: [u8]) -> List<Code> {
  codes = deflate_format.codes(widths) else panic("the widths are those of a code")
  List.filled_by(widths.size, symbol => Code { bits: u32(codes[symbol]), width: widths[symbol] })
}

pub fn symbol_for(number: Int, spans: [Span]) -> Int {
  spans[1..].partition_point(span => span.start <= number)
}

const length_symbols: List<u8> =
  List.filled_by(max_length + 1, length => u8(symbol_for(length, deflate_format.lengths)))

fn with_extra_bits(code: Code, number: Int, span: Span) -> Code {
  code.then(Code { bits: u32(number - span.start), width: u32(span.extra_bits) })
}

pub fn Codes.length(self, length: Int) -> Code {
  symbol = Int(length_symbols[length])
  with_extra_bits(@literals[first_length_symbol + symbol], length, deflate_format.lengths[symbol])
}

pub fn Codes.distance(self, distance: Int) -> Code {
  require 1 <= distance <= max_distance

  symbol = symbol_for(distance, deflate_format.distances)
  with_extra_bits(@distances[symbol], distance, deflate_format.distances[symbol])
}

// Where the next bits go in a buffer. The first `count` of them are waiting in `word`.
pub data Pen { at: Int = 0, word: u64 = 0, count: Int = 0 }

// A buffer needs this much room beyond the bits of the block's own bytes.
pub const block_overhead = 200

pub inline fn Pen.put_bits(edit self, edit out: [u8], bits: u64, width: Int) {
  @word |= bits << @count
  @count += width
  low_bits.flush_bytes(edit out, edit @at, edit @word, edit @count)
}

pub inline fn Pen.put(edit self, edit out: [u8], code: Code) {
  @put_bits(edit out, code.bits, code.width)
}

pub fn Pen.position(self) -> Int { 8 * @at + @count }

// Begins a block that isn't the last. Each of its codes' widths is written in four bits.
pub fn begin_block(codes: Codes, edit out: [u8]) -> Pen {
  var pen = Pen {}
  pen.put_bits(edit out, 0b100, 3)
  pen.put_bits(edit out, literal_symbols - 257, 5)
  pen.put_bits(edit out, distance_symbols - 1, 5)
  pen.put_bits(edit out, 19 - 4, 4)
  for symbol in width_order {
    pen.put_bits(edit out, if symbol < 16 { 4 } else { 0 }, 3)
  }

  for code in codes.literals + codes.distances { pen.put(edit out, width_codes[code.width]) }
  pen
}

const width_codes = codes_of([4; 16])

// Writes a repeat of at least 3 bytes, in as many pieces as it takes.
pub inline fn Pen.put_repeat(edit self, edit out: [u8], codes: Codes, length: Int, distance: Code) {
  var left = length
  longest = codes.literals[literal_symbols - 1]
  while left > 0 {
    own = if left >= max_length + 3 {
      max_length
    } else if left > max_length {
      left - 3
    } else {
      left
    }

    code = if own == max_length { longest } else { codes.length(own) }
    @put_bits(
      edit out,
      u64(code.bits) | (u64(distance.bits) << code.width),
      code.width + distance.width,
    )
    left -= own
  }
}

// An empty stored block follows, to reach a whole byte.
pub fn end_block(codes: Codes, pen: Pen, edit out: List<u8>) {
  var own = copy pen
  own.put(edit out, codes.literals[end_of_block])
  own.put_bits(edit out, 0, 3)
  own.put_bits(edit out, 0, (8 - own.count) % 8)
  own.put_bits(edit out, 0xffff_0000, 32)
  out.truncate(own.at)
}
