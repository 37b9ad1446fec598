// Tables that turn the next bits of a deflate stream into what they stand for.
import ./deflate_format { Span, end_of_block, first_length_symbol }

// A step is packed into one word, so that it takes one load. From the lowest byte up, it has the
// number of bits that it takes, a count of literals, the width of its code alone, and its kind. The
// upper half has up to four literals, or the number that its extra bits are added to.
pub type Step = u64

pub const number_kind = 1
pub const end_kind = 2

// This is also the step of a code that's too long for the table.
pub const no_step: Step = 0

fn step(width: Int, literals: Int, extra_bits: Int, kind: Int, value: Int) -> Step {
  u64((width + extra_bits) | (literals << 8) | (width << 16) | (kind << 24) | (value << 32))
}

pub inline fn width_of(own: Step) -> Int { Int(own & 63) }
pub inline fn literal_count(own: Step) -> Int { Int((own >> 8) & 7) }
pub inline fn kind_of(own: Step) -> Int { Int((own >> 24) & 3) }
pub inline fn literals_of(own: Step) -> u32 { u32(own >> 32) }

pub inline fn number_of(own: Step, bits: u64) -> Int {
  Int(own >> 32) + Int(u16.wrap((bits & ((u64(1) << width_of(own)) - 1)) >> ((own >> 16) & 15)))
}

pub type Alphabet = literals | distances | widths

fn step_of(alphabet: Alphabet, symbol: Int, width: Int) -> Step {
  span: Span? = match alphabet {
    :widths => Span { start: symbol, extra_bits: 0 }
    :distances => deflate_format.distances.get(symbol)
    :literals if symbol < end_of_block => return step(width, 1, 0, 0, symbol)
    :literals if symbol == end_of_block => return step(width, 0, 0, end_kind, 0)
    :literals => deflate_format.lengths.get(symbol - first_length_symbol)
  }

  if span is some(own) { step(width, 0, own.extra_bits, number_kind, own.start) } else { no_step }
}

data LongCode { code: u16, mask: u16, step: Step }

// `steps` has an entry for every way that the next bits can go. Longer codes are rare, and are
// searched for, from the shortest up.
pub data Decoder<n> { steps: [Step; n], long_codes: List<LongCode> = [] }

// Returns false if there are too many short codes to tell apart.
pub fn Decoder.load<n>(edit self, alphabet: Alphabet, widths: [u8]) -> Bool {
  codes = deflate_format.codes(widths) else return false
  @steps.fill(no_step)
  @long_codes.clear()
  for symbol, width in widths {
    if width == 0 { continue }
    (own, period) = (step_of(alphabet, symbol, width), 1 << Int(width))
    if period > n {
      @long_codes.push(LongCode { code: u16(codes[symbol]), mask: u16(period - 1), step: own })
    } else {
      for at in codes[symbol]..n by period { @steps[at] = own }
    }
  }

  @long_codes.sort_by(long => long.mask)
  true
}

// Lets a step have as many as four literals, if all their codes are in its bits.
pub fn Decoder.join_literals<n>(edit self) {
  // A step only looks at earlier ones, so going backward it finds them as they were.
  for at in reverse 0..n {
    var joined = @steps[at]
    while 1 <= literal_count(joined) <= 3 {
      next = @steps[at >> width_of(joined)]
      if literal_count(next) == 0 or 1 << (width_of(joined) + width_of(next)) > n { break }
      joined += (next & 0xffff) + (u64(literals_of(next)) << (32 + 8 * literal_count(joined)))
    }

    @steps[at] = joined
  }
}

pub inline fn Decoder.next<n>(self, bits: u64) -> Step {
  own = @steps[Int(bits % u64(n))]
  if own != no_step { own } else { long_step(@long_codes, u16.wrap(bits)) }
}

fn long_step(codes: [LongCode], bits: u16) -> Step {
  codes.first_where(long => (bits & long.mask) == long.code)?.step else no_step
}
