// Numbers the members of a set from 0, in order, where they're a few of many possible values.
//
// A table with an entry for each value would be too large for the processor's cache, and a search
// or a hash would be slow for millions of lookups. So each value gets one bit, in words of 64, and
// each word has a count of the bits that are set before it. A member's number is its word's count,
// plus the bits that are set below its own.

pub type Numbering { pub readonly size: Size, words: List<u64>, count_before: List<u32> }

// How many words it takes to have a bit for each value below `end`.
pub fn words_for(end: Size) -> Size { end.ceil_div(64) }

// Sets a value's bit if it `is_member`, which needs no branch.
pub inline fn mark(edit words: [u64], value: u32, is_member: Bool = true) {
  words[value / 64] |= u64(is_member) << (value % 64)
}

// The members are the values that were marked.
pub fn Numbering.of(take words: List<u64>) -> Numbering {
  var size = 0, count_before = List.filled(words.size, u32(0))
  for i, word in words {
    count_before[i] = u32(size)
    size += word.count_ones()
  }

  Numbering { size, words, count_before }
}

// Visits the members in order.
pub inline fn Numbering.each(self, visit: fn(u32)) {
  for i, word in @words {
    var rest = word
    while rest != 0 {
      visit(u32(64 * i + rest.trailing_zeros()))
      rest &= rest - 1
    }
  }
}

// This is `find` for claims, which can't call what might panic.
pub spec fn Numbering.number_of(self, value: u32) -> Int? {
  opaque

  (word, bit) = (try @words.get(value / 64), u64(1) << (value % 64))
  if (word & bit) == 0 { return none }
  Int(try @count_before.get(value / 64)) + (word & (bit - 1)).count_ones()
}

// Returns a value's number, if it's a member.
pub inline fn Numbering.find(self, value: u32) -> Size? {
  claim result == @number_of(value)

  (word, bit) = (@words[value / 64], u64(1) << (value % 64))
  if (word & bit) == 0 { return none }
  Int(@count_before[value / 64]) + (word & (bit - 1)).count_ones()
}
