// Sorts the pixels of some masks into kinds that have the same coverage on every screen.
import ./press { Coverage }

// `kinds` has a number for each pixel, and `examples` has a pixel of each kind. Two kinds may be
// alike, since only the recent ones are remembered.
pub data Spots { kinds: List<u32>, examples: List<u32> }

// Each pixel has a kind, and has the same coverages as that kind's example.
pub spec fn Spots.is_right(self, masks: [[Coverage]], size: Int) -> Bool {
  @kinds.size == size
    and (every example in @examples { example < size })
    and every i, kind in @kinds {
      kind < @examples.size and is_alike(masks, i, @examples[kind])
    }
}

pub spec fn is_alike(masks: [[Coverage]], first: Int, second: Int) -> Bool {
  every mask in masks { mask.get(first) == mask.get(second) }
}

// Pixels are taken this many at a time, so that a flat stretch can be passed over.
const row_size = 32

const slot_bits = 13

// `kind` is one more than the kind that was last seen with this key, or 0.
data Slot { key: u64, kind: u32 }

// A key has room for eight screens, or for four and a pixel's kind on the screens before them.
pub fn sort(masks: [[Coverage]], size: Size) -> Spots {
  require every mask in masks { mask.size == size }
  claim result.is_right(masks, size)

  var spots = split(masks.first_items(8), [], size)
  for round in 0..(masks.size - 8).ceil_div(4) {
    invariant spots.is_right(masks.first_items(8 + 4 * round), size)

    first = 8 + 4 * round
    spots = split(masks[first..].first_items(4), spots.kinds, size)
  }

  spots
}

// `earlier` is empty for the first screens.
simd fn split(masks: [[Coverage]], earlier: [u32], size: Size) -> Spots {
  proved require fits_key(masks, earlier, size)
  claim result.is_right(masks, size)
  claim every i, kind in result.kinds { earlier.get(i) == earlier.get(result.examples[kind]) }

  var kinds = List.filled(size, u32(0)), examples = List<u32>()
  var memory = List.filled(1 << slot_bits, Slot { key: 0, kind: 0 })
  edit slots = memory[..1 << slot_bits]
  for row in 0..size.ceil_div(row_size) {
    invariant kinds.size == size and every example in examples { example < size }
    invariant every i in 0..min(row * row_size, size) {
      has_key(kinds[i], key_of(masks, earlier, i), masks, earlier, examples)
    }

    invariant every slot in slots {
      slot.kind == 0 or has_key(slot.kind - 1, slot.key, masks, earlier, examples)
    }

    start = row * row_size
    count = min(row_size, size - start)
    if start > 0 and count == row_size and earlier.is_empty() and is_flat(masks, start - 1) {
      prove every i in start..start + row_size {
        key_of(masks, earlier, i) == key_of(masks, earlier, start - 1)
      } by {
        keys_differ(masks, earlier, i, start - 1)
      }

      kind = copy kinds[start - 1]
      kinds[start..start + row_size].fill(kind)
      continue
    }

    keys = keys_at(masks, earlier, start, count)
    edit own = kinds[start..start + count]
    for k, key in keys[..count] {
      invariant every i in 0..start + k {
        has_key(kinds[i], key_of(masks, earlier, i), masks, earlier, examples)
      }

      invariant every slot in slots {
        slot.kind == 0 or has_key(slot.kind - 1, slot.key, masks, earlier, examples)
      }

      edit slot = slots[Int((key *% 0x9e37_79b9_7f4a_7c15) >> (64 - slot_bits))]
      if slot.key != key or slot.kind == 0 {
        examples.push(u32(start + k))
        slot = Slot { key, kind: u32(examples.size) }
      }

      own[k] = slot.kind - 1
    }
  }

  prove every i, kind in kinds {
    is_alike(masks, i, examples[kind]) and earlier.get(i) == earlier.get(examples[kind])
  } by {
    keys_differ(masks, earlier, i, examples[kind])
  }

  Spots { kinds, examples }
}

spec fn fits_key(masks: [[Coverage]], earlier: [u32], size: Int) -> Bool {
  (every mask in masks { mask.size == size })
    and if earlier.size == 0 {
      size == 0 or masks.size <= 8
    } else {
      earlier.size == size and masks.size <= 4
    }
}

// A pixel's earlier kind and its coverages, as the digits of one number.
spec fn key_of(masks: [[Coverage]], earlier: [u32], i: Int) -> Int {
  claim 0 <= result < (if earlier.size == 0 { 1 } else { 1 << 32 }) << (8 * masks.size)

  if masks.size == 0 { return earlier.get(i) else 0 }
  256 * key_of(masks[..masks.size - 1], earlier, i) + (masks[masks.size - 1].get(i) else 0)
}

spec fn has_key(kind: Int, key: Int, masks: [[Coverage]], earlier: [u32], examples: [u32]) -> Bool {
  0 <= kind < examples.size and key_of(masks, earlier, examples[kind]) == key
}

proof fn keys_differ(masks: [[Coverage]], earlier: [u32], i: Int, j: Int) {
  require 0 <= i, 0 <= j, every mask in masks { i < mask.size and j < mask.size }
  require earlier.size == 0 or (i < earlier.size and j < earlier.size)
  claim (key_of(masks, earlier, i) == key_of(masks, earlier, j))
    == (is_alike(masks, i, j) and earlier.get(i) == earlier.get(j))

  if masks.size > 0 { keys_differ(masks[..masks.size - 1], earlier, i, j) }
}

// Returns whether a whole row of pixels is like the one before it.
inline fn is_flat(masks: [[Coverage]], before: Size) -> Bool {
  claim if result {
    every k in 0..row_size + 1 { is_alike(masks, before + k, before) }
  }

  var changes = [u8(0); row_size]
  for at, mask in masks {
    invariant every k in 0..row_size {
      changes[k] != 0 or is_alike(masks[..at], before + k + 1, before + k)
    }

    own = mask[before..before + 1 + row_size]
    for k in 0..row_size { changes[k] |= own[k] ^ own[k + 1] }
  }

  changes == [0; row_size]
}

inline fn keys_at(
  masks: [[Coverage]],
  earlier: [u32],
  start: Size,
  count: Size,
) -> [u64; row_size] {
  proved require count <= row_size and masks.size <= if earlier.size == 0 { 8 } else { 4 }
  claim every k in 0..count { result[k] == key_of(masks, earlier, start + k) }

  var keys = [u64(0); row_size]
  if not earlier.is_empty() {
    for k in 0..count { keys[k] = earlier[start + k] }
  }

  for at, mask in masks {
    invariant every k in 0..count { keys[k] == key_of(masks[..at], earlier, start + k) }

    var own = [u8(0); row_size]
    if count == row_size {
      own.copy_from(mask[start..start + row_size])
    } else {
      own[..count].copy_from(mask[start..start + count])
    }

    for k in 0..row_size { keys[k] = (keys[k] <<% 8) | u64(own[k]) }
  }

  keys
}
