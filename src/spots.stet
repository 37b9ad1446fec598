// Sorts the pixels of some masks into kinds that have the same coverage on every screen.
import ./press { Coverage }

// `kinds` has a number for each pixel, and `examples` has a pixel of each kind. Two kinds may be
// alike, since only the recent ones are remembered.
pub data Spots { kinds: List<u32>, examples: List<u32> }

// Pixels are taken this many at a time, so that a flat stretch can be passed over.
const row_size = 32

const slot_bits = 13

// `kind` is one more than the kind that was last seen with this key, or 0.
data Slot { key: u64, kind: u32 }

// A key has room for eight screens, or for four and a pixel's kind on the screens before them.
pub fn sort(masks: [[Coverage]], size: Size) -> Spots {
  var spots = split(masks.first_items(8), [], size)
  for first in 8..masks.size by 4 {
    spots = split(masks[first..].first_items(4), spots.kinds, size)
  }

  spots
}

// `earlier` is empty for the first screens.
simd fn split(masks: [[Coverage]], earlier: [u32], size: Size) -> Spots {
  var kinds = List.filled(size, u32(0)), examples = List<u32>()
  var memory = List.filled(1 << slot_bits, Slot { key: 0, kind: 0 })
  edit slots = memory[..1 << slot_bits]
  for start in 0..size by row_size {
    count = min(row_size, size - start)
    if start > 0 and count == row_size and earlier.is_empty() and is_flat(masks, start - 1) {
      kind = copy kinds[start - 1]
      kinds[start..start + row_size].fill(kind)
      continue
    }

    keys = keys_at(masks, earlier, start, count)
    edit own = kinds[start..start + count]
    for k, key in keys[..count] {
      edit slot = slots[Int((key *% 0x9e37_79b9_7f4a_7c15) >> (64 - slot_bits))]
      if slot.key != key or slot.kind == 0 {
        examples.push(u32(start + k))
        slot = Slot { key, kind: u32(examples.size) }
      }

      own[k] = slot.kind - 1
    }
  }

  Spots { kinds, examples }
}

// Returns whether a whole row of pixels is like the one before it.
inline fn is_flat(masks: [[Coverage]], before: Size) -> Bool {
  var changes = [u8(0); row_size]
  for mask in masks {
    own = mask[before..before + 1 + row_size]
    for k in 0..row_size { changes[k] |= own[k] ^ own[k + 1] }
  }

  changes == [0; row_size]
}

inline fn keys_at(
  masks: [[Coverage]],
  earlier: [u32],
  start: Size,
  count: Size,
) -> [u64; row_size] {
  var keys = [u64(0); row_size]
  if not earlier.is_empty() {
    for k in 0..count { keys[k] = earlier[start + k] }
  }

  for mask in masks {
    var own = [u8(0); row_size]
    if count == row_size {
      own.copy_from(mask[start..start + row_size])
    } else {
      own[..count].copy_from(mask[start..start + count])
    }

    for k in 0..row_size { keys[k] = (keys[k] <<% 8) | u64(own[k]) }
  }

  keys
}
