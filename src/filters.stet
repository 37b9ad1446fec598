// PNG's filters. Each byte is stored as its difference from a guess, which is made from the bytes
// of the pixels to the left and above.

// `step` is the size of a pixel in whole bytes. This returns false if there's no such filter.
pub fn undo(filter: u8, edit row: [u8], above: [u8], step: Size) -> Bool {
  require row.size == above.size, row.size % step == 0

  match filter {
    0 => {}
    2 => add_above(edit row, above)
    1 | 3 | 4 => match step {
      1 => undo_sideways<1>(filter, edit row, above)
      2 => undo_sideways<2>(filter, edit row, above)
      3 => undo_sideways<3>(filter, edit row, above)
      4 => undo_sideways<4>(filter, edit row, above)
      6 => undo_sideways<6>(filter, edit row, above)
      8 => undo_sideways<8>(filter, edit row, above)
      else => panic("a pixel has up to four samples, of one or two bytes")
    }
    else => return false
  }

  true
}

simd fn add_above(edit row: [u8], above: [u8]) {
  require row.size == above.size

  for i in 0..row.size { row[i] +%= above[i] }
}

simd fn undo_sideways<n>(filter: u8, edit row: [u8], above: [u8]) {
  match filter {
    1 => undo_with<n>(edit row, above, false, (left, _, _) => left)
    3 => undo_with<n>(edit row, above, true, (left, up, _) => u8((Int(left) + up) / 2))
    else => undo_with<n>(edit row, above, true, paeth)
  }
}

// Whichever of the three is nearest to left + up - corner, worked out without a branch.
inline fn paeth(left: u8, up: u8, corner: u8) -> u8 {
  (low, high, pivot) =
    (min(Int(left), Int(up)), max(Int(left), Int(up)), 3 * Int(corner) - up - left)
  first = corner +% u8.wrap((low - corner) & ((high - pivot - 1) >> 63))
  first +% u8.wrap((high - first) & ((pivot - low - 1) >> 63))
}

// How many pixels are tested at once for being flat.
const stretch = 32

// Each pixel waits for the one to its left. But in flat artwork most stretches only repeat that
// pixel, which shows in differences of zero, under the same pixels if the guess `looks_up`.
inline fn undo_with<n>(edit row: [u8], above: [u8], looks_up: Bool, guess: fn(u8, u8, u8) -> u8) {
  var left = [u8(0); n], corner = [u8(0); n]
  for start in 0..row.size by stretch * n {
    end = min(start + stretch * n, row.size)
    edit own = row[start..end]
    up = above[start..end]
    if start > 0 and own.size == stretch * n {
      var changes: u8 = 0
      for i in 0..stretch * n { changes |= own[i] }
      if looks_up and changes == 0 {
        for i in 0..stretch * n { changes |= up[i] ^ above[start - n + i] }
        for k in 0..n { changes |= left[k] ^ corner[k] }
      }

      if changes == 0 {
        for x in 0..stretch { own[n * x..n * x + n].copy_from(left) }
        continue
      }
    }

    for x in 0..own.size / n {
      for k in 0..n {
        left[k] = own[n * x + k] +% guess(left[k], up[n * x + k], corner[k])
        (own[n * x + k], corner[k]) = (left[k], up[n * x + k])
      }
    }
  }
}
