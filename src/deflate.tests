import random
import ./inflate

fn expect_round_trip(bytes: [u8]) {
  expect inflate.decompress(compress(bytes), bytes.size) == bytes
}

test "any bytes read back" (bytes: List<u8>) { expect_round_trip(bytes) }

test "runs read back" (runs: [(u8, u8); 6]) {
  expect_round_trip(runs.flat_map(((byte, length)) => List.filled(2 * Int(length), byte % 4)))
}

test "a repeat reads back from either side of the farthest distance" {
  var rng = random.new(1)
  start = rng.bytes(300)
  expect_round_trip(start + List.filled(max_distance + each(-1, 0, 1) - 300, u8(0)) + start)
}

test "a blank mask shrinks a hundredfold" { expect compress(List.filled(100_000, 255)).size < 1000 }
