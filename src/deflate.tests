import random
import ./plain_inflate

// Two copies are joined, to show that a segment can follow another.
fn expect_round_trip(bytes: [u8], stride: Size) {
  segment = compress(bytes, stride)
  end = huffman_write.stream_end(segment.checksum.then(segment.checksum))
  stream = concat([huffman_write.stream_start, segment.bytes, segment.bytes, end])
  expect plain_inflate.decompress(stream, 2 * bytes.size) == bytes + bytes
}

test "any bytes read back" (bytes: List<u8>, stride: u8) { expect_round_trip(bytes, stride) }

test "runs read back" (runs: [(u8, u8); 6], stride: u8) {
  expect_round_trip(
    runs.flat_map(((byte, length)) => List.filled(2 * Int(length), byte % 4)),
    stride,
  )
}

test "a run of any length reads back" {
  expect_round_trip(List.filled(group * each(0..132), 7), 100)
}

test "a repeat reads back from either side of the farthest distance" {
  var rng = random.new(1)
  (start, stride) = (rng.bytes(300), max_distance + each(-1, 0, 1))
  expect_round_trip(start + List.filled(stride - 300, u8(0)) + start, stride)
}

test "bytes that the sample misses read back, with the longest codes" {
  var rng = random.new(1)
  expect_round_trip(
    List.filled_by(70_000, i => if i % 32 is 3 | 14 | 25 {
      u8(rng.below(1 << 20).trailing_zeros())
    } else {
      u8(rng.below(256))
    }),
    70_000,
  )
}

test "a blank mask shrinks a hundredfold" {
  expect compress(List.filled(100_000, 255), 1000).bytes.size < 1000
}
