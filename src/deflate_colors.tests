import random
import ./plain_inflate

fn expect_round_trip(kinds: [u32], width: Size, palettes: [List<Rgb>]) {
  for i, segment in compress(kinds, width, palettes) {
    expected = kinds.chunks(width).list().flat_map(row => {
      [u8(0)] + row.flat_map(kind => {
        Rgb { red, green, blue } = palettes[i][kind]
        [red, green, blue].list()
      })
    })

    stream = concat([
      huffman_write.stream_start,
      segment.bytes,
      huffman_write.stream_end(segment.checksum),
    ])
    expect plain_inflate.decompress(stream, expected.size) == expected
  }
}

fn random_palettes(edit rng: random.Rng, colors: Size) -> List<List<Rgb>> {
  List.filled_by(2, _ => List.filled_by(colors, _ => Rgb.unpack(u32(rng.below(1 << 24)))))
}

test "each picture reads back, with runs, repeated rows and noise" (seed: Int) {
  var rng = random.new(seed)
  (width, colors) = (1 + rng.below(200), 1 + rng.below(300))
  (noise, copies_above) = ([0.01, 0.1, 1.0][rng.below(3)], rng.chance(0.5))
  var kinds: List<u32> = [0]
  for i in 1..width * (1 + rng.below(4)) {
    earlier = kinds[if copies_above and i >= width { i - width } else { i - 1 }]
    kinds.push(
      if rng.chance(if copies_above and i >= width { 0.01 } else { noise }) {
        u32(rng.below(colors))
      } else {
        earlier
      }
    )
  }

  expect_round_trip(kinds, width, random_palettes(edit rng, colors))
}

test "and so it does when the row above is only just in reach, or out of it" {
  var rng = random.new(1)
  width = max_distance / 3 + each(0, 1)
  expect_round_trip(
    List.filled_by(2 * width, i => u32(i % width)),
    width,
    random_palettes(edit rng, width),
  )
}

test "the codes leave none unused, as zlib demands" {
  for own in [codes.literals, codes.distances] {
    expect own.sum(code => 1 << (15 - Int(code.width))) == 1 << 15
  }
}
