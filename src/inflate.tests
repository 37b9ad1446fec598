import codec
import random
import ./plain_deflate
import ./plain_inflate

fn from_hex(text: Str) -> List<u8> { codec.from_hex(text) else panic("valid hex") }

// Returns the stream's bytes, which have to number exactly `size`.
fn decompress(stream: [u8], size: Int) -> List<u8> {
  var inflater = Inflater.new(stream), piece = Piece()
  inflater.read(stream, Size.of(size) else fail Damaged {}, edit piece)
  inflater.finish(stream)
  piece.bytes().list()
}

// These streams were made by zlib itself.
const stored = from_hex("7801010500faff706c61696e06480215")
const fixed = from_hex("78da4b4c4a1c858308260300f1cd98bc")

const dynamic = from_hex(
  "78dabdcadb0980301044d156a6003bb09a7d0c24081bc883b4ef8ad6e07c9d812b463567ce4d69f2d76d41d4b8"
    + "0eccdd1e8c54e9e467098760973a099541ac70f64cdee0c40d8cab44dc"
)

test "each kind of block is read" {
  expect decompress(stored, 5) == "plain".bytes
  expect decompress(fixed, 401) == ("ab".repeat(200) + "c").bytes
  expect decompress(dynamic, 184) == concat([
    "acebcdeeeedcbec".repeat(8),
    "one ink, two inks, three inks, and a white base under the inks; ",
  ])
}

test "a stream of another size is refused, with no memory taken for that size" {
  expect decompress(stored, each(0, 4, 6, 1 << 60)) fails Damaged {}
  expect decompress(fixed, each(0, 2, 400, 402)) fails Damaged {}
}

test "a stream that's cut short is refused" {
  expect decompress(dynamic[..each(0..dynamic.size)], 184) fails Damaged {}
}

test "a changed byte is refused or makes no difference" (position: u8, byte: u8) {
  var changed = copy dynamic
  changed[Int(position) % changed.size] = byte
  out = decompress(changed, 184) catch Damaged(_) { return }
  expect out == decompress(dynamic, 184)
}

// Reads a stream in pieces of random sizes, and returns none if it's refused.
fn read_in_pieces(stream: [u8], size: Int, edit rng: random.Rng) -> List<u8>? {
  {
    var inflater = Inflater.new(stream), out = List<u8>(), piece = Piece {}
    while out.size < size {
      inflater.read(stream, min(size - out.size, 1 + rng.below(1 << rng.below(17))), edit piece)
      out.extend(piece.bytes())
    }

    inflater.finish(stream)
    out
  } catch Damaged(_) {
    none
  }
}

fn expect_plain_answer(stream: [u8], size: Int, edit rng: random.Rng) {
  expected: List<u8>? = plain_inflate.decompress(stream, size) catch Damaged(_) { none }
  expect read_in_pieces(stream, size, edit rng) == expected
}

// zlib made this from skewed bytes and repeats, so it has long codes and blocks of each kind.
const mixed: [u8] = embed "samples/mixed.zlib"
const mixed_size = 70_000

test "a long stream is read as the plain version reads it, in pieces of any size" (seed: Int) {
  var rng = random.new(seed)
  expect read_in_pieces(mixed, mixed_size, edit rng) == plain_inflate.decompress(mixed, mixed_size)
}

test "and so is a damaged one" (seed: Int) {
  var rng = random.new(seed)
  (original, size) = [(mixed, mixed_size), (dynamic[..], 184), (fixed[..], 401)][rng.below(3)]
  var changed = original.list()
  changed[rng.below(min(changed.size, 1 << rng.below(14)))] ^= u8(1) << rng.below(8)
  expect_plain_answer(changed, size, edit rng)
}

test "a repeat of any period and length is copied" (seed: Int, period: u8, length: u16) {
  var rng = random.new(seed)
  bytes = rng.bytes(1 + period % 70).repeat(700)[..length % 700] + rng.bytes(20)
  expect read_in_pieces(plain_deflate.compress(bytes), bytes.size, edit rng) == bytes
}

test "a checksum is the plain one, however its bytes are cut" (
  seed: Int,
  size: u16,
  is_full: Bool,
) {
  var rng = random.new(seed)
  (bytes, cut) =
    (if is_full { List.filled(size, u8(255)) } else { rng.bytes(size) }, rng.below(Int(size) + 1))
  expect Checksum.of(bytes[..cut]).then(Checksum.of(bytes[cut..])).value()
    == plain_inflate.checksum(bytes)
}
