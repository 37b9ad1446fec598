import codec

fn from_hex(text: Str) -> List<u8> { codec.from_hex(text) else panic("valid hex") }

// These streams were made by zlib itself.
const stored = from_hex("7801010500faff706c61696e06480215")
const fixed = from_hex("78da4b4c4a1c858308260300f1cd98bc")

const dynamic = from_hex(
  "78dabdcadb0980301044d156a6003bb09a7d0c24081bc883b4ef8ad6e07c9d812b463567ce4d69f2d76d41d4b8"
    + "0eccdd1e8c54e9e467098760973a099541ac70f64cdee0c40d8cab44dc"
)

test "each kind of block is read" {
  expect decompress(stored, 5) == "plain".bytes
  expect decompress(fixed, 401) == ("ab".repeat(200) + "c").bytes
  expect decompress(dynamic, 184) == concat([
    "acebcdeeeedcbec".repeat(8),
    "one ink, two inks, three inks, and a white base under the inks; ",
  ])
}

test "a stream of another size is refused, with no memory taken for that size" {
  expect decompress(stored, each(0, 4, 6, 1 << 60)) fails Damaged {}
  expect decompress(fixed, each(0, 2, 400, 402)) fails Damaged {}
}

test "a stream that's cut short is refused" {
  expect decompress(dynamic[..each(0..dynamic.size)], 184) fails Damaged {}
}

test "a changed byte is refused or makes no difference" (position: u8, byte: u8) {
  var changed = copy dynamic
  changed[Int(position) % changed.size] = byte
  out = decompress(changed, 184) catch Damaged(_) { return }
  expect out == decompress(dynamic, 184)
}
