test "each member's number is its place in the sorted set" (drawn: List<(u8, Bool)>) {
  var words = List.filled(words_for(256), u64(0)), expected = List<u32>()
  for (value, is_member) in drawn {
    mark(edit words, value, is_member)
    if is_member { expected.push_unique(value) }
  }

  expected.sort()
  numbering = Numbering.of(words)
  var visited = List<u32>()
  numbering.each(value => visited.push(value))
  expect visited == expected and numbering.size == expected.size
  for value in 0..256 {
    expect numbering.find(u32(value)) == expected.find(u32(value))
  }
}
