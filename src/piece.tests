test "each part has its own changes, in the order that they were given" (
  steps: List<(u8, u8?)>,
  extra_parts: u8,
) {
  hasher = Hasher.new(1)
  part_count = 1 + Int(extra_parts % 8)
  text = List<u8>.filled_by(255, at => 'a' + u8(at % 26))
  changes =
    steps.map(((key, value)) => Change { key: text[..key], value: value.map(n => text[..n]) })
  made = Piece.of(changes, hasher, part_count)
  for part in 0..part_count {
    expected = changes.filter(change => part_of(hasher.route(change.key), part_count) == part)
    expect changes_in(made.bytes_in(Span { start: part, end: part + 1 })) == expected
    expect made.marks[part + 1].count - made.marks[part].count == expected.size
  }

  expect made.marks[part_count].count == changes.size
}
