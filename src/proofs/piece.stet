part of piece

spec fn encoding(change: Change) -> List<u8> {
  fields.encoding(change.key) + fields.encoding(change.value else deletion.bytes)
}

spec fn encodings(changes: [Change]) -> List<List<u8>> { changes.map(change => encoding(change)) }

spec fn parts_of(routes: [Route], part_count: Int) -> List<Int> {
  routes.map(route => part_for(route, part_count))
}

spec fn starts_of(marks: [Mark]) -> List<Int> { marks.map(mark => Int(mark.at)) }

proof fn packed_changes_read_back(
  changes: [Change],
  parts: [Int],
  part: Int,
  count: Int,
  rest: [u8],
) {
  require 0 <= count <= changes.size == parts.size

  spec packed = packing.packed(encodings(changes), parts, part, count)
  claim fields.all_in(packed + rest)
    == fields_of(counting.chosen(changes, parts, part, count)) + fields.all_in(rest)

  if count == 0 {
    prove packed + rest == rest
  } else if parts[count - 1] == part {
    (key, value) = (changes[count - 1].key, changes[count - 1].value else deletion.bytes)
    more = fields.encoding(key) + (fields.encoding(value) + rest)
    fields.one_more_in(value, rest)
    fields.one_more_in(key, fields.encoding(value) + rest)
    packed_changes_read_back(changes, parts, part, count - 1, more)
    prove packed + rest == packing.packed(encodings(changes), parts, part, count - 1) + more
    prove fields_of(counting.chosen(changes, parts, part, count))
      == fields_of(counting.chosen(changes, parts, part, count - 1)) + [key, value]
  } else {
    packed_changes_read_back(changes, parts, part, count - 1, rest)
  }
}

proof fn packed_parts_read_back(bytes: [u8], starts: [Int], changes: [Change], parts: [Int]) {
  require parts.size == changes.size, packing.is_packed(bytes, starts, encodings(changes), parts)
  claim every part, own in meaning.parts(bytes, starts) {
    fields.all_in(own) == fields_of(counting.chosen(changes, parts, part, changes.size))
  } by {
    packed_changes_read_back(changes, parts, part, changes.size, [])
  }
}
