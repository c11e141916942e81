part of fields

pub proof fn reads_back(field: [u8], rest: [u8]) {
  require field.size <= 1 << 56
  claim first_end(encoding(field) + rest) == encoding(field).size
  claim first_in(encoding(field) + rest) == field

  leb128.reads_back(encoding(field) + rest, u64(field.size))
}

pub proof fn one_more_in(field: [u8], rest: [u8]) {
  require field.size <= 1 << 56
  claim all_in(encoding(field) + rest) == [field] + all_in(rest)
}

// What follows a field makes no difference to it.
pub proof fn first_is_kept(bytes: [u8], rest: [u8]) {
  require first_end(bytes) > 0
  claim first_end(bytes + rest) == first_end(bytes) and first_in(bytes + rest) == first_in(bytes)

  end_is_kept(bytes, rest, 0)
  value_is_kept(bytes, rest, leb128.end(bytes, 0))
}

proof fn end_is_kept(bytes: [u8], rest: [u8], at: Int) {
  require leb128.end(bytes, at) > 0
  decreases 10 - at
  claim leb128.end(bytes + rest, at) == leb128.end(bytes, at)

  if bytes[at] >= 128 { end_is_kept(bytes, rest, at + 1) }
}

proof fn value_is_kept(bytes: [u8], rest: [u8], size: Int) {
  require size <= bytes.size
  claim leb128.value(bytes + rest, size) == leb128.value(bytes, size)

  if size > 0 { value_is_kept(bytes, rest, size - 1) }
}
