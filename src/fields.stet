// A field is some bytes after their size, as a varint.
part proofs/fields

import leb128

pub spec fn encoding(bytes: [u8]) -> [u8] { leb128.encoding(bytes.size) + bytes }

// Where the first field of some bytes ends, or 0 if they don't start with a whole one.
pub spec fn first_end(bytes: [u8]) -> Int {
  claim 0 <= result <= bytes.size

  start = leb128.end(bytes, 0)
  end = start + leb128.first(bytes)
  if start == 0 or end > bytes.size { 0 } else { end }
}

pub spec fn first_in(bytes: [u8]) -> List<u8> {
  if first_end(bytes) == 0 { [] } else { bytes[leb128.end(bytes, 0)..first_end(bytes)] }
}

pub spec fn all_in(bytes: [u8]) -> List<List<u8>> {
  decreases bytes.size

  if first_end(bytes) == 0 { [] } else { [first_in(bytes)] + all_in(bytes[first_end(bytes)..]) }
}

pub inline fn size_of(bytes: [u8]) -> Int {
  claim result == encoding(bytes).size

  varint_size(bytes.size) + bytes.size
}

inline fn varint_size(n: Size) -> Int {
  claim result == leb128.encoding(n).size

  if n < 128 { 1 } else { u64(n).bit_width().ceil_div(7) }
}

// Writes a field at the start of `out`, and returns how many bytes that took.
pub inline fn store(edit out: [u8], bytes: [u8]) -> Size {
  claim result <= out.size and out[..result] == encoding(bytes)
  claim out[result..] == (old out)[result..]

  var at = 0, size = bytes.size
  while size >= 128 {
    out[at] = u8(128 + size % 128)
    (at, size) = (at + 1, size / 128)
  }

  out[at] = u8(size)
  copy_short(edit out[at + 1..][..bytes.size], bytes)
  at + 1 + bytes.size
}

// Like `copy_from`, but quicker for short runs whose size can't be predicted. It copies a fixed
// number of blocks, which overlap as much as they have to.
pub inline fn copy_short(edit out: [u8], bytes: [u8]) {
  require out.size == bytes.size
  claim out == bytes

  if 16 <= bytes.size <= 128 {
    for block in 0..8 {
      at = min(16 * block, bytes.size - 16)
      out[at..][..16].copy_from(bytes[at..][..16])
    }
  } else if 8 <= bytes.size < 16 {
    out.store_le64(0, bytes.load_le64(0))
    out.store_le64(bytes.size - 8, bytes.load_le64(bytes.size - 8))
  } else {
    out.copy_from(bytes)
  }
}

// Reads the field at `at`, and moves past it. It's only for fields that this run has written.
pub inline fn read(bytes: [u8], edit at: Int) -> [u8] {
  from bytes
  claim 0 <= old at < at <= bytes.size and at == old at + first_end(bytes[old at..])
  claim result == first_in(bytes[old at..])
  claim result.size <= at and result == bytes[at - result.size..at]

  var size = Int(bytes[at])
  if size < 128 {
    at += 1
  } else {
    size = Int(leb128.read(bytes, edit at) else panic("it's a varint"))
  }

  at += size
  bytes[at - size..at]
}
