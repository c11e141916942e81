// A field is some bytes after their size, as a varint. These trust what they read, so they're only
// for fields that this run has written.
import leb128
import ./bucket

pub inline fn size_of(bytes: [u8]) -> Int { bucket.varint_size(bytes.size) + bytes.size }

// Writes a field at the start of `out`, and returns how many bytes that took.
pub inline fn store(edit out: [u8], bytes: [u8]) -> Size {
  if 8 <= bytes.size <= 16 {
    out[0] = u8(bytes.size)
    out.store_le64(1, bytes.load_le64(0))
    out.store_le64(bytes.size - 7, bytes.load_le64(bytes.size - 8))
    return 1 + bytes.size
  }

  var at = 0, size = bytes.size
  while size >= 128 {
    out[at] = u8(128 + size % 128)
    (at, size) = (at + 1, size / 128)
  }

  out[at] = u8(size)
  out[at + 1..][..bytes.size].copy_from(bytes)
  at + 1 + bytes.size
}

// Reads the field at `at`, and moves past it.
pub inline fn read(bytes: [u8], edit at: Int) -> [u8] {
  from bytes

  var size = Int(bytes[at])
  if size < 128 {
    at += 1
  } else {
    size = Int(leb128.read(bytes, edit at) else panic("it's a varint"))
  }

  at += size
  bytes[at - size..at]
}
