// What the bytes of a table mean. The claims on the builder and on the readers are written in these
// terms, which is what ties the two together. None of it is ever run, and it leaves out checksums.
import leb128
import ./perfect_hash { PerfectHash }

pub spec data Pair { key: List<u8> = [], value: List<u8> = [] }

// A bucket's function. See bucket.stet for its bytes.
pub spec fn function_in(bucket: [u8]) -> PerfectHash {
  if bucket.size < 14 { return PerfectHash { pilot: 0, taken: 0 } }
  PerfectHash { pilot: bucket.load_le16(12), taken: bucket.load_le64(4) }
}

pub spec fn slot_count(bucket: [u8]) -> Int { function_in(bucket).slot_count() }

pub spec fn slot_start(bucket: [u8], slot: Int) -> Int? {
  width = if bucket.size <= 0xffff { 2 } else { 8 }
  at = 14 + width * slot
  if slot < 0 or at + width > bucket.size { return none }
  if width == 2 { Int(bucket.load_le16(at)) } else { Int(bucket.load_le64(at)) }
}

pub spec fn pair_in(slot: [u8]) -> Pair? {
  key_at = leb128.end(slot, 0)
  value_at = key_at + leb128.first(slot)
  is_padded = key_at > 1 and leb128.first(slot) < 128
  if key_at == 0 or is_padded or value_at > slot.size { return none }
  Pair { key: slot[key_at..value_at], value: slot[value_at..] }
}

// What's in one of a bucket's slots, or none if it can't be read.
pub spec fn pair_at(bucket: [u8], slot: Int) -> Pair? {
  opaque

  start = try slot_start(bucket, slot)
  end = try slot_start(bucket, slot + 1)
  if 0 <= start <= end <= bucket.size { pair_in(bucket[start..end]) } else { none }
}

// What's in each of a bucket's slots, in order.
pub spec fn pairs_in(bucket: [u8]) -> List<Pair> {
  claim result.size == slot_count(bucket)

  range_list(0, slot_count(bucket)).map(slot => pair_at(bucket, slot) else Pair {})
}

// The value that a bucket gives for a key that has this hash.
pub spec fn value_in(bucket: [u8], key: [u8], hash: u64) -> List<u8>? {
  pair = try pair_at(bucket, try function_in(bucket).slot(hash))
  if pair.key == key { pair.value } else { none }
}

// The bucket has these pairs and no others, each in the slot that its hash leads to.
pub spec fn holds(bucket: [u8], pairs: [Pair], hashes: [u64]) -> Bool {
  opaque

  function = function_in(bucket)
  slot_count(bucket) == pairs.size == hashes.size
    and (every i, hash in hashes {
      function.slot(hash) is some(slot) and pair_at(bucket, slot) == pairs[i]
    })
    and (every slot in 0..pairs.size {
      any hash in hashes { function.slot(hash) == slot }
    })
}

// A part of a file, or no bytes if the file hasn't all of that part.
pub spec fn part(file: [u8], start: Int, end: Int) -> List<u8> {
  if 0 <= start <= end <= file.size { file[start..end] } else { [] }
}
