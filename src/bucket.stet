// The bytes of one bucket, which is all that a lookup has to read. Numbers are little-endian.
//
//   checksum: u32   CRC-32C of the rest, starting from the bucket's number
//   taken: u64      the bucket's function
//   pilot: u16
//   offsets         where each slot starts, and where the last ends: u16s, or u64s in a bucket
//                   that's too long for those
//   slots           one record each: the key's size as a varint, the key and the value
//
// A bucket with no keys has no bytes.
part proofs/bucket

import crc
import leb128
import ./fields
import ./meaning { Pair }
import ./perfect_hash { PerfectHash, Placement, Slot, Tries, place_count }

const taken_at = 4
const pilot_at = 12
const offsets_at = 14
const max_short_size = 0xffff

pub data Record { key: [u8], value: [u8] }

// The bytes aren't those that the builder wrote.
pub data Corrupt {}

// A part of a file.
pub data Extent { at: Size, size: Size }

pub fn Extent.within(self, file: [u8]) -> [u8] {
  from file

  file.slice(@at, @at + @size) else fail Corrupt {}
}

pub spec fn Extent.of(self, file: [u8]) -> List<u8> { meaning.part(file, @at, @at + @size) }

pub spec fn Record.pair(self) -> Pair { Pair { key: @key, value: @value } }

pub spec fn pairs(records: [Record]) -> List<Pair> { records.map(record => record.pair()) }

pub fn Record.size(self) -> Int { @key.size + @value.size }

pub inline fn Record.prefetch(self) {
  @key.prefetch(0)
  @value.prefetch(@value.size - 1)
}

// Appends a bucket whose keys have these hashes, or returns false if no function is found for them.
// `records[members[i]]` is the record for `hashes[i]`.
pub inline fn write(
  edit out: List<u8>,
  number: Size,
  records: [Record],
  members: [u16],
  hashes: [u64],
  tries: Tries,
) -> Bool {
  require members.size == hashes.size
  claim out.size >= old out.size and out[..old out.size] == old out
  claim if result {
    meaning.holds(out[old out.size..], pairs_of(records, members), hashes)
  }

  if hashes.is_empty() { return true }
  placement = perfect_hash.find(hashes, tries) else return false

  var slots_size = 0
  for member in members {
    slots_size += fields.size_of(records[member].key) + records[member].value.size
  }

  is_short = offsets_at + 2 * (hashes.size + 1) + slots_size <= max_short_size
  start = out.size
  out.grow_by(offsets_at + (hashes.size + 1) * (if is_short { 2 } else { 8 }) + slots_size, 0)
  edit bytes = out[start..]
  fill(edit bytes, placement, records, members)
  spec filled = bytes
  bytes.store_le32(0, checksum(bytes, number))
  proof {
    slots = in_slot_order(placement, records, members)
    checksum_is_apart(filled, bytes, placement.function, slots)
    laid_out_reads_back(bytes, placement.function, slots)
    placed_is_held(bytes, placement, records, members, hashes)
  }

  true
}

// Like `write`, for a bucket that has all of the records.
pub fn write_all(
  edit out: List<u8>,
  number: Size,
  records: [Record],
  hashes: [u64],
  tries: Tries,
) -> Bool {
  require records.size == hashes.size
  claim out.size >= old out.size and out[..old out.size] == old out
  claim if result { meaning.holds(out[old out.size..], pairs(records), hashes) }

  if records.size > place_count { return false }
  members = List.filled_by(records.size, i => u16(i))
  prove pairs_of(records, members) == pairs(records)
  write(edit out, number, records, members, hashes, tries)
}

pub spec fn pairs_of(records: [Record], members: [u16]) -> List<Pair> {
  members.map(member => records.get(member)?.pair() else Pair {})
}

// Writes all of a bucket but its checksum.
inline fn fill(edit bytes: [u8], placement: Placement, records: [Record], members: [u16]) {
  require members.size <= place_count
  spec slots = in_slot_order(placement, records, members)
  claim is_laid_out(bytes, placement.function, slots)

  first = offsets_at + (members.size + 1) * offset_width(bytes)
  var at = first
  bytes.store_le64(taken_at, placement.function.taken)
  bytes.store_le16(pilot_at, placement.function.pilot)
  store_offset(edit bytes, 0, at)
  for slot in 0..members.size {
    invariant at == first + encoded(slots, slot).size
    invariant slot == 0 or (at <= bytes.size and bytes[first..at] == encoded(slots, slot))
    invariant has_start(bytes, placement.function, slots, slot)

    spec start = at
    at += store_record(edit bytes[at..], records[members[placement.occupants[slot]]])
    prove bytes[start..at] == encoding(slots[slot])
    spec stored = bytes
    store_offset(edit bytes, slot + 1, at)
    proof start_is_kept(stored, bytes, placement.function, slots, slot)
  }
}

inline fn offset_width(bytes: [u8]) -> Size {
  if bytes.size <= max_short_size { 2 } else { 8 }
}

inline fn store_offset(edit bytes: [u8], slot: Size, offset: Size) {
  spec start = offsets_at + slot * width_for(old bytes.size)
  spec end = start + width_for(old bytes.size)
  claim meaning.slot_start(bytes, slot) == offset
  claim end <= bytes.size
    and bytes[..start] == (old bytes)[..start]
    and bytes[end..] == (old bytes)[end..]

  if bytes.size <= max_short_size {
    bytes.store_le16(offsets_at + 2 * slot, u16(offset))
  } else {
    bytes.store_le64(offsets_at + 8 * slot, u64(offset))
  }
}

// Writes a record at the start of `out`, and returns how many bytes that took.
inline fn store_record(edit out: [u8], record: Record) -> Size {
  claim result <= out.size and out[..result] == encoding(record.pair())

  at = fields.store(edit out, record.key)
  fields.copy_short(edit out[at..][..record.value.size], record.value)
  at + record.value.size
}

// Starting from the bucket's number catches a good bucket that's in the wrong place.
fn checksum(bytes: [u8], number: Size) -> u32 { crc.crc32c(u32(number), bytes[taken_at..]) }

// The checksum that a bucket starts with, for a header to list.
pub fn own_checksum(bytes: [u8]) -> u32 { bytes.le32(0) else 0 }

// The functions below this one trust a bucket's checksum, so call this first, unless a checksum of
// the whole file has been checked. A bucket from another edition is sound in itself, and only
// `listed`, the checksum that its header has for it, can tell that it's the wrong one.
pub fn check(bytes: [u8], number: Size, listed: u32) {
  if own_checksum(bytes) != listed { fail Corrupt {} }
  if bytes.is_empty() { return }
  if bytes.size < offsets_at or bytes.load_le32(0) != checksum(bytes, number) { fail Corrupt {} }
}

// Returns the value of a key that has this hash. The function may send a key that was never stored
// to some other key's slot, so every lookup ends by comparing the whole key.
pub inline fn look_up(bytes: [u8], key: [u8], hash: u64) -> [u8]? {
  from bytes
  claim if succeeds { result == meaning.value_in(bytes, key, hash) }

  stored = record_in(bytes, try slot_for(bytes, hash))
  if stored.key == key { stored.value } else { none }
}

// The only slot that can hold a key with this hash, if any can.
pub inline fn slot_for(bytes: [u8], hash: u64) -> Slot? { function_of(bytes).slot(hash) }

// Returns a bucket's records, in the order of their slots.
pub fn records_in(bytes: [u8]) -> List<Record> {
  claim if succeeds { pairs(result) == meaning.pairs_in(bytes) }

  count = function_of(bytes).slot_count()
  var records = List<Record>()
  records.reserve_exact(count)
  for slot in 0..count {
    invariant records.size == slot
    invariant every i, record in records { meaning.pair_at(bytes, i) == record.pair() }

    records.push(record_in(bytes, slot))
  }

  records
}

inline fn function_of(bytes: [u8]) -> PerfectHash {
  claim if succeeds { result == meaning.function_in(bytes) }

  if bytes.is_empty() { return PerfectHash { pilot: 0, taken: 0 } }
  if bytes.size < offsets_at { fail Corrupt {} }
  PerfectHash { pilot: bytes.load_le16(pilot_at), taken: bytes.load_le64(taken_at) }
}

inline fn record_in(bytes: [u8], slot: Slot) -> Record {
  claim if succeeds {
    meaning.pair_at(bytes, slot) == result.pair()
  } else {
    meaning.pair_at(bytes, slot) is none
  }

  (start, end) = bounds_of(bytes, slot) else fail Corrupt {}
  decode_record(bytes.slice(start, end) else fail Corrupt {})
}

inline fn decode_record(encoded: [u8]) -> Record {
  claim if succeeds {
    meaning.pair_in(encoded) == result.pair()
  } else {
    meaning.pair_in(encoded) is none
  }

  var at = 0
  key_size = leb128.read(encoded, edit at) else fail Corrupt {}
  if key_size > u64(encoded.size - at) { fail Corrupt {} }
  if at > 1 and key_size < 128 { fail Corrupt {} }  // `match_in` wouldn't find a padded size.
  Record { key: encoded[at..][..Int(key_size)], value: encoded[at + Int(key_size)..] }
}

inline fn bounds_of(bytes: [u8], slot: Slot) -> (Int, Int)? {
  if bytes.size <= max_short_size {
    both = try bytes.le32(offsets_at + 2 * slot)
    return (Int(both & 0xffff), Int(both >> 16))
  }

  at = offsets_at + 8 * slot
  (try bytes.le_i64(at), try bytes.le_i64(at + 8))
}

// The rest of this file is `look_up` in two stages, for a caller that takes many keys through each.
// Neither has a branch that depends on whether a key is there, so their waits for memory overlap.

// Returns the only record of a file's bucket that can have this hash, or no bytes if none can.
pub inline fn candidate_in(file: [u8], bucket: Extent, hash: u64) -> Extent {
  claim if succeeds { is_candidate(file, bucket, hash, result) }

  if bucket.size == 0 { return bucket }
  bytes = bucket.within(file)
  function = function_of(bytes)
  (start, end) = bounds_of(bytes, function.slot_or_first(hash)) else fail Corrupt {}
  if not (0 <= start < end <= bytes.size) { fail Corrupt {} }
  Extent { at: bucket.at + start, size: (end - start) * Int(function.has_slot(hash)) }
}

pub spec fn is_candidate(file: [u8], bucket: Extent, hash: u64, candidate: Extent) -> Bool {
  slot = meaning.function_in(bucket.of(file)).slot(hash) else return candidate.size == 0
  candidate.at + candidate.size <= file.size
    and meaning.pair_in(candidate.of(file)) == meaning.pair_at(bucket.of(file), slot)
}

// Where a value is in a file. If the key is absent, the size is 0.
pub data Found { is_present: Bool, value: Extent }

// Returns the value in a candidate, if its key is exactly this one.
pub inline fn match_in(file: [u8], candidate: Extent, key: [u8]) -> Found {
  // A value only ever comes from a record that has exactly this key.
  claim if succeeds
      and result.is_present
      and file.slice(candidate.at, candidate.at + candidate.size) is some(encoded) {
    decode_record(encoded) == Record { key, value: file[result.value.at..][..result.value.size] }
  }

  // It's only absent if that record has another key.
  claim if succeeds and (candidate.size == 0 or candidate.at + candidate.size <= file.size) {
    if meaning.pair_in(candidate.of(file)) is some(pair) and pair.key == key {
      result.is_present and result.value.of(file) == pair.value
    } else {
      not result.is_present and result.value.size == 0
    }
  }

  at = candidate.at
  if 8 <= key.size <= 16 and at + 17 <= file.size {
    difference = (u64(file[at]) ^ u64(key.size))
      | (file.load_le64(at + 1) ^ key.load_le64(0))
      | (file.load_le64(at + key.size - 7) ^ key.load_le64(key.size - 8))
    is_present = (difference == 0) & (candidate.size > key.size)
    prove (difference == 0) == (file[at] == key.size and file[at + 1..][..key.size] == key)
    proof short_key_follows_its_size(candidate.of(file), key)

    size = (candidate.size - 1 - key.size) * Int(is_present)
    return Found { is_present, value: Extent { at: at + 1 + key.size, size } }
  }

  if candidate.size > 0 {
    stored = decode_record(candidate.within(file))
    if stored.key == key {
      size = stored.value.size
      return Found { is_present: true, value: Extent { at: at + candidate.size - size, size } }
    }
  }

  Found { is_present: false, value: Extent { at, size: 0 } }
}
