// Reads the shards that the first release wrote. A batch that changes one rebuilds it in the
// present format. Its numbers are little-endian, and its checksums are CRC-32C.
//
//   header    "SEALSHD1", attempt: u32, slot width: u16, checksum of the rest of the file: u32,
//             and a u16 pilot for each bucket
//   slots     one for each key, all of the same width: checksum: u32, then either
//               1, a record and padding, or
//               2, and the offset: u64, size: u64 and checksum: u32 of a record in the overflow
//   overflow  the records that are too long for a slot
//
// A record is a key and a value, each after its size as a varint. The manifest has the header's
// checksum, and so vouches for the whole file, but not for any slot by itself. So a reader checks
// the whole file once, and keeps the header and each slot's checksum in memory. A lookup then reads
// one slot, and sometimes one record in the overflow.
import crc
import cursor
import ./bucket { Corrupt, Record }
import ./hashing { Attempt, Hasher }
import ./perfect_hash { SlotCount }
import ./shard { Summary, checksum }

const magic = "SEALSHD1"
const attempt_at = 8
const slot_width_at = 12
const body_checksum_at = 14
const pilots_at = 18

const slot_kind_at = 4
const slot_contents_at = 5
const holds_record: u8 = 1  // Neither kind is 0, so a slot that has been wiped is never valid.
const holds_pointer: u8 = 2
const min_slot_width = slot_contents_at + 20  // A pointer has to fit.
const max_slot_width = 1024

type SlotWidth = Int where min_slot_width <= it <= max_slot_width

pub type Header {
  attempt: Attempt,
  slot_width: SlotWidth,
  function: PerfectHash,
  slot_checksums: List<u32>,
}

fn header_size(key_count: SlotCount) -> Size { pilots_at + 2 * bucket_count(key_count) }

// Checks a whole file, and reads its header.
pub fn Header.decode(file: [u8], summary: Summary) -> Header {
  claim if succeeds { result.function.slot_count == summary.key_count }

  bytes = file.slice(0, header_size(summary.key_count)) else fail Corrupt {}
  if checksum(bytes) != summary.header_checksum or not bytes.starts_with(magic) { fail Corrupt {} }

  attempt = Attempt.of(bytes.load_le32(attempt_at)) else fail Corrupt {}
  slot_width = SlotWidth.of(bytes.load_le16(slot_width_at)) else fail Corrupt {}
  pilots = bytes[pilots_at..].load_le16s(pilot => pilot)
  shard.check_body(file, bytes.size, summary.file_size, bytes.load_le32(body_checksum_at))
  slots = part_of(file, bytes.size, summary.key_count * slot_width)
  Header {
    attempt,
    slot_width,
    function: PerfectHash { slot_count: summary.key_count, pilots },
    slot_checksums: List.filled_by(summary.key_count, slot => slots.load_le32(slot * slot_width)),
  }
}

// The only slot that can hold this key.
pub fn Header.slot_of(self, key: [u8], hasher: Hasher) -> Size {
  claim result < @function.slot_count

  @function.slot(hasher.strong_hash(@attempt, key))
}

// Returns a key's value. `fetch(at, size)` reads part of the file, and fails if the file ends
// first.
pub fn Header.look_up<E>(
  self,
  key: [u8],
  hasher: Hasher,
  fetch: fn(Int, Int) -> List<u8> fails E | Corrupt,
) -> List<u8>? fails E | Corrupt {
  // A value only ever comes from a record that has exactly this key.
  claim if succeeds and result is some(value) {
    any decode_record(_) returned stored { stored.key == key and stored.value == value }
  }

  slot = @slot_of(key, hasher)
  bytes = fetch(@slot_offset(slot), @slot_width)
  if bytes.le32(0) != @slot_checksums[slot] { fail Corrupt {} }
  match decode_slot(bytes, slot) {
    :record(record) => value_for(record, key)
    :pointer(pointer) => {
      encoded = fetch(pointer.at, pointer.size)
      value_for(pointer.follow(encoded), key)
    }
  }
}

// The function sends a key that was never stored to some other key's slot, so every lookup ends by
// comparing the whole key.
fn value_for(record: Record, key: [u8]) -> List<u8>? {
  claim (result is none) == (record.key != key)
  claim if result is some(value) { value == record.value }

  if record.key == key { copy record.value } else { none }
}

// Checks a whole file, and returns its records in the order of their slots.
pub fn decode_records(file: [u8], summary: Summary) -> List<Record> {
  claim if succeeds { result.size == summary.key_count }

  header = Header.decode(file, summary)
  if file.size != summary.file_size { fail Corrupt {} }

  var records = List<Record>()
  for slot in 0..summary.key_count {
    bytes = part_of(file, header.slot_offset(slot), header.slot_width)
    records.push(match decode_slot(bytes, slot) {
      :record(record) => record
      :pointer(pointer) => pointer.follow(part_of(file, pointer.at, pointer.size))
    })
  }

  records
}

fn part_of(file: [u8], at: Size, size: Size) -> [u8] {
  file.slice(at, at + size) else fail Corrupt {}
}

fn Header.slot_offset(self, slot: Size) -> Size {
  header_size(@function.slot_count) + slot * @slot_width
}

type SlotContents = record(Record) | pointer(Pointer)
data Pointer { at: Size, size: Size, checksum: u32 }

fn decode_slot(bytes: [u8], slot: Size) -> SlotContents {
  require bytes.size >= min_slot_width

  if bytes.load_le32(0) != slot_checksum(bytes, slot) { fail Corrupt {} }
  contents = bytes[slot_contents_at..]
  if bytes[slot_kind_at] == holds_record { return :record(decode_record(contents)) }
  if bytes[slot_kind_at] != holds_pointer { fail Corrupt {} }

  at = Size.of(contents.load_le64(0)) else fail Corrupt {}
  size = Size.of(contents.load_le64(8)) else fail Corrupt {}
  :pointer(Pointer { at, size, checksum: contents.load_le32(16) })
}

fn Pointer.follow(self, encoded: [u8]) -> Record {
  from encoded

  if checksum(encoded) != @checksum { fail Corrupt {} }
  decode_record(encoded)
}

fn decode_record(encoded: [u8]) -> Record {
  var fields = cursor.new(encoded)
  key = fields.length_prefixed() catch _ { fail Corrupt {} }
  value = fields.length_prefixed() catch _ { fail Corrupt {} }
  Record { key, value }
}

// Starting from the slot's number catches a good slot that's in the wrong place.
fn slot_checksum(bytes: [u8], slot: Size) -> u32 { crc.crc32c(u32(slot), bytes[slot_kind_at..]) }

// The function has a pilot for each bucket of about three keys, which decides where they go. A
// pilot's top bit says that the other 15 bits are a slot.
const names_slot = 1 << 15
const keys_per_bucket = 3

data PerfectHash { slot_count: SlotCount, pilots: List<u16> }
  where pilots.size == bucket_count(slot_count)

fn bucket_count(slot_count: SlotCount) -> SlotCount { slot_count.ceil_div(keys_per_bucket) }

// Returns the slot for a key's hash. A key that the function wasn't made for gets a slot too.
fn PerfectHash.slot(self, hash: u64) -> Size {
  claim result < @slot_count

  slot_by_pilot(hash, @pilots[bucket_of(hash, @pilots.size)], @slot_count)
}

fn bucket_of(hash: u64, count: SlotCount) -> Size { scale(hash, count) }

fn slot_by_pilot(hash: u64, pilot: u16, slot_count: SlotCount) -> Size {
  // A pilot that's read from a file can be any number, so this has to give a slot for each.
  if pilot >= names_slot { return (Int(pilot) - names_slot) % slot_count }
  scatter(hash, pilot, slot_count)
}

// Sends a hash to a slot that has nothing to do with the one for another pilot.
fn scatter(hash: u64, pilot: u16, slot_count: SlotCount) -> Size {
  scale((hash ^ (u64(pilot) *% 0x9e37_79b9_7f4a_7c15)) *% 0xbf58_476d_1ce4_e5b9, slot_count)
}

// Maps the top half of `hash` evenly onto `0..count`, with no division.
fn scale(hash: u64, count: SlotCount) -> Size {
  claim result < count

  (Int(hash >> 32) * count) >> 32
}
