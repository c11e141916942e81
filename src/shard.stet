// The file that holds one shard. Its numbers are little-endian, and its checksums are CRC-32C.
//
//   header    "SEALSHD1", attempt: u32, slot width: u16, checksum of the rest of the file: u32,
//             and a u16 pilot for each bucket
//   slots     one for each key, all of the same width: checksum: u32, then either
//               1, a record and padding, or
//               2, and the offset: u64, size: u64 and checksum: u32 of a record in the overflow
//   overflow  the records that are too long for a slot
//
// A record is a key and a value, each after its size as a varint. The manifest has the header's
// checksum, and so vouches for the whole file. A reader keeps only the header in memory, and a
// lookup reads one slot, and sometimes one record in the overflow.
import bytes { Bytes }
import crc
import cursor
import ./hashing { Attempt, Hasher }
import ./first_hash { PerfectHash, Placement }
import ./perfect_hash { SlotCount, Tries }

const magic = "SEALSHD1"
const attempt_at = 8
const slot_width_at = 12
const body_checksum_at = 14
const pilots_at = 18

const slot_kind_at = 4
const slot_contents_at = 5
const holds_record: u8 = 1  // Neither kind is 0, so a slot that has been wiped is never valid.
const holds_pointer: u8 = 2
const min_slot_width = slot_contents_at + 20  // A pointer has to fit.
const max_slot_width = 1024

// The bytes of padding that it's worth adding to a file to spare one record a second read.
const second_read_cost = 64

type SlotWidth = Int where min_slot_width <= it <= max_slot_width

pub data Record { key: [u8], value: [u8] }

// What the manifest says of a shard's file.
pub data Summary { key_count: SlotCount, file_size: Size, header_checksum: u32 }
pub Summary is Bytes

pub data Sealed { summary: Summary, file: List<u8> }

// How hard to look for a shard's function.
pub data Effort { attempts: Attempt, tries: Tries }

// The file isn't the one that the builder wrote.
pub data Corrupt {}

pub type Header {
  attempt: Attempt,
  slot_width: SlotWidth,
  body_checksum: u32,
  function: PerfectHash,
}

// Makes the file for records whose keys all differ. Returns none if no attempt finds a function.
pub fn seal(records: [Record], hasher: Hasher, effort: Effort) -> Sealed? {
  claim if result is some(sealed) { sealed.summary.key_count == records.size }

  for attempt in 1..=effort.attempts {
    hashes = records.map(record => hasher.slot_hash(u32(attempt), record.key))
    placement = first_hash.find(hashes, effort.tries) else continue
    return lay_out(records, u32(attempt), placement)
  }

  none
}

fn lay_out(records: [Record], attempt: Attempt, placement: Placement) -> Sealed {
  key_count = placement.function.slot_count
  slots_at = header_size(key_count)
  width = best_slot_width(records)
  var file = List<u8>.filled(slots_at + key_count * width, 0), encoded = List<u8>()
  for slot, occupant in placement.occupants {
    encoded.clear()
    cursor.put_length_prefixed(edit encoded, records[occupant].key)
    cursor.put_length_prefixed(edit encoded, records[occupant].value)
    overflow_at = file.size
    edit bytes = file[slots_at + slot * width..][..width]
    if fill_slot(edit bytes, slot, encoded, overflow_at) == holds_pointer { file.extend(encoded) }
  }

  file[..magic.size].copy_from(magic)
  file.store_le32(attempt_at, attempt)
  file.store_le16(slot_width_at, u16(width))
  file.store_le32(body_checksum_at, checksum(file[slots_at..]))
  for bucket, pilot in placement.function.pilots { file.store_le16(pilots_at + 2 * bucket, pilot) }

  summary = Summary { key_count, file_size: file.size, header_checksum: checksum(file[..slots_at]) }
  Sealed { summary, file }
}

// Writes a record in a slot, or else a pointer to `overflow_at`, and returns which it was.
fn fill_slot(edit bytes: [u8], slot: Size, encoded: [u8], overflow_at: Size) -> u8 {
  edit contents = bytes[slot_contents_at..]
  kind = if encoded.size <= contents.size { holds_record } else { holds_pointer }
  if kind == holds_record {
    contents[..encoded.size].copy_from(encoded)
  } else {
    contents.store_le64(0, u64(overflow_at))
    contents.store_le64(8, u64(encoded.size))
    contents.store_le32(16, checksum(encoded))
  }

  bytes[slot_kind_at] = kind
  bytes.store_le32(0, slot_checksum(bytes, slot))
  kind
}

// Returns the width that makes the file smallest, after a charge for each record that overflows.
fn best_slot_width(records: [Record]) -> SlotWidth {
  var saving_at_width = [0; max_slot_width + 1]
  for record in records {
    size = prefixed_size(record.key) + prefixed_size(record.value)
    needed = max(slot_contents_at + size, min_slot_width)
    if needed <= max_slot_width { saving_at_width[needed] += size + second_read_cost }
  }

  var best: SlotWidth = min_slot_width
  var best_cost = Int.max_value(), saved = 0
  for width in min_slot_width..=max_slot_width {
    saved += saving_at_width[width]
    cost = width * records.size - saved
    if cost < best_cost { (best, best_cost) = (width, cost) }
  }

  best
}

fn prefixed_size(field: [u8]) -> Int { u64(field.size | 1).bit_width().ceil_div(7) + field.size }

pub fn header_size(key_count: SlotCount) -> Size {
  pilots_at + 2 * first_hash.bucket_count(key_count)
}

// Reads the header from the start of a file.
pub fn Header.decode(start: [u8], summary: Summary) -> Header {
  claim if succeeds { result.function.slot_count == summary.key_count }

  bytes = start.slice(0, header_size(summary.key_count)) else fail Corrupt {}
  if checksum(bytes) != summary.header_checksum or not bytes.starts_with(magic) { fail Corrupt {} }

  attempt = Attempt.of(bytes.load_le32(attempt_at)) else fail Corrupt {}
  slot_width = SlotWidth.of(bytes.load_le16(slot_width_at)) else fail Corrupt {}
  pilots = bytes[pilots_at..].load_le16s(pilot => pilot)
  Header {
    attempt,
    slot_width,
    body_checksum: bytes.load_le32(body_checksum_at),
    function: PerfectHash { slot_count: summary.key_count, pilots },
  }
}

// The only slot that can hold this key.
pub fn Header.slot_of(self, key: [u8], hasher: Hasher) -> Size {
  claim result < @function.slot_count

  @function.slot(hasher.slot_hash(@attempt, key))
}

// Returns a key's value. `fetch(at, size)` reads part of the file, or none if the file ends first.
pub fn Header.look_up<E>(
  self,
  key: [u8],
  hasher: Hasher,
  fetch: fn(Int, Int) -> List<u8>? fails E | Corrupt,
) -> List<u8>? fails E | Corrupt {
  // A value only ever comes from a record that has exactly this key.
  claim if succeeds and result is some(value) {
    any decode_record(_) returned stored { stored.key == key and stored.value == value }
  }

  slot = @slot_of(key, hasher)
  bytes = fetch(@slot_offset(slot), @slot_width) else fail Corrupt {}
  match decode_slot(bytes, slot) {
    :record(record) => record.value_for(key)
    :pointer(pointer) => {
      encoded = fetch(pointer.at, pointer.size) else fail Corrupt {}
      pointer.follow(encoded).value_for(key)
    }
  }
}

// The function sends a key that was never stored to some other key's slot, so every lookup ends by
// comparing the whole key.
fn Record.value_for(self, key: [u8]) -> List<u8>? {
  claim (result is none) == (@key != key)
  claim if result is some(value) { value == @value }

  if @key == key { copy @value } else { none }
}

// Checks a whole file, and returns its records in the order of their slots.
pub fn decode_records(file: [u8], summary: Summary) -> List<Record> {
  claim if succeeds { result.size == summary.key_count }

  header = Header.decode(file, summary)
  if file.size != summary.file_size { fail Corrupt {} }
  if checksum(file[header.slot_offset(0)..]) != header.body_checksum { fail Corrupt {} }

  var records = List<Record>()
  for slot in 0..summary.key_count {
    bytes = part_of(file, header.slot_offset(slot), header.slot_width)
    records.push(match decode_slot(bytes, slot) {
      :record(record) => record
      :pointer(pointer) => pointer.follow(part_of(file, pointer.at, pointer.size))
    })
  }

  records
}

fn part_of(file: [u8], at: Size, size: Size) -> [u8] {
  file.slice(at, at + size) else fail Corrupt {}
}

fn Header.slot_offset(self, slot: Size) -> Size {
  header_size(@function.slot_count) + slot * @slot_width
}

type SlotContents = record(Record) | pointer(Pointer)
data Pointer { at: Size, size: Size, checksum: u32 }

fn decode_slot(bytes: [u8], slot: Size) -> SlotContents {
  require bytes.size >= min_slot_width

  if bytes.load_le32(0) != slot_checksum(bytes, slot) { fail Corrupt {} }
  contents = bytes[slot_contents_at..]
  if bytes[slot_kind_at] == holds_record { return :record(decode_record(contents)) }
  if bytes[slot_kind_at] != holds_pointer { fail Corrupt {} }

  at = Size.of(contents.load_le64(0)) else fail Corrupt {}
  size = Size.of(contents.load_le64(8)) else fail Corrupt {}
  :pointer(Pointer { at, size, checksum: contents.load_le32(16) })
}

fn Pointer.follow(self, encoded: [u8]) -> Record {
  from encoded

  if checksum(encoded) != @checksum { fail Corrupt {} }
  decode_record(encoded)
}

fn decode_record(encoded: [u8]) -> Record {
  var fields = cursor.new(encoded)
  key = fields.length_prefixed() catch _ { fail Corrupt {} }
  value = fields.length_prefixed() catch _ { fail Corrupt {} }
  Record { key, value }
}

fn checksum(bytes: [u8]) -> u32 { crc.crc32c(0, bytes) }

// Starting from the slot's number catches a good slot that's in the wrong place.
fn slot_checksum(bytes: [u8], slot: Size) -> u32 { crc.crc32c(u32(slot), bytes[slot_kind_at..]) }
