// The file that holds one shard. Its numbers are little-endian, and its checksums are CRC-32C.
//
//   header    "SEALSHD3", attempt: u32, checksum of the rest of the file: u32, a u64 for where
//             each bucket starts, and for where the last ends, and each bucket's checksum: u32
//   buckets   as in bucket.stet
//
// The manifest has the header's checksum, and so vouches for the whole file, and for each bucket
// by itself. The second release wrote "SEALSHD2", whose header doesn't list the buckets' checksums.
part proofs/shard

import bytes { Bytes }
import crc
import ./bucket { Corrupt, Extent, Record }
import ./hashing { Attempt, Hasher }
import ./meaning { Pair, Scheme, Shard }
import ./perfect_hash { BucketCount, SlotCount, Tries }
import ./proofs/counting

const magic = "SEALSHD3"
const second_magic = "SEALSHD2"
const attempt_at = 8
const body_checksum_at = 12
const offsets_at = 16

// More keys would make the search slow, and more bytes would make a lookup's read slow.
const keys_per_bucket = 10
const bytes_per_bucket = 1024
const max_buckets_per_key = 4

// How many records ahead to start fetching from memory.
const lookahead = 16

// What the manifest says of a shard. The first release's shards have only the first three fields.
// `key_count` and `record_bytes` are as they stand after any patch.
pub data Summary {
  key_count: SlotCount,
  file_size: Size,
  header_checksum: u32,
  bucket_count: BucketCount? = none,
  record_bytes: Size = 0,         // of its keys and values
  lists_checksums: Bool = false,  // It doesn't if the first or second release wrote it.
}

pub Summary is Bytes

pub fn Summary.is_first_format(self) -> Bool { @bucket_count is none }

// How much of the file has to be read before any one part of it can be checked.
pub fn Summary.opening_size(self) -> Size {
  if @lists_checksums and @bucket_count is some(count) { header_size(count) } else { @file_size }
}

pub data Sealed { summary: Summary, file: List<u8> }

pub spec fn Sealed.shard(self, hasher: Hasher) -> Shard {
  meaning.shard_in(@file, @summary.bucket_count else 1, hasher)
}

// How hard to look for a shard's function.
pub data Effort { attempts: Attempt, tries: Tries }

// Makes the file for records whose keys all differ. Returns none if no attempt finds a function.
pub fn seal(records: [Record], hasher: Hasher, effort: Effort) -> Sealed? {
  claim if result is some(sealed) { sealed.summary.key_count == records.size }

  // The file has exactly one slot for each record. It gives each key its value, and no other key
  // any.
  claim if result is some(sealed) { sealed.shard(hasher).stores(bucket.pairs(records)) }

  key_count = try SlotCount.of(records.size)
  record_bytes = records.sum(record => record.size())
  bucket_count = max(
    key_count.ceil_div(keys_per_bucket),
    min(record_bytes / bytes_per_bucket, key_count * max_buckets_per_key),
  )

  for attempt in 1..=effort.attempts {
    file =
      lay_out(records, record_bytes, hasher, u32(attempt), bucket_count, effort.tries) else continue
    summary = Summary {
      key_count,
      file_size: file.size,
      header_checksum: checksum(file[..header_size(bucket_count)]),
      bucket_count,
      record_bytes,
      lists_checksums: true,
    }

    return Sealed { summary, file }
  }

  none
}

// Makes one attempt at a file.
fn lay_out(
  records: [Record],
  record_bytes: Size,
  hasher: Hasher,
  attempt: Attempt,
  bucket_count: BucketCount,
  tries: Tries,
) -> List<u8>? {
  claim if result is some(file) {
    meaning.shard_in(file, bucket_count, hasher).stores(bucket.pairs(records))
  }

  hashes = hashes_of(records, hasher, attempt)
  buckets = Buckets.of(hashes, bucket_count)
  var file = List<u8>()
  file.reserve(header_size(bucket_count) + 16 * bucket_count + 4 * records.size + record_bytes)
  file.grow_by(header_size(bucket_count), 0)
  offsets = try write_buckets(edit file, records, buckets, tries)
  write_header(edit file, attempt, bucket_count, offsets)
  proof held_records_are_stored(
    meaning.shard_in(file, bucket_count, hasher),
    buckets,
    records,
    hashes,
  )
  file
}

pub fn hashes_of(records: [Record], hasher: Hasher, attempt: Attempt) -> List<u64> {
  claim result.size == records.size
  claim every i, record in records { result[i] == hasher.hash_of(attempt, record.key) }

  List.filled_by(records.size, i => {
    if records.get(i + lookahead) is some(soon) { soon.prefetch() }
    hasher.slot_hash(attempt, records[i].key)
  })
}

// Keys grouped by bucket. Those of bucket b are from `starts[b]` up to `starts[b + 1]`.
type Buckets { count: BucketCount, starts: List<u16>, hashes: List<u64>, members: List<u16> }

fn Buckets.of(hashes: [u64], count: BucketCount) -> Buckets {
  claim result.count == count and result.groups(hashes)

  spec numbers = bucket_numbers(hashes, count)
  var starts = bucket_ends(hashes, count)

  // Each start is now at its bucket's end, and moves back as the bucket is filled.
  var grouped = List<u64>.filled(hashes.size, 0), members = List<u16>.filled(hashes.size, 0)
  for member, hash in hashes {
    invariant every number in 0..count + 1 {
      starts[number]
        == counting.start_of(numbers, number + 1) - counting.seen_in(numbers, member, number)
    }

    edit start = starts[perfect_hash.bucket_of(hash, count)]
    start -= 1
    prove start == counting.place_of(numbers, member)
    prove every earlier in 0..member { counting.place_of(numbers, earlier) != start } by {
      counting.places_differ(numbers, earlier, member)
    }

    grouped[start] = hash
    members[start] = u16(member)
  }

  buckets = Buckets { count, starts, hashes: grouped, members }
  proof placed_are_grouped(buckets, hashes)
  buckets
}

// Returns how many keys are in each bucket and those before it.
fn bucket_ends(hashes: [u64], count: BucketCount) -> List<u16> {
  spec numbers = bucket_numbers(hashes, count)
  claim result.size == count + 1
  claim every number in 0..count + 1 { result[number] == counting.start_of(numbers, number + 1) }

  var ends = List<u16>.filled(count + 1, 0)
  for member, hash in hashes {
    invariant every number in 0..count + 1 {
      ends[number] == counting.seen_in(numbers, member, number)
    }

    ends[perfect_hash.bucket_of(hash, count)] += 1
  }

  for number in 1..count + 1 {
    invariant every done in 0..number { ends[done] == counting.start_of(numbers, done + 1) }
    invariant every later in number..count + 1 {
      ends[later] == counting.seen_in(numbers, numbers.size, later)
    }

    ends[number] += ends[number - 1]
  }

  ends
}

// Appends each bucket to a file. Returns where each starts and the last ends, or none if some
// bucket's function isn't found.
fn write_buckets(
  edit file: List<u8>,
  records: [Record],
  buckets: Buckets,
  tries: Tries,
) -> List<Size>? {
  require buckets.members.size == buckets.hashes.size
  claim if result is some(offsets) {
    offsets.size == buckets.count + 1
      and (every offset in offsets { old file.size <= offset <= file.size })
      and buckets.are_held(meaning.parts(file, offsets), records)
  }

  var offsets: List<Size> = [file.size]
  offsets.reserve(buckets.count)
  for number in 0..buckets.count {
    // Each bucket that has been written holds its own records.
    invariant offsets.size == number + 1 and buckets.are_held(meaning.parts(file, offsets), records)

    (start, end) = (buckets.starts[number], buckets.starts[number + 1])
    for soon in start + lookahead..min(end + lookahead, records.size) {
      records[buckets.members[soon]].prefetch()
      if soon + lookahead < records.size { records.prefetch(buckets.members[soon + lookahead]) }
    }

    spec before = file
    (members, hashes) = (buckets.members[start..end], buckets.hashes[start..end])
    if not bucket.write(edit file, number, records, members, hashes, tries) { return none }
    proof meaning.parts_grow(before, file, offsets)
    offsets.push(file.size)
  }

  offsets
}

// Fills in the room that was left for a file's header.
fn write_header(edit file: [u8], attempt: Attempt, bucket_count: BucketCount, offsets: [Size]) {
  require offsets.size == bucket_count + 1
  claim meaning.u32_at(file, attempt_at) == attempt
  claim meaning.offsets_in(file, offsets_at, bucket_count) == offsets
  claim if every offset in offsets { offset >= header_size(bucket_count) } {
    meaning.parts(file, offsets) == meaning.parts(old file, offsets)
  }

  size = header_size(bucket_count)
  var header = copy magic.bytes
  header.put_le32(attempt)
  header.put_le32(checksum(file[size..]))
  header.put_le64s(offsets, offset => u64(offset))
  header.put_le32s(own_checksums(file, offsets), listed => listed)
  file[..size].copy_from(header)
}

fn checksums_at(bucket_count: BucketCount) -> Size { offsets_at + 8 * (bucket_count + 1) }

fn header_size(bucket_count: BucketCount) -> Size { checksums_at(bucket_count) + 4 * bucket_count }

pub fn checksum(bytes: [u8]) -> u32 { crc.crc32c(0, bytes) }

// Reads a list of offsets, which have to be in order, from the header's end to `end`.
pub fn decode_offsets(header: [u8], at: Size, bucket_count: BucketCount, end: Size) -> List<Size> {
  claim if succeeds { result == meaning.offsets_in(header, at, bucket_count) }
  claim if succeeds {
    every offset in result { header.size <= offset <= end }
  }

  bytes = header[at..][..8 * (bucket_count + 1)]
  offsets = bytes.load_le64s(offset => Size.of(offset) else fail Corrupt {})
  if not offsets.is_sorted() or offsets[0] != header.size or offsets.last() != end {
    fail Corrupt {}
  }

  offsets
}

// Returns the checksum that each of some buckets starts with.
pub fn own_checksums(bytes: [u8], offsets: [Size]) -> List<u32> {
  List.filled_by(offsets.size - 1, i => bucket.own_checksum(bytes[offsets[i]..offsets[i + 1]]))
}

// Checks all that follows the header of a shard's file or of a patch.
pub fn check_body(bytes: [u8], start: Size, end: Size, expected: u32) {
  if checksum(bytes.slice(start, end) else fail Corrupt {}) != expected { fail Corrupt {} }
}

pub type Header {
  pub readonly attempt: Attempt,
  body_checksum: u32,
  bucket_count: BucketCount,
  offsets: List<Size>,
  pub readonly checksums: List<u32>,
}

pub spec fn Header.describes(self, file: [u8], summary: Summary) -> Bool {
  summary.bucket_count == @bucket_count
    and @attempt == meaning.attempt_in(file)
    and @offsets == meaning.offsets_in(file, offsets_at, @bucket_count)
}

// Reads the header from the first `opening_size` bytes of a file.
pub fn Header.decode(start: [u8], summary: Summary) -> Header {
  claim every file: List<u8> {
    if succeeds and meaning.start_alike(start, file, summary.opening_size()) {
      result.describes(file, summary)
    }
  }

  claim if succeeds {
    every offset in result.offsets { offset <= summary.file_size }
  }

  claim if succeeds { summary.opening_size() <= summary.file_size }

  bucket_count = summary.bucket_count else fail Corrupt {}
  offsets_end = checksums_at(bucket_count)
  size = if summary.lists_checksums { header_size(bucket_count) } else { offsets_end }
  bytes = start.slice(0, size) else fail Corrupt {}
  if checksum(bytes) != summary.header_checksum { fail Corrupt {} }
  if not bytes.starts_with(if summary.lists_checksums { magic } else { second_magic }) {
    fail Corrupt {}
  }

  attempt = Attempt.of(bytes.load_le32(attempt_at)) else fail Corrupt {}
  body_checksum = bytes.load_le32(body_checksum_at)
  offsets = decode_offsets(bytes, offsets_at, bucket_count, summary.file_size)
  checksums = if summary.lists_checksums {
    bytes[offsets_end..].load_le32s(listed => listed)
  } else {
    check_body(start, size, summary.file_size, body_checksum)
    own_checksums(start, offsets)
  }

  Header { attempt, body_checksum, bucket_count, offsets, checksums }
}

// The only bucket that can hold a key with this hash.
pub fn Header.bucket_for(self, hash: u64) -> Size { perfect_hash.bucket_of(hash, @bucket_count) }

pub fn Header.extent(self, number: Size) -> Extent {
  Extent { at: @offsets[number], size: @offsets[number + 1] - @offsets[number] }
}

// A whole shard that has been read and checked. `file` has the shard's file, and then any patch.
pub data Contents {
  file: [u8],
  patch_at: Size,
  attempt: Attempt,
  buckets: List<Extent>,
  checksums: List<u32>,
}

pub spec fn Contents.own_file(self) -> List<u8> { meaning.part(@file, 0, @patch_at) }

pub spec fn Contents.bucket_bytes(self) -> List<List<u8>> {
  @buckets.map(extent => extent.of(@file))
}

pub spec fn Contents.shard(self, hasher: Hasher) -> Shard {
  bucket_count = BucketCount.of(@buckets.size) else 1
  Shard { scheme: Scheme { hasher, attempt: @attempt, bucket_count }, buckets: @bucket_bytes() }
}

pub fn Contents.decode(file: [u8], summary: Summary) -> Contents {
  from file
  claim if succeeds {
    result.file == file
      and result.patch_at == summary.file_size <= file.size
      and summary.bucket_count == result.buckets.size
      and result.attempt == meaning.attempt_in(result.own_file())
      and result.bucket_bytes() == meaning.buckets_in(result.own_file(), result.buckets.size)
  }

  header = Header.decode(file, summary)
  if summary.lists_checksums {  // Otherwise it was checked along with the header.
    check_body(file, header_size(header.bucket_count), summary.file_size, header.body_checksum)
  }

  buckets = List.filled_by(header.bucket_count, number => header.extent(number))

  Contents {
    file,
    patch_at: summary.file_size,
    attempt: header.attempt,
    buckets,
    checksums: header.checksums,
  }
}

// Each bucket that isn't patched is the one in the shard's own file.
pub spec fn Contents.rests_on_own_file(self) -> Bool {
  every number, extent in @buckets {
    extent.at > @patch_at
      or extent.of(@file) == meaning.buckets_in(@own_file(), @buckets.size)[number]
  }
}

pub fn Contents.is_patched(self, number: Size) -> Bool { @buckets[number].at > @patch_at }

pub fn Contents.bucket_for(self, hash: u64) -> Size { perfect_hash.bucket_of(hash, @buckets.size) }

// Returns the records in the order of their slots.
pub fn Contents.records(self) -> List<Record> {
  claim if succeeds {
    bucket.pairs(result) == @bucket_bytes().flat_map(bytes => meaning.pairs_in(bytes))
  }

  var records = List<Record>()
  for number, extent in @buckets {
    invariant bucket.pairs(records)
      == @bucket_bytes()[..number].flat_map(bytes => meaning.pairs_in(bytes))

    records.append(bucket.records_in(extent.within(@file)))
  }

  records
}

// Checks what the file's checksum takes on trust: that each bucket's own checksum is right, and
// that a lookup of each key would go to that key's own slot.
pub fn Contents.check_buckets(self, hasher: Hasher) {
  for number, extent in @buckets {
    bytes = extent.within(@file)
    bucket.check(bytes, number, @checksums[number])
    for slot, record in bucket.records_in(bytes) {
      hash = hasher.slot_hash(@attempt, record.key)
      if @bucket_for(hash) != number or bucket.slot_for(bytes, hash) != slot { fail Corrupt {} }
    }
  }
}
