// Rebuilds a shard that has a few changes by solving only the buckets that they fall in. The result
// is a patch, which has every bucket that differs from those in the shard's file, and so replaces
// any earlier patch. Its numbers are little-endian, and its offsets count from its own start.
//
//   header    checksum of the rest of the patch: u32, a u32 for each bucket's number, in order,
//             a u64 for where each starts, and for where the last ends, and each one's
//             checksum: u32, which the second release left out
//   buckets   as in bucket.stet
import bytes { Bytes }
import ./batch { Change, Tally }
import ./bucket { Corrupt, Extent, Record }
import ./hashing { Hasher }
import ./meaning { Pair, Scheme }
import ./perfect_hash { BucketCount, Tries }
import ./shard { Contents }

const numbers_at = 4

// What the manifest says of a patch.
pub data PatchSummary {
  bucket_count: BucketCount,
  size: Size,
  header_checksum: u32,
  lists_checksums: Bool = false,
}

pub PatchSummary is Bytes

pub fn PatchSummary.header_size(self) -> Size {
  checksums_at(@bucket_count) + if @lists_checksums { 4 * @bucket_count } else { 0 }
}

// How much of the patch has to be read before any one bucket can be checked.
pub fn PatchSummary.opening_size(self) -> Size {
  if @lists_checksums { @header_size() } else { @size }
}

// `added_bytes` is the change in the size of the shard's keys and values.
pub data Patched { summary: PatchSummary, bytes: List<u8>, tally: Tally, added_bytes: Int }

pub type Outcome = unchanged | no_function | patched(Patched)

// Applies changes whose keys all differ.
pub fn make(contents: Contents, changes: [Change], hasher: Hasher, tries: Tries) -> Outcome {
  hash_of = changes.map(change => hasher.slot_hash(contents.attempt, change.key))
  order = List.filled_by(changes.size, i => i).sorted_by(i => hash_of[i])

  var body = List<u8>(), numbers = List<Size>(), offsets = List<Size>()
  var tally = Tally {}, added_bytes = 0, next = 0
  for number, extent in contents.buckets {
    first = next
    while next < order.size and contents.bucket_for(hash_of[order[next]]) == number { next += 1 }
    if first == next and not contents.is_patched(number) { continue }

    before = tally
    bytes = extent.within(contents.file)
    var records = if first == next { [] } else { bucket.records_in(bytes) }
    for i in order[first..next] {
      added_bytes += change_records(edit records, changes[i], edit tally)
    }

    if tally == before and not contents.is_patched(number) { continue }

    numbers.push(number)
    offsets.push(body.size)
    if tally == before {
      body.extend(bytes)
    } else {
      hashes = records.map(record => hasher.slot_hash(contents.attempt, record.key))
      if not bucket.write_all(edit body, number, records, hashes, tries) { return :no_function }
    }
  }

  if tally == Tally {} { return :unchanged }
  offsets.push(body.size)
  (summary, bytes) = lay_out(numbers, offsets, body)
  :patched(Patched { summary, bytes, tally, added_bytes })
}

// Applies one change to a bucket's records, and returns how many bytes that added.
inline fn change_records(edit records: List<Record>, change: Change, edit tally: Tally) -> Int {
  from change

  var added = 0, old_value: [u8]? = none
  if records.find_where(record => record.key == change.key) is some(at) {
    removed = records.swap_remove(at)
    added -= removed.size()
    old_value = removed.value
  }

  if change.value is some(value) {
    records.push(Record { key: change.key, value })
    added += change.key.size + value.size
  }

  tally.count(old_value, change.value)
  added
}

fn lay_out(numbers: [Size], offsets: [Size], body: [u8]) -> (PatchSummary, List<u8>) {
  body_at = checksums_at(numbers.size) + 4 * numbers.size
  var bytes = List<u8>()
  bytes.put_le32(shard.checksum(body))
  bytes.put_le32s(numbers, number => u32(number))
  bytes.put_le64s(offsets, offset => u64(body_at + offset))
  bytes.put_le32s(shard.own_checksums(body, offsets), checksum => checksum)
  header_checksum = shard.checksum(bytes)
  bytes.extend(body)
  summary = PatchSummary {
    bucket_count: numbers.size,
    size: bytes.size,
    header_checksum,
    lists_checksums: true,
  }

  (summary, bytes)
}

fn offsets_at(bucket_count: BucketCount) -> Size { numbers_at + 4 * bucket_count }

fn checksums_at(bucket_count: BucketCount) -> Size {
  offsets_at(bucket_count) + 8 * (bucket_count + 1)
}

pub type Header {
  body_checksum: u32,
  numbers: List<u32>,
  offsets: List<Size>,
  pub readonly checksums: List<u32>,
}
  claim are_rising(@numbers)
  claim @offsets.size == @numbers.size + 1

spec fn are_rising(numbers: [u32]) -> Bool {
  every later, number in numbers {
    every earlier in 0..later { numbers[earlier] < number }
  }
}

pub spec fn Header.describes(self, patch: [u8], summary: PatchSummary) -> Bool {
  @numbers == meaning.numbers_in(patch, summary.bucket_count)
    and @offsets == meaning.patch_offsets_in(patch, summary.bucket_count)
}

// Reads the header from the first `opening_size` bytes of a patch.
pub fn Header.decode(start: [u8], summary: PatchSummary) -> Header {
  claim every patch: List<u8> {
    if succeeds and meaning.start_alike(start, patch, summary.opening_size()) {
      result.describes(patch, summary)
    }
  } by {
    meaning.numbers_are_alike(start, patch, summary.opening_size())
  }

  claim if succeeds {
    every offset in result.offsets { 0 < offset <= summary.size }
  }

  claim if succeeds { summary.opening_size() <= summary.size }

  bytes = start.slice(0, summary.header_size()) else fail Corrupt {}
  if shard.checksum(bytes) != summary.header_checksum { fail Corrupt {} }

  count = summary.bucket_count
  body_checksum = bytes.load_le32(0)
  numbers = bytes[numbers_at..offsets_at(count)].load_le32s(number => number)
  if any i in 1..numbers.size { numbers[i - 1] >= numbers[i] } { fail Corrupt {} }
  offsets = shard.decode_offsets(bytes, offsets_at(count), count, summary.size)
  checksums = if summary.lists_checksums {
    bytes[checksums_at(count)..].load_le32s(listed => listed)
  } else {
    shard.check_body(start, bytes.size, summary.size, body_checksum)
    shard.own_checksums(start, offsets)
  }

  proof meaning.numbers_are_alike(start, bytes, bytes.size)
  Header { body_checksum, numbers, offsets, checksums }
}

// Returns a bucket's position in the patch, or none if the one in the shard's file still stands.
pub fn Header.find(self, number: Size) -> Size? {
  claim result == @numbers.find_where(other => other == number)

  at = @numbers.partition_point(other => other < number)
  if at == @numbers.size or @numbers[at] != number { none } else { at }
}

pub fn Header.extent(self, position: Size) -> Extent {
  Extent { at: @offsets[position], size: @offsets[position + 1] - @offsets[position] }
}

// Checks the patch that follows a shard's file in `contents.file`, and puts its buckets in place.
pub fn apply(edit contents: Contents, summary: PatchSummary) {
  spec patch = meaning.part(old contents.file, old contents.patch_at, old contents.file.size)
  claim identical(contents, Contents {
    ..old contents,
    buckets: contents.buckets,
    checksums: contents.checksums,
  })

  claim if succeeds {
    contents.bucket_bytes()
      == meaning.patched((old contents).bucket_bytes(), patch, summary.bucket_count)
  }

  claim contents.buckets.size == old contents.buckets.size
  claim every number, extent in contents.buckets {
    extent.at > contents.patch_at or extent == (old contents.buckets)[number]
  }

  bytes = contents.file[contents.patch_at..]
  header = Header.decode(bytes, summary)
  if bytes.size != summary.size { fail Corrupt {} }
  shard.check_body(bytes, summary.header_size(), summary.size, header.body_checksum)
  prove header.describes(patch, summary)

  for i, number in header.numbers {
    invariant every other, extent in contents.buckets {
      if header.numbers.find_where(listed => listed == other) is some(position) and position < i {
        extent.at == contents.patch_at + header.offsets[position]
          and extent.at + extent.size == contents.patch_at + header.offsets[position + 1]
      } else {
        extent == (old contents.buckets)[other]
      }
    }

    if number >= contents.buckets.size { fail Corrupt {} }
    extent = header.extent(i)
    contents.buckets[number] = Extent { ..extent, at: contents.patch_at + extent.at }
    contents.checksums[number] = header.checksums[i]
  }

  prove every number, extent in contents.buckets {
    extent.of(contents.file)
      == (meaning.replacement_in(patch, summary.bucket_count, number)
        else (old contents).bucket_bytes()[number])
  } by {
    unfold meaning.replacement_in(patch, summary.bucket_count, number)
  }
}
