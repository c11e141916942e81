// Rebuilds a shard that has a few changes by solving only the buckets that they fall in. The result
// is a patch, which has every bucket that differs from those in the shard's file, and so replaces
// any earlier patch. Its numbers are little-endian, and its offsets count from its own start.
//
//   header    checksum of the rest of the patch: u32, a u32 for each bucket's number, in order,
//             a u64 for where each starts, and for where the last ends, and each one's
//             checksum: u32, which the second release left out
//   buckets   as in bucket.stet
part proofs/patch

import bytes { Bytes }
import ./batch { Change, Tally }
import ./bucket { Corrupt, Extent, Record }
import ./hashing { Attempt, Hasher }
import ./meaning { Pair, Scheme, Shard }
import ./perfect_hash { BucketCount, Tries }
import ./shard { Contents }

const numbers_at = 4

// What the manifest says of a patch.
pub data PatchSummary {
  bucket_count: BucketCount,
  size: Size,
  header_checksum: u32,
  lists_checksums: Bool = false,
}

pub PatchSummary is Bytes

pub fn PatchSummary.header_size(self) -> Size {
  checksums_at(@bucket_count) + if @lists_checksums { 4 * @bucket_count } else { 0 }
}

// How much of the patch has to be read before any one bucket can be checked.
pub fn PatchSummary.opening_size(self) -> Size {
  if @lists_checksums { @header_size() } else { @size }
}

// `added_bytes` is the change in the size of the shard's keys and values.
pub data Patched { summary: PatchSummary, bytes: List<u8>, tally: Tally, added_bytes: Int }

pub type Outcome = unchanged | no_function | patched(Patched)

// `after` is perfect, and has the values and the number of slots that the changes should leave.
pub spec fn follows(after: Shard, before: Shard, changes: [Change], tally: Tally) -> Bool {
  after.is_perfect()
    and after.slot_count() == before.slot_count() + tally.added - tally.deleted
    and every pair: Pair {
      after.gives(pair) == batch.leaves(changes, pair, before.gives(pair))
    }
}

// Applies changes whose keys all differ.
pub fn make(contents: Contents, changes: [Change], hasher: Hasher, tries: Tries) -> Outcome {
  spec before = contents.shard(hasher)
  spec unpatched = Shard {
    ..before,
    buckets: meaning.buckets_in(contents.own_file(), contents.buckets.size),
  }

  spec is_sound =
    before.is_perfect() and contents.rests_on_own_file() and batch.keys_differ(changes)

  // With the new patch in place of any earlier one, the shard has all of the changes.
  claim if succeeds and is_sound and result is :patched(made) {
    follows(
      unpatched.with_patch(made.bytes, made.summary.bucket_count),
      before,
      changes,
      made.tally,
    )
  }

  claim if succeeds and result is :patched(made) { made.summary.size == made.bytes.size }
  claim if succeeds and is_sound and result is :unchanged {
    follows(before, before, changes, Tally {})
  }

  (ordered, numbers) = in_bucket_order(contents, changes, hasher)
  var draft = Draft {}, next = 0
  for number in 0..contents.buckets.size {
    invariant if is_sound { draft.is_done_before(number, contents, changes, hasher) }

    first = next
    while next < numbers.size and numbers[next] == number {
      invariant first <= next <= numbers.size and every i in first..next { numbers[i] == number }

      next += 1
    }

    spec earlier = draft
    proof if is_sound {
      run_is_share(before.scheme, changes, ordered, numbers, first, next, number)
    }

    if not draft.add(contents, number, ordered[first..next], hasher, tries) { return :no_function }
    proof if is_sound {
      one_more_is_done(earlier, draft, number, contents, changes, ordered[first..next], hasher)
    }
  }

  proof if is_sound { all_done_follows(draft, contents, changes, hasher) }
  if draft.tally == Tally {} { return :unchanged }
  (summary, bytes) = lay_out(draft.numbers, draft.offsets, draft.body)
  proof if is_sound { patch_has_draft(draft, contents, bytes) }
  :patched(Patched { summary, bytes, tally: draft.tally, added_bytes: draft.added_bytes })
}

// Returns the changes in the order of their buckets, and each one's bucket.
fn in_bucket_order(
  contents: Contents,
  changes: [Change],
  hasher: Hasher,
) -> (List<Change>, List<Size>) {
  from changes
  claim is_in_bucket_order(contents.shard(hasher).scheme, changes, result.0, result.1)

  var numbered = changes.map(
    change => (change, contents.bucket_for(hasher.slot_hash(contents.attempt, change.key)))
  )
  spec unsorted = numbered
  numbered.sort_by_int(one => one.1)
  prove unsorted.map(one => one.0) == changes
  (numbered.map(one => one.0), numbered.map(one => one.1))
}

// A patch's buckets so far. `offsets` has where each starts in `body`, and where the last ends.
type Draft {
  numbers: List<u32> = [],
  offsets: List<Size> = [0],
  body: List<u8> = [],
  tally: Tally = Tally {},
  added_bytes: Int = 0,
}

// Gives a bucket its changes, and adds it unless it's still the one in the shard's file. Returns
// false if no function is found for it.
inline fn Draft.add(
  edit self,
  contents: Contents,
  number: Size,
  changes: [Change],
  hasher: Hasher,
  tries: Tries,
) -> Bool {
  require number < contents.buckets.size
  proved require @ends_before(number)
  claim if succeeds and result {
    @ends_before(number + 1) and @has_added(old self, number, contents, changes, hasher)
  }

  if changes.is_empty() and not contents.is_patched(number) { return true }
  spec earlier = self
  bytes = contents.buckets[number].within(contents.file)
  (tally, added_bytes) = change_bucket(
    edit @body,
    bytes,
    number,
    changes,
    hasher,
    contents.attempt,
    tries,
  ) else return false
  @tally = @tally.plus(tally)
  @added_bytes += added_bytes
  if tally == Tally {} {
    if not contents.is_patched(number) { return true }
    @body.extend(bytes)
  }

  proof meaning.parts_grow(earlier.body, @body, @offsets)
  @numbers.push(u32(number))
  @offsets.push(@body.size)
  prove @replacement(number) == @body[earlier.body.size..]
  prove if tally == Tally {} { @body[earlier.body.size..] == bytes }
  prove every other in 0..contents.buckets.size {
    other == number or @replacement(other) == earlier.replacement(other)
  }

  true
}

// Appends a bucket as some changes leave it, unless they change nothing. Returns what they did and
// how many bytes of keys and values they added, or none if no function is found.
fn change_bucket(
  edit out: List<u8>,
  bytes: [u8],
  number: Size,
  changes: [Change],
  hasher: Hasher,
  attempt: Attempt,
  tries: Tries,
) -> (Tally, Int)? {
  claim if succeeds { out.size >= old out.size and out[..old out.size] == old out }
  claim if succeeds and result is some((tally, _)) {
    only_adds(Tally {}, tally) and (tally != Tally {} or out == old out)
  }

  claim every scheme: Scheme {
    if succeeds
        and result is some((tally, _))
        and scheme.hasher == hasher
        and scheme.attempt == attempt {
      is_changed(
        scheme,
        number,
        bytes,
        if tally == Tally {} { bytes } else { out[old out.size..] },
        changes,
        tally.added - tally.deleted,
      )
    }
  }

  if changes.is_empty() { return (Tally {}, 0) }
  var records = bucket.records_in(bytes)
  (tally, added_bytes) = change_records(edit records, changes)
  prove every scheme: Scheme {
    if tally == Tally {} { is_changed(scheme, number, bytes, bytes, changes, 0) }
  } by {
    if scheme.fits(bytes, number) { meaning.own_pairs_are_found(scheme, bytes, number) }
  }

  if tally == Tally {} { return (tally, 0) }

  spec start = out.size
  hashes = shard.hashes_of(records, hasher, attempt)
  if not bucket.write_all(edit out, number, records, hashes, tries) { return none }
  prove every scheme: Scheme {
    if scheme.hasher == hasher and scheme.attempt == attempt {
      is_changed(scheme, number, bytes, out[start..], changes, tally.added - tally.deleted)
    }
  } by {
    rewritten_is_changed(
      scheme,
      number,
      bytes,
      out[start..],
      changes,
      bucket.pairs(records),
      hashes,
    )
  }

  (tally, added_bytes)
}

// Applies changes to a bucket's records. Returns what they did, and how many bytes they added.
fn change_records(edit records: List<Record>, changes: [Change]) -> (Tally, Int) {
  from changes
  spec stored = bucket.pairs(old records)
  spec are_distinct = stored.all_distinct(pair => pair.key) and batch.keys_differ(changes)
  claim only_adds(Tally {}, result.0)
    and records.size == stored.size + result.0.added - result.0.deleted
  claim if are_distinct { batch.are_left(bucket.pairs(records), stored, changes) }
  claim if result.0 == Tally {} { batch.are_left(bucket.pairs(records), stored, []) }

  var tally = Tally {}, added_bytes = 0
  for change in changes {
    invariant if are_distinct { bucket.pairs(records).all_distinct(pair => pair.key) }

    added_bytes += change_record(edit records, change, edit tally)
  }

  (tally, added_bytes)
}

// Applies one change to a bucket's records, and returns how many bytes that added.
inline fn change_record(edit records: List<Record>, change: Change, edit tally: Tally) -> Int {
  from change
  spec stored = bucket.pairs(old records)
  claim only_adds(old tally, tally)
  claim records.size - tally.added + tally.deleted
    == stored.size - old tally.added + old tally.deleted
  claim if stored.all_distinct(pair => pair.key) {
    bucket.pairs(records).all_distinct(pair => pair.key)
  }

  claim if stored.all_distinct(pair => pair.key) {
    batch.are_left(bucket.pairs(records), stored, [change])
  }

  claim if tally == old tally { batch.are_left(bucket.pairs(records), stored, []) }

  var added = 0, old_value: [u8]? = none
  if records.find_where(record => record.key == change.key) is some(at) {
    removed = records.remove(at)
    prove bucket.pairs(records) == stored.without(at)
    added -= removed.size()
    old_value = removed.value
  }

  if change.value is some(value) {
    spec others = bucket.pairs(records)
    records.push(Record { key: change.key, value })
    prove bucket.pairs(records) == others + [Pair { key: change.key, value }]
    added += change.key.size + value.size
  }

  tally.count(old_value, change.value)
  added
}

fn lay_out(numbers: [u32], offsets: [Size], body: [u8]) -> (PatchSummary, List<u8>) {
  require offsets.size == numbers.size + 1
  claim result.0.bucket_count == numbers.size and result.0.size == result.1.size
  claim meaning.numbers_in(result.1, numbers.size) == numbers
  claim meaning.parts(result.1, meaning.patch_offsets_in(result.1, numbers.size))
    == meaning.parts(body, offsets)

  body_at = checksums_at(numbers.size) + 4 * numbers.size
  var bytes = List<u8>()
  bytes.put_le32(shard.checksum(body))
  bytes.put_le32s(numbers, number => number)
  bytes.put_le64s(offsets, offset => u64(body_at + offset))
  bytes.put_le32s(shard.own_checksums(body, offsets), checksum => checksum)
  header_checksum = shard.checksum(bytes)
  bytes.extend(body)
  prove every i, offset in meaning.patch_offsets_in(bytes, numbers.size) {
    offset == body_at + offsets[i]
  }

  summary = PatchSummary {
    bucket_count: numbers.size,
    size: bytes.size,
    header_checksum,
    lists_checksums: true,
  }

  (summary, bytes)
}

fn offsets_at(bucket_count: BucketCount) -> Size { numbers_at + 4 * bucket_count }

fn checksums_at(bucket_count: BucketCount) -> Size {
  offsets_at(bucket_count) + 8 * (bucket_count + 1)
}

pub type Header {
  body_checksum: u32,
  numbers: List<u32>,
  offsets: List<Size>,
  pub readonly checksums: List<u32>,
}
  claim are_rising(@numbers)
  claim @offsets.size == @numbers.size + 1

spec fn are_rising(numbers: [u32]) -> Bool {
  every later, number in numbers {
    every earlier in 0..later { numbers[earlier] < number }
  }
}

pub spec fn Header.describes(self, patch: [u8], summary: PatchSummary) -> Bool {
  @numbers == meaning.numbers_in(patch, summary.bucket_count)
    and @offsets == meaning.patch_offsets_in(patch, summary.bucket_count)
    and every offset in @offsets { offset <= summary.size }
}

// Reads the header from the first `opening_size` bytes of a patch.
pub fn Header.decode(start: [u8], summary: PatchSummary) -> Header {
  claim every patch: List<u8> {
    if succeeds and meaning.start_alike(start, patch, summary.opening_size()) {
      result.describes(patch, summary)
    }
  } by {
    meaning.numbers_are_alike(start, patch, summary.opening_size())
  }

  claim if succeeds {
    every offset in result.offsets { 0 < offset <= summary.size }
  }

  claim if succeeds { summary.opening_size() <= summary.size }

  bytes = start.slice(0, summary.header_size()) else fail Corrupt {}
  if shard.checksum(bytes) != summary.header_checksum { fail Corrupt {} }

  count = summary.bucket_count
  body_checksum = bytes.load_le32(0)
  numbers = bytes[numbers_at..offsets_at(count)].load_le32s(number => number)
  if any i in 1..numbers.size { numbers[i - 1] >= numbers[i] } { fail Corrupt {} }
  offsets = shard.decode_offsets(bytes, offsets_at(count), count, summary.size)
  checksums = if summary.lists_checksums {
    bytes[checksums_at(count)..].load_le32s(listed => listed)
  } else {
    shard.check_body(start, bytes.size, summary.size, body_checksum)
    shard.own_checksums(start, offsets)
  }

  proof meaning.numbers_are_alike(start, bytes, bytes.size)
  Header { body_checksum, numbers, offsets, checksums }
}

// Returns a bucket's position in the patch, or none if the one in the shard's file still stands.
pub fn Header.find(self, number: Size) -> Size? {
  claim result == @numbers.find_where(other => other == number)

  at = @numbers.partition_point(other => other < number)
  if at == @numbers.size or @numbers[at] != number { none } else { at }
}

pub fn Header.extent(self, position: Size) -> Extent {
  Extent { at: @offsets[position], size: @offsets[position + 1] - @offsets[position] }
}

// Checks the patch that follows a shard's file in `contents.file`, and puts its buckets in place.
pub fn apply(edit contents: Contents, summary: PatchSummary) {
  spec patch = meaning.part(old contents.file, old contents.patch_at, old contents.file.size)
  claim identical(contents, Contents {
    ..old contents,
    buckets: contents.buckets,
    checksums: contents.checksums,
  })

  claim if succeeds {
    contents.bucket_bytes()
      == meaning.patched((old contents).bucket_bytes(), patch, summary.bucket_count)
  }

  claim contents.buckets.size == old contents.buckets.size
  claim every number, extent in contents.buckets {
    extent.at > contents.patch_at or extent == (old contents.buckets)[number]
  }

  bytes = contents.file[contents.patch_at..]
  header = Header.decode(bytes, summary)
  if bytes.size != summary.size { fail Corrupt {} }
  shard.check_body(bytes, summary.header_size(), summary.size, header.body_checksum)

  for i, number in header.numbers {
    invariant every other, extent in contents.buckets {
      if header.numbers.find_where(listed => listed == other) is some(position) and position < i {
        extent.at == contents.patch_at + header.offsets[position]
          and extent.at + extent.size == contents.patch_at + header.offsets[position + 1]
      } else {
        extent == (old contents.buckets)[other]
      }
    }

    if number >= contents.buckets.size { fail Corrupt {} }
    extent = header.extent(i)
    contents.buckets[number] = Extent { ..extent, at: contents.patch_at + extent.at }
    contents.checksums[number] = header.checksums[i]
  }

  prove every number, extent in contents.buckets {
    extent.of(contents.file)
      == (meaning.replacement_in(patch, summary.bucket_count, number)
        else (old contents).bucket_bytes()[number])
  } by {
    unfold meaning.replacement_in(patch, summary.bucket_count, number)
  }
}
