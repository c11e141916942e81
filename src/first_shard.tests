// The first release's builder is kept here, to write the files that are read. It's also the plain
// version that the present format is compared with.
import splitmix
import ./perfect_hash { Tries, max_slots, max_tries }
import ./shard { Effort, Sealed }

// The bytes of padding that it's worth adding to a file to spare one record a second read.
const second_read_cost = 64

// Makes the file for records whose keys all differ. Returns none if no attempt finds a function.
fn seal(records: [Record], effort: Effort) -> Sealed? {
  for attempt in 1..=effort.attempts {
    hashes = records.map(record => hasher.strong_hash(u32(attempt), record.key))
    placement = find(hashes, effort.tries) else continue
    return lay_out(records, u32(attempt), placement)
  }

  none
}

fn lay_out(records: [Record], attempt: Attempt, placement: Placement) -> Sealed {
  key_count = placement.function.slot_count
  slots_at = header_size(key_count)
  width = best_slot_width(records)
  var file = List<u8>.filled(slots_at + key_count * width, 0), encoded = List<u8>()
  for slot, occupant in placement.occupants {
    encoded.clear()
    cursor.put_length_prefixed(edit encoded, records[occupant].key)
    cursor.put_length_prefixed(edit encoded, records[occupant].value)
    overflow_at = file.size
    edit bytes = file[slots_at + slot * width..][..width]
    if fill_slot(edit bytes, slot, encoded, overflow_at) == holds_pointer { file.extend(encoded) }
  }

  file[..magic.size].copy_from(magic)
  file.store_le32(attempt_at, attempt)
  file.store_le16(slot_width_at, u16(width))
  file.store_le32(body_checksum_at, checksum(file[slots_at..]))
  for bucket, pilot in placement.function.pilots { file.store_le16(pilots_at + 2 * bucket, pilot) }

  summary = Summary { key_count, file_size: file.size, header_checksum: checksum(file[..slots_at]) }
  Sealed { summary, file }
}

// Writes a record in a slot, or else a pointer to `overflow_at`, and returns which it was.
fn fill_slot(edit bytes: [u8], slot: Size, encoded: [u8], overflow_at: Size) -> u8 {
  edit contents = bytes[slot_contents_at..]
  kind = if encoded.size <= contents.size { holds_record } else { holds_pointer }
  if kind == holds_record {
    contents[..encoded.size].copy_from(encoded)
  } else {
    contents.store_le64(0, u64(overflow_at))
    contents.store_le64(8, u64(encoded.size))
    contents.store_le32(16, checksum(encoded))
  }

  bytes[slot_kind_at] = kind
  bytes.store_le32(0, slot_checksum(bytes, slot))
  kind
}

// Returns the width that makes the file smallest, after a charge for each record that overflows.
fn best_slot_width(records: [Record]) -> SlotWidth {
  var saving_at_width = [0; max_slot_width + 1]
  for record in records {
    size = prefixed_size(record.key) + prefixed_size(record.value)
    needed = max(slot_contents_at + size, min_slot_width)
    if needed <= max_slot_width { saving_at_width[needed] += size + second_read_cost }
  }

  var best: SlotWidth = min_slot_width
  var best_cost = Int.max_value(), saved = 0
  for width in min_slot_width..=max_slot_width {
    saved += saving_at_width[width]
    cost = width * records.size - saved
    if cost < best_cost { (best, best_cost) = (width, cost) }
  }

  best
}

fn prefixed_size(field: [u8]) -> Int { u64(field.size | 1).bit_width().ceil_div(7) + field.size }

// A function, and which key it puts in each slot, as an index into the keys' hashes.
data Placement { function: PerfectHash, occupants: List<Size> }

// Looks for a function that gives each hash its own slot. Returns none if some bucket runs out of
// tries, as it always does if two hashes are equal, or if there are none or too many.
fn find(hashes: [u64], tries: Tries) -> Placement? {
  slot_count = try SlotCount.of(hashes.size)
  function = PerfectHash { slot_count, pilots: try find_pilots(hashes, tries) }
  occupants = occupants_of(function, hashes) else panic("the search put two keys in one slot")
  Placement { function, occupants }
}

// Works out which key is in each slot, or returns none if two keys share one. It asks the function
// as a reader would, and so takes nothing on trust from the search.
fn occupants_of(function: PerfectHash, hashes: [u64]) -> List<Size>? {
  require function.slot_count == hashes.size

  var occupants = List<Size>.filled(hashes.size, 0)
  for key, hash in hashes { occupants[function.slot(hash)] = key }
  for key, hash in hashes {
    if occupants[function.slot(hash)] != key { return none }
  }

  for slot, key in occupants {
    if function.slot(hashes[key]) != slot { return none }
  }

  occupants
}

fn find_pilots(hashes: [u64], tries: Tries) -> List<u16>? {
  require 1 <= hashes.size <= max_slots

  buckets = Buckets.of(hashes)
  var pilots = List<u16>.filled(bucket_count(hashes.size), 0)
  var is_taken = List.filled(hashes.size, false), first_free = 0

  var fullest_first = List.filled_by(pilots.size, bucket => u16(bucket))
  fullest_first.sort_by_int(bucket => -buckets.members(bucket).size)
  for bucket in fullest_first {
    members = buckets.members(bucket)
    if members.size > 1 {
      pilots[bucket] = try place_bucket(members, edit is_taken, tries)
    } else if members.size == 1 {
      while is_taken[first_free] { first_free += 1 }
      is_taken[first_free] = true
      pilots[bucket] = u16(names_slot + first_free)
    }
  }

  pilots
}

// Takes a free slot for each member of a bucket, and returns the pilot that leads to them.
fn place_bucket(members: [u64], edit is_taken: [Bool], tries: Tries) -> u16? {
  require 1 <= is_taken.size <= max_slots, members.size >= 2

  slot_count = is_taken.size
  for pilot in 0..tries {
    // Most tries end here. Testing two keys together makes the branch easier to predict.
    first = scatter(members[0], u16(pilot), slot_count)
    second = scatter(members[1], u16(pilot), slot_count)
    if is_taken[first] | is_taken[second] { continue }

    var placed = 0
    for hash in members {
      slot = scatter(hash, u16(pilot), slot_count)
      if is_taken[slot] { break }
      is_taken[slot] = true
      placed += 1
    }

    if placed == members.size { return u16(pilot) }
    for hash in members[..placed] { is_taken[scatter(hash, u16(pilot), slot_count)] = false }
  }

  none
}

// Hashes grouped by bucket. Those of bucket b are from `starts[b]` up to `starts[b + 1]`.
type Buckets { hashes: List<u64>, starts: List<u16> }

fn Buckets.of(hashes: [u64]) -> Buckets {
  require 1 <= hashes.size <= max_slots

  count = bucket_count(hashes.size)
  var starts = List<u16>.filled(count + 1, 0)
  for hash in hashes { starts[bucket_of(hash, count)] += 1 }
  for bucket in 1..=count { starts[bucket] += starts[bucket - 1] }

  // Each start is now at its bucket's end, and moves back as the bucket is filled.
  var grouped = List<u64>.filled(hashes.size, 0)
  for hash in hashes {
    edit start = starts[bucket_of(hash, count)]
    start -= 1
    grouped[start] = hash
  }

  Buckets { hashes: grouped, starts }
}

fn Buckets.members(self, bucket: Size) -> [u64] { @hashes[@starts[bucket]..@starts[bucket + 1]] }

fn random_hashes(count: Size, seed: u64) -> List<u64> {
  var state = seed
  List.filled_by(count, _ => splitmix.next(edit state))
}

fn expect_a_slot_each(hashes: [u64]) {
  placement = find(hashes, max_tries) else panic("no function was found")
  slots = hashes.map(hash => Int(placement.function.slot(hash)))
  expect placement.function.slot_count == hashes.size
  expect slots.sorted() == List.filled_by(hashes.size, slot => slot)
}

test "the keys fill the slots, one to each, by the second attempt" (extra: u8, seed: u64) {
  first = random_hashes(1 + Int(extra), seed)
  second = random_hashes(first.size, splitmix.mix(seed +% 1))
  expect_a_slot_each(if find(first, max_tries) is not none { first } else { second })
}

// No bucket has just one key, so the last pair has to hit the last two slots, and would need pilot
// 34,386. This is why a shard gets several attempts.
test "an attempt can be unlucky even with every try" {
  expect find(random_hashes(107, 18_439_226_551_642_760_801), max_tries) is none
}

test "a function is found at the largest size" { expect_a_slot_each(random_hashes(max_slots, 1)) }

test "there's no function for no keys, too many, or two with the same hash" {
  expect find([], max_tries) is none
  expect find(random_hashes(max_slots + 1, 1), max_tries) is none
  expect find([7, 99, 7], max_tries) is none
}

test "the search gives up when a bucket runs out of tries" {
  expect find(random_hashes(200, 1), 1) is none
  expect find(random_hashes(1, 1), 1) is not none
}

test "the check refuses a function that puts two keys in one slot" {
  both_in_slot_0 = PerfectHash { slot_count: 2, pilots: [names_slot] }
  expect occupants_of(both_in_slot_0, [1, 2]) is none
}

const full_effort = Effort { attempts: 8, tries: max_tries }
const hasher = Hasher.new(1)

fn records_of(pairs: Map<Text, Text>) -> List<Record> {
  var records = List<Record>()
  for key, value in pairs { records.push(Record { key: key.bytes, value: value.bytes }) }
  records
}

fn seal_pairs(pairs: Map<Text, Text>) -> Sealed {
  seal(records_of(pairs), full_effort) else panic("no function was found")
}

fn numbered_pairs(count: Size, value_size: fn(Int) -> Size) -> Map<Text, Text> {
  Map.of_pairs(List.filled_by(count, n => ("key {n}", "v".repeat(value_size(n)))))
}

// Returns a key's value, and how many reads it took.
fn get(sealed: Sealed, key: Str) -> (Text?, Int) {
  get_with(Header.decode(sealed.file, sealed.summary), sealed.file, key)
}

fn get_with(header: Header, file: [u8], key: Str) -> (Text?, Int) {
  var reads = 0
  value = header.look_up(key, hasher, (at, size) => {
    reads += 1
    copy (file.slice(at, at + size) else fail Corrupt {})
  })

  (value.map(bytes => bytes.utf8_lossy()), reads)
}

test "a shard answers as a Map does" (pairs: Map<Text, Text>, others: List<Text>) {
  if pairs.is_empty() { return }
  sealed = seal_pairs(pairs)
  for key in pairs.keys() + others { expect get(sealed, key).0 == pairs.get(key) }

  records = decode_records(sealed.file, sealed.summary)
  expect records.size == pairs.size and records_of(pairs).all(record => records.has(record))
}

test "a file has room for one slot for each key, and no more" {
  sealed = seal_pairs(numbered_pairs(10, _ => 30))
  slot_width = 5 + (1 + "key 0".size) + (1 + 30)
  expect sealed.file.size == 18 + 2 * 4 + 10 * slot_width
}

test "a usual record takes one read, and a rare long one takes two" {
  sealed = seal_pairs(numbered_pairs(50, n => if n == 7 { 900 } else { 20 + n % 9 }))
  expect get(sealed, "key 8") == (some("v".repeat(28)), 1)
  expect get(sealed, "key 7") == (some("v".repeat(900)), 2)
}

test "values come back at each size where their form changes" {
  size = each(0, 13, 14, 127, 128, 1011, 1012, 16_383, 16_384)
  expect get(seal_pairs(numbered_pairs(1, _ => size)), "key 0").0 == "v".repeat(size)
}

test "a later attempt can find what the first one didn't" {
  pairs = numbered_pairs(6, _ => 1)
  expect seal(records_of(pairs), Effort { attempts: 1, tries: 1 }) is none

  sealed = seal(records_of(pairs), Effort { attempts: 9999, tries: 1 }) else panic("none")
  for key, _ in pairs { expect get(sealed, key).0 == "v" }
}

test "damage anywhere is noticed, and never changes an answer" {
  pairs = numbered_pairs(4, n => if n == 0 { 200 } else { 3 })
  good = seal_pairs(pairs)
  header = Header.decode(good.file, good.summary)
  for at in 0..good.file.size {
    var flipped = copy good, cut = copy good
    flipped.file[at] ^= 1 << (at % 8)
    cut.file.truncate(at)
    for damaged in [flipped, cut] {
      expect decode_records(damaged.file, damaged.summary) fails Corrupt {}
      expect Header.decode(damaged.file, damaged.summary) fails Corrupt {}

      // The damage may also come after the header has been read.
      for key in pairs.keys() + ["other"] {
        (value, _) = get_with(header, damaged.file, key) catch _ { continue }
        expect value == pairs.get(key)
      }
    }
  }
}

test "a file with the same keys and other values isn't taken for this one" {
  summary = seal_pairs(Map.of_pairs([("a", "1")])).summary
  expect Header.decode(seal_pairs(Map.of_pairs([("a", "2")])).file, summary) fails Corrupt {}
}

test "the present format gives the same answers" (pairs: Map<Text, Text>, others: List<Text>) {
  if pairs.is_empty() { return }
  first = seal_pairs(pairs)
  present = shard.seal(records_of(pairs), hasher, full_effort) else panic("no function was found")
  contents = shard.Contents.decode(present.file, present.summary)
  for key in pairs.keys() + others {
    expect shard.look_up(contents, key, hasher).map(value => value.utf8_lossy())
      == get(first, key).0
  }

  expect contents.records().sorted_by(record => record.key)
    == decode_records(first.file, first.summary).sorted_by(record => record.key)
}

test "a sound slot from another edition is refused, even if it comes after the header is read" {
  good = seal_pairs(Map.of_pairs([("a", "1")]))
  stale = seal_pairs(Map.of_pairs([("a", "2")]))
  damaged = concat([good.file[..header_size(1)], stale.file[header_size(1)..]])
  expect Header.decode(damaged, good.summary) fails Corrupt {}

  header = Header.decode(good.file, good.summary)
  expect header.look_up("a", hasher, (at, size) => copy damaged[at..][..size]) fails Corrupt {}
}
