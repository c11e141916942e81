const full_effort = Effort { attempts: 8, tries: perfect_hash.max_tries }
const hasher = Hasher.new(1)

fn records_of(pairs: Map<Text, Text>) -> List<Record> {
  var records = List<Record>()
  for key, value in pairs { records.push(Record { key: key.bytes, value: value.bytes }) }
  records
}

fn seal_pairs(pairs: Map<Text, Text>) -> Sealed {
  seal(records_of(pairs), hasher, full_effort) else panic("no function was found")
}

fn numbered_pairs(count: Size, value_size: fn(Int) -> Size) -> Map<Text, Text> {
  Map.of_pairs(List.filled_by(count, n => ("key {n}", "v".repeat(value_size(n)))))
}

// Looks a key up as a reader does, in one part of the file.
fn get(sealed: Sealed, key: Str) -> Text? {
  header = Header.decode(sealed.file, sealed.summary)
  hash = hasher.slot_hash(header.attempt, key)
  number = header.bucket_for(hash)
  bytes = header.extent(number).within(sealed.file)
  bucket.check(bytes, number, header.checksums[number])
  bucket.look_up(bytes, key, hash).map(value => value.utf8_lossy())
}

// Looks a key up in a whole shard, for other modules' tests.
pub fn look_up(contents: Contents, key: [u8], its_hasher: Hasher) -> [u8]? {
  from contents
  tested claim if succeeds { result == contents.shard(its_hasher).value_of(key) }

  hash = its_hasher.slot_hash(contents.attempt, key)
  bucket.look_up(contents.buckets[contents.bucket_for(hash)].within(contents.file), key, hash)
}

test "a shard answers as a Map does" (pairs: Map<Text, Text>, others: List<Text>) {
  if pairs.is_empty() { return }
  sealed = seal_pairs(pairs)
  for key in pairs.keys() + others { expect get(sealed, key) == pairs.get(key) }

  contents = Contents.decode(sealed.file, sealed.summary)
  for key in pairs.keys() + others {
    expect look_up(contents, key, hasher).map(value => value.utf8_lossy()) == pairs.get(key)
  }

  records = contents.records()
  expect records.size == pairs.size and records_of(pairs).all(record => records.has(record))
}

test "a file has room for one slot for each key, and no more" {
  sealed = seal_pairs(numbered_pairs(10, _ => 30))
  slot_size = 2 + 1 + "key 0".size + 30
  expect sealed.file.size == header_size(1) + 16 + 10 * slot_size
}

test "long records get buckets to themselves, so that a lookup reads little else" {
  expect seal_pairs(numbered_pairs(100, _ => 30)).summary.bucket_count == 10
  expect seal_pairs(numbered_pairs(100, _ => 5000)).summary.bucket_count == 400
}

test "a function is found at the largest size" {
  pairs = numbered_pairs(perfect_hash.max_slots, _ => 0)
  expect seal_pairs(pairs).summary.key_count == pairs.size
}

test "a later attempt can find what the first one didn't" {
  pairs = numbered_pairs(40, _ => 1)
  expect seal(records_of(pairs), hasher, Effort { attempts: 1, tries: 1 }) is none

  sealed = seal(records_of(pairs), hasher, Effort { attempts: 9999, tries: 1 }) else panic("none")
  for key, _ in pairs { expect get(sealed, key) == "v" }
}

test "damage anywhere is noticed, and never changes an answer" {
  pairs = numbered_pairs(12, n => if n == 0 { 200 } else { 3 })
  good = seal_pairs(pairs)
  for at in 0..good.file.size {
    var flipped = copy good, cut = copy good
    flipped.file[at] ^= 1 << (at % 8)
    cut.file.truncate(at)
    for damaged in [flipped, cut] {
      expect Contents.decode(damaged.file, damaged.summary) fails Corrupt {}
      for key in pairs.keys() + ["other"] {
        value = get(damaged, key) catch _ { continue }
        expect value == pairs.get(key)
      }
    }
  }
}

test "a file with the same keys and other values isn't taken for this one" {
  summary = seal_pairs(Map.of_pairs([("a", "1")])).summary
  expect Header.decode(seal_pairs(Map.of_pairs([("a", "2")])).file, summary) fails Corrupt {}
}

test "no run of bytes from an earlier edition brings back a value, or hides a key" (
  one_end: u16,
  other_end: u16,
) {
  var earlier = Map.of_pairs(List.filled_by(30, n => ("key {n}", copy "mon")))
  pairs = Map.of(earlier.keys(), key => (key, copy "tue"))
  if each(false, true) {
    earlier["key 30"] = earlier.swap_remove("key 29") else panic("it's there")
  }

  stale = seal_pairs(earlier).file
  var damaged = seal_pairs(pairs)
  ends = [one_end, other_end].map(end => Int(end) % (stale.size + 1)).sorted()
  damaged.file[ends[0]..ends[1]].copy_from(stale[ends[0]..ends[1]])
  for key in pairs.keys() + ["key 30"] {
    value = get(damaged, key) catch _ { continue }
    expect value == pairs.get(key)
  }
}
