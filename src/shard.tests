const full_effort = Effort { attempts: 8, tries: perfect_hash.max_tries }
const hasher = Hasher.new(1)

fn records_of(pairs: Map<Text, Text>) -> List<Record> {
  var records = List<Record>()
  for key, value in pairs { records.push(Record { key: key.bytes, value: value.bytes }) }
  records
}

fn seal_pairs(pairs: Map<Text, Text>) -> Sealed {
  seal(records_of(pairs), hasher, full_effort) else panic("no function was found")
}

fn numbered_pairs(count: Size, value_size: fn(Int) -> Size) -> Map<Text, Text> {
  Map.of_pairs(List.filled_by(count, n => ("key {n}", "v".repeat(value_size(n)))))
}

// Returns a key's value, and how many reads it took.
fn get(sealed: Sealed, key: Str) -> (Text?, Int) {
  var reads = 0
  value = Header.decode(sealed.file, sealed.summary).look_up(key, hasher, (at, size) => {
    reads += 1
    sealed.file.slice(at, at + size).map(bytes => copy bytes)
  })

  (value.map(bytes => bytes.utf8_lossy()), reads)
}

test "a shard answers as a Map does" (pairs: Map<Text, Text>, others: List<Text>) {
  if pairs.is_empty() { return }
  sealed = seal_pairs(pairs)
  for key in pairs.keys() + others { expect get(sealed, key).0 == pairs.get(key) }

  records = decode_records(sealed.file, sealed.summary)
  expect records.size == pairs.size and records_of(pairs).all(record => records.has(record))
}

test "a file has room for one slot for each key, and no more" {
  sealed = seal_pairs(numbered_pairs(10, _ => 30))
  slot_width = 5 + (1 + "key 0".size) + (1 + 30)
  expect sealed.file.size == 18 + 2 * 4 + 10 * slot_width
}

test "a usual record takes one read, and a rare long one takes two" {
  sealed = seal_pairs(numbered_pairs(50, n => if n == 7 { 900 } else { 20 + n % 9 }))
  expect get(sealed, "key 8") == (some("v".repeat(28)), 1)
  expect get(sealed, "key 7") == (some("v".repeat(900)), 2)
}

test "values come back at each size where their form changes" {
  size = each(0, 13, 14, 127, 128, 1011, 1012, 16_383, 16_384)
  expect get(seal_pairs(numbered_pairs(1, _ => size)), "key 0").0 == "v".repeat(size)
}

test "a later attempt can find what the first one didn't" {
  pairs = numbered_pairs(6, _ => 1)
  expect seal(records_of(pairs), hasher, Effort { attempts: 1, tries: 1 }) is none

  sealed = seal(records_of(pairs), hasher, Effort { attempts: 9999, tries: 1 }) else panic("none")
  for key, _ in pairs { expect get(sealed, key).0 == "v" }
}

test "damage anywhere is noticed, and never changes an answer" {
  pairs = numbered_pairs(4, n => if n == 0 { 200 } else { 3 })
  good = seal_pairs(pairs)
  for at in 0..good.file.size {
    var flipped = copy good, cut = copy good
    flipped.file[at] ^= 1 << (at % 8)
    cut.file.truncate(at)
    for damaged in [flipped, cut] {
      expect decode_records(damaged.file, damaged.summary) fails Corrupt {}
      for key in pairs.keys() + ["other"] {
        (value, _) = get(damaged, key) catch _ { continue }
        expect value == pairs.get(key)
      }
    }
  }
}

test "a file with the same keys and other values isn't taken for this one" {
  summary = seal_pairs(Map.of_pairs([("a", "1")])).summary
  expect Header.decode(seal_pairs(Map.of_pairs([("a", "2")])).file, summary) fails Corrupt {}
}
