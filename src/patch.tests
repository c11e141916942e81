import ./shard { Effort }

const hasher = Hasher.new(1)
const keys: List<Text> = List.filled_by(64, n => "key number {n}")
const values: List<Text> = ["", "first", "second", "x".repeat(300)]

// The first 40 keys, in four buckets.
fn sealed_shard() -> shard.Sealed {
  records = keys[..40].map(key => Record { key: key.bytes, value: values[1].bytes })
  shard.seal(records, hasher, Effort { attempts: 8, tries: perfect_hash.max_tries })
    else panic("no function was found")
}

fn contents_of(file: [u8], base: shard.Summary, summary: PatchSummary?) -> Contents {
  var contents = Contents.decode(file, base)
  if summary is some(its) { apply(edit contents, its) }
  contents
}

type KeyNumber = Int where 0 <= it < 64
type ValueNumber = Int where 0 <= it < 4
type Batches = List<Map<KeyNumber, ValueNumber?>> where it.size <= 4

test "after any patches, a shard answers as a Map does" (batches: Batches) {
  base = sealed_shard()
  var model = Map.of_pairs(List.filled_by(40, key => (key, 1)))
  var file = copy base.file, summary: PatchSummary? = none
  for steps in batches {
    before = copy model
    var changes = List<Change>()
    for key, value in steps {
      changes.push(Change { key: keys[key].bytes, value: value.map(n => values[n].bytes) })
      if value is some(n) { model[key] = n } else { _ = model.swap_remove(key) }
    }

    outcome =
      make(contents_of(file, base.summary, summary), changes, hasher, perfect_hash.max_tries)
    expect (outcome is :unchanged) == (model == before)
    :patched(patched) = outcome else continue
    expect patched.tally == Tally {
      added: model.count((key, _) => not before.has(key)),
      replaced: model.count((key, value) => before.has(key) and before.get(key) != value),
      deleted: before.count((key, _) => not model.has(key)),
    }

    expect patched.added_bytes == size_of(model) - size_of(before)
    (file, summary) = (base.file + patched.bytes, patched.summary)
    contents = contents_of(file, base.summary, summary)
    contents.check_buckets(hasher)
    expect contents.records().size == model.size
    for n, key in keys {
      expect shard.look_up(contents, key, hasher) == model.get(n).map(value => values[value].bytes)
    }
  }
}

fn size_of(model: Map<Int, Int>) -> Int {
  model.map((key, value) => keys[key].size + values[value].size).sum()
}

test "a patch has only the buckets that changed, and damage anywhere in it is noticed" {
  base = sealed_shard()
  changes = List.filled_by(40, n => Change {
    key: keys[n].bytes,
    value: values[if n == 7 { 2 } else { 1 }].bytes,
  })

  :patched(good) = make(Contents.decode(base.file, base.summary), changes, hasher, 999)
    else panic("there's no patch")
  expect good.summary.bucket_count == 1
  for at in 0..good.bytes.size {
    var flipped = copy good.bytes
    flipped[at] ^= 1 << (at % 8)
    expect contents_of(base.file + flipped, base.summary, good.summary) fails Corrupt {}
    expect contents_of(
      concat([base.file, good.bytes[..at]]),
      base.summary,
      good.summary,
    ) fails Corrupt {}
  }
}

test "there's no patch if a bucket's function isn't found" {
  base = sealed_shard()
  changes = keys[40..].map(key => Change { key: key.bytes, value: "".bytes })
  expect make(Contents.decode(base.file, base.summary), changes, hasher, 1) is :no_function
}
