// The inner loops of a round's second stage, which answer one shard's keys.
part of rounds

// One shard's answers, in the order of its questions. Those for piece p are from `starts[p]` up to
// `starts[p + 1]`. Each begins with a byte: `absent`, or `found` plus the size of a short value,
// which follows. After `long` or `deferred` there's a varint, and a value or a key of that size.
// If the shard was probed, `sieve` is for the next round.
pub type Answers { bytes: List<u8>, starts: List<Size>, sieve: Sieve? = none }

const absent = 0
const found = 1
const long = 254
const deferred = 255

// What a round has for a key: its value or that it's absent, or else the key, to be asked again.
pub spec type Answer = known(List<u8>?) | deferred(List<u8>)

// Whether this is what a shard gives for a key. There's no Shard for one in the first format.
pub spec fn Answer.suits(self, key: [u8], shard: Shard?) -> Bool {
  match self {
    :known(value) => if shard is some(its) { value == its.value_of(key) }
    :deferred(again) => again == key
  }
}

// A value of up to this size is copied with whatever follows it, which is then cut off. That's far
// quicker than a branch on its size, which can't be predicted.
const short_size = 96

// A key on its way through a shard. `extent` is its bucket, and then its candidate.
data Asked { key: Extent, hash: u64, extent: Extent }

simd fn answer_keys(
  contents: Contents,
  hasher: Hasher,
  keys: [u8],
  room: Size,
  edit asked: List<Asked>,
  edit out: List<u8>,
) {
  spec shard = contents.shard(hasher)
  claim if succeeds { adds_answers(old out, out, fields.all_in(keys), shard) }

  find_buckets(contents, hasher, keys, edit asked)
  find_candidates(contents.file, edit asked)
  for i, one in asked {
    // The keys so far have their answers, and nothing else has been added.
    invariant adds_answers(old out, out, fields.all_in(keys)[..i], shard)

    key = keys[one.key.at..][..one.key.size]
    spec before = out
    put_match(edit out, contents.file, one.extent, key, room)
    proof one_more_answer(old out, before, out, fields.all_in(keys), i, shard)
  }
}

inline fn find_buckets(contents: Contents, hasher: Hasher, keys: [u8], edit asked: List<Asked>) {
  spec all = fields.all_in(keys)
  claim asked.size == all.size
  claim every i, one in asked { one.is_in_bucket(contents, hasher, keys, all[i]) }

  asked.clear()
  var next = 0
  while next < keys.size {
    invariant all[asked.size..] == fields.all_in(keys[next..])

    key = fields.read(keys, edit next)
    hash = hasher.slot_hash(contents.attempt, key)
    extent = contents.buckets[contents.bucket_for(hash)]
    contents.file.prefetch(extent.at)
    asked.push(Asked { key: Extent { at: next - key.size, size: key.size }, hash, extent })
  }
}

inline fn find_candidates(file: [u8], edit asked: [Asked]) {
  claim if succeeds {
    every i, one in asked { one.has_candidate(file, (old asked)[i]) }
  }

  for edit one in asked {
    one.extent = bucket.candidate_in(file, one.extent, one.hash)
    file.prefetch(one.extent.at)
    file.prefetch(one.extent.at + 64)
  }
}

inline fn put_match(edit out: List<u8>, file: [u8], candidate: Extent, key: [u8], room: Size) {
  claim if succeeds and (candidate.size == 0 or candidate.at + candidate.size <= file.size) {
    adds_answer(old out, out, key, value_if_own(candidate.of(file), key))
  }

  Found { is_present, value } = bucket.match_in(file, candidate, key)
  end = out.size + 1 + value.size
  if value.size <= short_size and value.at + short_size <= file.size and end <= room {
    out.push(u8(Int(is_present) + value.size))
    out.extend(file[value.at..][..short_size])
    out.truncate(end)
  } else if is_present {
    put_value(edit out, key, value.within(file), room)
  } else {
    put_absent(edit out)
  }
}

inline fn put_absent(edit out: List<u8>) {
  claim added(old out, out) == :known(none)

  out.push(absent)
}

fn put_value(edit out: List<u8>, key: [u8], value: [u8], room: Size) {
  claim adds_answer(old out, out, key, value)

  if out.size + value.size > room and value.size > key.size {
    put_field(edit out, deferred, key)
  } else if value.size > short_size {
    put_field(edit out, long, value)
  } else {
    out.push(u8(found + value.size))
    out.extend(value)
  }
}

fn put_field(edit out: List<u8>, kind: u8, field: [u8]) {
  claim if kind == long { added(old out, out) == :known(field) }
  claim if kind == deferred { added(old out, out) == :deferred(field) }

  out.push(kind)
  leb128.put(edit out, u64(field.size))
  out.extend(field)
}
