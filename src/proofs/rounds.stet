part of rounds

// Where the first answer in some bytes ends, or 0 if they don't start with a whole one.
spec fn first_end(bytes: [u8]) -> Int {
  claim 0 <= result <= bytes.size

  kind = bytes.first() else return 0
  if kind < long {
    return if kind <= bytes.size { max(Int(kind), 1) } else { 0 }
  }

  if fields.first_end(bytes[1..]) == 0 { 0 } else { 1 + fields.first_end(bytes[1..]) }
}

spec fn first_answer(bytes: [u8]) -> Answer {
  if first_end(bytes) == 0 or bytes[0] == absent { return :known(none) }
  if bytes[0] < long { return :known(bytes[1..first_end(bytes)]) }
  field = fields.first_in(bytes[1..])
  if bytes[0] == long { :known(field) } else { :deferred(field) }
}

spec fn answers_in(bytes: [u8]) -> List<Answer> {
  decreases bytes.size

  if first_end(bytes) == 0 { return [] }
  [first_answer(bytes)] + answers_in(bytes[first_end(bytes)..])
}

// Nothing is left over after the answers.
spec fn is_whole(bytes: [u8]) -> Bool {
  decreases bytes.size

  if first_end(bytes) == 0 { bytes.size == 0 } else { is_whole(bytes[first_end(bytes)..]) }
}

proof fn first_is_kept(bytes: [u8], rest: [u8]) {
  require first_end(bytes) > 0
  claim first_end(bytes + rest) == first_end(bytes)
  claim first_answer(bytes + rest) == first_answer(bytes)

  prove (bytes + rest)[1..] == bytes[1..] + rest

  if bytes[0] >= long { fields.first_is_kept(bytes[1..], rest) }
}

proof fn answers_join(bytes: [u8], rest: [u8]) {
  require is_whole(bytes)
  decreases bytes.size
  claim answers_in(bytes + rest) == answers_in(bytes) + answers_in(rest)
  claim is_whole(bytes + rest) == is_whole(rest)

  if bytes.size > 0 {
    first_is_kept(bytes, rest)
    prove (bytes + rest)[first_end(bytes)..] == bytes[first_end(bytes)..] + rest
    answers_join(bytes[first_end(bytes)..], rest)
  } else {
    prove bytes + rest == rest
  }
}

// The one answer that has been appended, if that's all that has changed.
spec fn added(before: [u8], after: [u8]) -> Answer? {
  if after.size <= before.size or after[..before.size] != before { return none }
  tail = after[before.size..]
  if first_end(tail) == tail.size { first_answer(tail) } else { none }
}

proof fn absent_is_added(before: [u8], after: [u8]) {
  require after == before + [u8(absent)]
  claim added(before, after) == :known(none)
}

proof fn short_is_added(before: [u8], after: [u8], value: [u8]) {
  require value.size <= short_size, after == before + ([u8(found + value.size)] + value)
  claim added(before, after) == :known(value)
}

spec fn adds_answer(before: [u8], after: [u8], key: [u8], value: List<u8>?) -> Bool {
  added(before, after) == :known(value) or added(before, after) == :deferred(key)
}

// The bytes have an answer for each key, in order, and nothing else.
spec fn answers_each(bytes: [u8], keys: [List<u8>], shard: Shard?) -> Bool {
  is_whole(bytes)
    and answers_in(bytes).size == keys.size
    and every i, key in keys { answers_in(bytes)[i].suits(key, shard) }
}

spec fn adds_answers(before: [u8], after: [u8], keys: [List<u8>], shard: Shard?) -> Bool {
  opaque

  before.size <= after.size
    and after[..before.size] == before
    and answers_each(after[before.size..], keys, shard)
}

proof fn one_more_answer(
  start: [u8],
  before: [u8],
  after: [u8],
  keys: [List<u8>],
  i: Int,
  shard: Shard?,
) {
  require 0 <= i < keys.size, adds_answers(start, before, keys[..i], shard)
  require added(before, after) is some(answer) and answer.suits(keys[i], shard)
  claim adds_answers(start, after, keys[..i + 1], shard)

  unfold adds_answers(start, before, keys[..i], shard)
  tail = after[before.size..]
  prove after[start.size..] == before[start.size..] + tail
  answers_join(before[start.size..], tail)
  prove is_whole(tail[tail.size..]) and answers_in(tail[tail.size..]) == []
  prove is_whole(tail) and answers_in(tail) == [first_answer(tail)]
  unfold adds_answers(start, after, keys[..i + 1], shard)
}

spec fn Asked.is_in_bucket(
  self,
  contents: Contents,
  hasher: Hasher,
  keys: [u8],
  key: [u8],
) -> Bool {
  scheme = contents.shard(hasher).scheme
  @key.of(keys) == key
    and @hash == scheme.hash(key)
    and contents.buckets.get(scheme.bucket_for(key)) == @extent
}

spec fn Asked.has_candidate(self, file: [u8], before: Asked) -> Bool {
  @key == before.key
    and @hash == before.hash
    and bucket.is_candidate(file, before.extent, @hash, @extent)
}

spec fn value_if_own(slot: [u8], key: [u8]) -> List<u8>? {
  if meaning.pair_in(slot) is some(pair) and pair.key == key { pair.value } else { none }
}

proof fn candidate_gives_value(
  contents: Contents,
  hasher: Hasher,
  keys: [u8],
  key: [u8],
  asked: Asked,
  candidate: Extent,
) {
  require asked.is_in_bucket(contents, hasher, keys, key)
  require bucket.is_candidate(contents.file, asked.extent, asked.hash, candidate)
  claim value_if_own(candidate.of(contents.file), key) == contents.shard(hasher).value_of(key)
}

// The bytes from each start to the next have the answers to a piece's keys for shard `at`.
spec fn cover(bytes: [u8], starts: [Int], pieces: [Questions], at: Int, shard: Shard?) -> Bool {
  opaque

  starts.size == pieces.size + 1
    and (every start in starts { 0 <= start <= bytes.size })
    and every p, piece in pieces {
      answers_each(meaning.parts(bytes, starts)[p], piece.keys_for(at), shard)
    }
}

proof fn one_more_piece(
  before: [u8],
  after: [u8],
  starts: [Int],
  pieces: [Questions],
  p: Int,
  at: Int,
  shard: Shard?,
) {
  require 0 <= p < pieces.size, starts.last() == before.size
  require cover(before, starts, pieces[..p], at, shard)
  require adds_answers(before, after, pieces[p].keys_for(at), shard)
  claim cover(after, starts + [after.size], pieces[..p + 1], at, shard)

  unfold cover(before, starts, pieces[..p], at, shard)
  unfold adds_answers(before, after, pieces[p].keys_for(at), shard)
  meaning.parts_grow(before, after, starts)
  unfold cover(after, starts + [after.size], pieces[..p + 1], at, shard)
}

spec fn can_ask(keys: [List<u8>], at: Int, edition: Reader, disk: Snapshot) -> Bool {
  every key in keys { edition.can_ask(disk, at, key) }
}

spec fn can_all_ask(pieces: [Questions], at: Int, edition: Reader, disk: Snapshot) -> Bool {
  every piece in pieces { can_ask(piece.keys_for(at), at, edition, disk) }
}

spec fn Answers.are_right(
  self,
  at: Int,
  pieces: [Questions],
  edition: Reader,
  disk: Snapshot,
) -> Bool {
  opaque

  if can_all_ask(pieces, at, edition, disk) {
    cover(@bytes, @starts, pieces, at, edition.shard_at(disk, at))
  }
}

spec fn are_right_from(
  first: Int,
  answers: [Answers],
  pieces: [Questions],
  edition: Reader,
  disk: Snapshot,
) -> Bool {
  opaque

  every i, one in answers { one.are_right(first + i, pieces, edition, disk) }
}

// Each shard has answered the keys that every piece has for it.
spec fn are_right(
  answers: [Answers],
  pieces: [Questions],
  edition: Reader,
  disk: Snapshot,
) -> Bool {
  answers.size == edition.manifest.shards.size and are_right_from(0, answers, pieces, edition, disk)
}

spec fn encodings(keys: [List<u8>]) -> List<List<u8>> { keys.map(key => fields.encoding(key)) }

spec fn as_ints(shards: [u32]) -> List<Int> { shards.map(shard => Int(shard)) }

proof fn packed_keys_read_back(
  keys: [List<u8>],
  groups: [Int],
  group: Int,
  count: Int,
  rest: [u8],
) {
  require 0 <= count <= keys.size == groups.size, every key in keys { key.size <= 1 << 56 }
  claim fields.all_in(packing.packed(encodings(keys), groups, group, count) + rest)
    == counting.chosen(keys, groups, group, count) + fields.all_in(rest)

  if count == 0 {
    prove packing.packed(encodings(keys), groups, group, count) + rest == rest
  } else if groups[count - 1] == group {
    more = fields.encoding(keys[count - 1]) + rest
    fields.one_more_in(keys[count - 1], rest)
    packed_keys_read_back(keys, groups, group, count - 1, more)
    prove packing.packed(encodings(keys), groups, group, count) + rest
      == packing.packed(encodings(keys), groups, group, count - 1) + more
  } else {
    packed_keys_read_back(keys, groups, group, count - 1, rest)
  }
}

proof fn packed_keys_are_asked(questions: Questions, keys: [List<u8>]) {
  spec groups = as_ints(questions.shards)

  require groups.size == keys.size, every key in keys { key.size <= 1 << 56 }
  require packing.is_packed(questions.keys, questions.starts, encodings(keys), groups)

  claim every at in 0..questions.starts.size - 1 {
    questions.keys_for(at) == counting.chosen(keys, groups, at, keys.size)
  } by {
    packed_keys_read_back(keys, groups, at, keys.size, [])
    prove meaning.parts(questions.keys, questions.starts)[at]
      == packing.packed(encodings(keys), groups, at, keys.size) + []
    unfold questions.keys_for(at)
  }
}
