part of rounds

// Where the first answer in some bytes ends, or 0 if they don't start with a whole one.
spec fn first_end(bytes: [u8]) -> Int {
  claim 0 <= result <= bytes.size

  kind = bytes.first() else return 0
  if kind < long {
    return if kind <= min(bytes.size, found + short_size) { max(Int(kind), 1) } else { 0 }
  }

  if fields.first_end(bytes[1..]) == 0 { 0 } else { 1 + fields.first_end(bytes[1..]) }
}

spec fn first_answer(bytes: [u8]) -> Answer {
  if first_end(bytes) == 0 or bytes[0] == absent { return :known(none) }
  if bytes[0] < long { return :known(bytes[1..first_end(bytes)]) }
  field = fields.first_in(bytes[1..])
  if bytes[0] == long { :known(field) } else { :deferred(field) }
}

spec fn answers_in(bytes: [u8]) -> List<Answer> {
  decreases bytes.size

  if first_end(bytes) == 0 { return [] }
  [first_answer(bytes)] + answers_in(bytes[first_end(bytes)..])
}

// Nothing is left over after the answers.
spec fn is_whole(bytes: [u8]) -> Bool {
  decreases bytes.size

  if first_end(bytes) == 0 { bytes.size == 0 } else { is_whole(bytes[first_end(bytes)..]) }
}

proof fn first_is_kept(bytes: [u8], rest: [u8]) {
  require first_end(bytes) > 0
  claim first_end(bytes + rest) == first_end(bytes)
  claim first_answer(bytes + rest) == first_answer(bytes)

  if bytes[0] >= long { fields.first_is_kept(bytes[1..], rest) }
}

proof fn answers_join(bytes: [u8], rest: [u8]) {
  require is_whole(bytes)
  decreases bytes.size
  claim answers_in(bytes + rest) == answers_in(bytes) + answers_in(rest)
  claim is_whole(bytes + rest) == is_whole(rest)

  if bytes.size > 0 {
    first_is_kept(bytes, rest)
    answers_join(bytes[first_end(bytes)..], rest)
  }
}

// The one answer that has been appended, if that's all that has changed.
spec fn added(before: [u8], after: [u8]) -> Answer? {
  if after.size <= before.size or after[..before.size] != before { return none }
  tail = after[before.size..]
  if first_end(tail) == tail.size { first_answer(tail) } else { none }
}

spec fn adds_answer(before: [u8], after: [u8], key: [u8], value: List<u8>?) -> Bool {
  added(before, after) == :known(value) or added(before, after) == :deferred(key)
}

// The bytes have an answer for each key, in order, and nothing else.
spec fn answers_each(bytes: [u8], keys: [List<u8>], shard: Shard?) -> Bool {
  is_whole(bytes)
    and answers_in(bytes).size == keys.size
    and every i, key in keys { answers_in(bytes)[i].suits(key, shard) }
}

spec fn adds_answers(before: [u8], after: [u8], keys: [List<u8>], shard: Shard?) -> Bool {
  opaque

  before.size <= after.size
    and after[..before.size] == before
    and answers_each(after[before.size..], keys, shard)
}

proof fn one_more_answer(
  start: [u8],
  before: [u8],
  after: [u8],
  keys: [List<u8>],
  i: Int,
  shard: Shard?,
) {
  require 0 <= i < keys.size, adds_answers(start, before, keys[..i], shard)
  require added(before, after) is some(answer) and answer.suits(keys[i], shard)
  claim adds_answers(start, after, keys[..i + 1], shard)

  tail = after[before.size..]
  answers_join(before[start.size..], tail)
}

spec fn Asked.is_in_bucket(
  self,
  contents: Contents,
  hasher: Hasher,
  keys: [u8],
  key: [u8],
) -> Bool {
  scheme = contents.shard(hasher).scheme
  @key.of(keys) == key
    and @hash == scheme.hash(key)
    and contents.buckets.get(scheme.bucket_for(key)) == @extent
}

spec fn Asked.has_candidate(self, file: [u8], before: Asked) -> Bool {
  @key == before.key
    and @hash == before.hash
    and bucket.is_candidate(file, before.extent, @hash, @extent)
}

spec fn value_if_own(slot: [u8], key: [u8]) -> List<u8>? {
  if meaning.pair_in(slot) is some(pair) and pair.key == key { pair.value } else { none }
}

// The bytes from each start to the next have the answers to a piece's keys for shard `at`.
spec fn cover(bytes: [u8], starts: [Int], pieces: [Questions], at: Int, shard: Shard?) -> Bool {
  opaque

  starts.size == pieces.size + 1
    and (every start in starts { 0 <= start <= bytes.size })
    and every p, piece in pieces {
      answers_each(meaning.parts(bytes, starts)[p], piece.keys_for(at), shard)
    }
}

proof fn one_more_piece(
  before: [u8],
  after: [u8],
  starts: [Int],
  pieces: [Questions],
  p: Int,
  at: Int,
  shard: Shard?,
) {
  require 0 <= p < pieces.size, starts.last() == before.size
  require cover(before, starts, pieces[..p], at, shard)
  require adds_answers(before, after, pieces[p].keys_for(at), shard)
  claim cover(after, starts + [after.size], pieces[..p + 1], at, shard)

  meaning.parts_grow(before, after, starts)
}

spec fn can_ask(keys: [List<u8>], at: Int, edition: Reader, disk: Snapshot) -> Bool {
  every key in keys { edition.can_ask(disk, at, key) }
}

spec fn can_all_ask(pieces: [Questions], at: Int, edition: Reader, disk: Snapshot) -> Bool {
  every piece in pieces { can_ask(piece.keys_for(at), at, edition, disk) }
}

spec fn Answers.are_right(
  self,
  at: Int,
  pieces: [Questions],
  edition: Reader,
  disk: Snapshot,
) -> Bool {
  opaque

  (if @sieve is some(its) { its.suits(edition.shard_at(disk, at)) })
    and if can_all_ask(pieces, at, edition, disk) {
      cover(@bytes, @starts, pieces, at, edition.shard_at(disk, at))
    }
}

spec fn have_sound_sieves(answers: [Answers], edition: Reader, disk: Snapshot) -> Bool {
  every at, one in answers {
    if one.sieve is some(its) { its.suits(edition.shard_at(disk, at)) }
  }
}

spec fn are_right_from(
  first: Int,
  answers: [Answers],
  pieces: [Questions],
  edition: Reader,
  disk: Snapshot,
) -> Bool {
  opaque

  every i, one in answers { one.are_right(first + i, pieces, edition, disk) }
}

// Each shard has answered the keys that every piece has for it.
spec fn are_right(
  answers: [Answers],
  pieces: [Questions],
  edition: Reader,
  disk: Snapshot,
) -> Bool {
  answers.size == edition.manifest.shards.size and are_right_from(0, answers, pieces, edition, disk)
}

spec fn encodings(keys: [List<u8>]) -> List<List<u8>> { keys.map(key => fields.encoding(key)) }

spec fn as_ints(shards: [u32]) -> List<Int> { shards.map(shard => Int(shard)) }

proof fn packed_keys_read_back(
  keys: [List<u8>],
  groups: [Int],
  group: Int,
  count: Int,
  rest: [u8],
) {
  require 0 <= count <= keys.size == groups.size, every key in keys { key.size <= 1 << 56 }
  claim fields.all_in(packing.packed(encodings(keys), groups, group, count) + rest)
    == counting.chosen(keys, groups, group, count) + fields.all_in(rest)

  if count == 0 {} else if groups[count - 1] == group {
    more = fields.encoding(keys[count - 1]) + rest
    packed_keys_read_back(keys, groups, group, count - 1, more)
  } else {
    packed_keys_read_back(keys, groups, group, count - 1, rest)
  }
}

proof fn packed_keys_are_asked(questions: Questions, keys: [List<u8>]) {
  spec groups = as_ints(questions.shards)

  require groups.size == keys.size, every key in keys { key.size <= 1 << 56 }
  require packing.is_packed(questions.keys, questions.starts, encodings(keys), groups)

  claim every at in 0..questions.starts.size - 1 {
    questions.keys_for(at) == counting.chosen(keys, groups, at, keys.size)
  } by {
    packed_keys_read_back(keys, groups, at, keys.size, [])
  }
}

// Each shard's answers, from its first for a piece on.
spec fn given_for(piece: Int, answers: [Answers]) -> List<List<Answer>> {
  answers.map(
    shard => answers_in(meaning.part(shard.bytes, shard.starts.get(piece) else 0, shard.bytes.size))
  )
}

// These are the answers that are left after the first `count` keys have had theirs.
spec fn are_left(unread: [List<u8>], given: [List<Answer>], groups: [Int], count: Int) -> Bool {
  unread.size == given.size and every at, bytes in unread {
    seen = counting.seen_in(groups, count, at)
    seen <= given[at].size and answers_in(bytes) == given[at][seen..]
  }
}

spec fn Reply.has_added(self, before: Reply, answer: Answer) -> Bool {
  match answer {
    :known(value) => @text == before.text + line_for(value) and @deferred == before.deferred
    :deferred(key) =>
      @text == before.text and @deferred == before.deferred + [(before.text.size, key)]
  }
}

proof fn piece_comes_first(
  answers: Answers,
  pieces: [Questions],
  piece: Int,
  at: Int,
  shard: Shard?,
) {
  require 0 <= piece < pieces.size, cover(answers.bytes, answers.starts, pieces, at, shard)

  spec rest = meaning.part(answers.bytes, answers.starts.get(piece) else 0, answers.bytes.size)
  claim every i, key in pieces[piece].keys_for(at) {
    answers_in(rest).get(i) is some(answer) and answer.suits(key, shard)
  }

  own = meaning.parts(answers.bytes, answers.starts)[piece]
  answers_join(own, rest[own.size..])
}

proof fn routed_keys_can_be_asked(
  questions: Questions,
  keys: [List<u8>],
  at: Int,
  edition: Reader,
  disk: Snapshot,
) {
  require questions.is_routed(keys, edition.manifest, edition.hasher),
    edition.has_nothing_below(disk)
  require 0 <= at < edition.manifest.shards.size
  claim can_ask(questions.keys_for(at), at, edition, disk)

  counting.chosen_are_in_group(keys, as_ints(questions.shards), at, keys.size)
  prove every i, key in keys {
    if questions.shards[i] == at { edition.can_ask(disk, at, key) }
  } by {
    manifest.taker_is_asked(edition.manifest, at, edition.hasher.route_of(key))
  }
}
