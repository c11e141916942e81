// Answers many keys together. A read for each key costs far more than reading a shard whole, once
// it has a few hundred keys to answer. So each piece of the input is sorted by shard, each shard
// answers its keys from all the pieces, and each piece's answers are put back in order.
part proofs/rounds

import cores
import leb128
import ./bucket { Extent, Found }
import ./fields
import ./hashing { Hasher, Route }
import ./input
import ./layout { Snapshot }
import ./manifest { Manifest }
import ./meaning { Shard }
import ./probe { Probe }
import ./proofs/counting
import ./proofs/packing
import ./reader { Reader }
import ./shard { Contents }

// One small read takes about as long as this many bytes of a long one.
const bytes_per_read = 6000.0

// Appends the line that answers a key.
pub inline fn write_line(edit out: List<u8>, value: [u8]?) {
  claim out == old out + line_for(value)

  if value is some(bytes) {
    out.extend("found\t")
    out.extend(bytes)
    out.push('\n')
  } else {
    out.extend("absent\n")
  }
}

pub spec fn line_for(value: List<u8>?) -> List<u8> {
  if value is some(bytes) { "found\t".bytes + bytes + "\n".bytes } else { "absent\n".bytes }
}

// Finds shards as `Manifest.shard_for` does, but from a guess. `guesses` has the shard for the
// start of each of some equal ranges of routes.
pub type Router { manifest: read Manifest, firsts: List<Route>, guesses: List<u32> }
  claim @firsts == @manifest.shards.map(listing => listing.first_route)

pub fn Router.of(manifest: Manifest) -> Router {
  from manifest

  count = 4 * manifest.shards.size
  step = Int.max_value() / count
  Router {
    manifest,
    firsts: manifest.shards.map(listing => listing.first_route),
    guesses: List.filled_by(count, range => u32(manifest.shard_for(range * step) else 0)),
  }
}

// No shard has a route that's below the first one's, so that shard will do for those.
inline fn Router.shard_for(self, route: Route) -> Size {
  claim @manifest.shards.is_empty() or manifest.takes(@manifest.shards, result, route)

  guess = Int(@guesses[Int((u64(route) << 1).mul_high(u64(@guesses.size)))])
  if guess + 2 < @firsts.size {
    at = guess + Int(@firsts[guess + 1] <= route)
    if @firsts[at] <= route < @firsts[at + 1] { return at }
  }

  @manifest.shard_for(route) else 0
}

// A piece of the input. `keys` has each key after its size as a varint, and those of shard s are
// from `starts[s]` up to `starts[s + 1]`. `shards` has each key's shard, in the input's order.
pub type Questions { keys: List<u8>, starts: List<Size>, shards: List<u32> }

pub fn Questions.of(text: [u8], hasher: Hasher, router: Router) -> Questions {
  require not router.manifest.shards.is_empty()

  // Each shard gets the keys that have its routes, in their order, and no others.
  claim any input.lines_in(whole) returned keys {
    whole == text and result.is_routed(keys, router.manifest, hasher)
  }

  lines = input.lines_in(text)
  routes = hasher.routes(lines.size, i => lines[i])
  shards = routes.map(route => u32(router.shard_for(route)))
  prove every i, route in routes { manifest.takes(router.manifest.shards, shards[i], route) }
  starts = starts_for(lines, shards, router.firsts.size)
  questions = Questions { keys: pack(lines, shards, starts), starts, shards }
  proof packed_keys_are_asked(questions, lines)
  questions
}

// Returns where each shard's keys start, and where the last one's end.
inline fn starts_for(lines: [[u8]], shards: [u32], shard_count: Size) -> List<Size> {
  require shards.size == lines.size
  spec runs = encodings(lines)
  spec groups = as_ints(shards)
  claim result.size == shard_count + 1 and packing.has_room(result, runs, groups)

  var starts = List<Size>.filled(shard_count + 1, 0)
  for i, key in lines {
    invariant starts[0] == 0
    invariant every at in 0..shard_count {
      starts[at + 1] == packing.packed(runs, groups, at, i).size
    }

    starts[shards[i] + 1] += fields.size_of(key)
  }

  for at in 1..starts.size {
    invariant starts[0] == 0
    invariant every shard in 0..shard_count {
      starts[shard + 1]
        == packing.packed(runs, groups, shard, runs.size).size
          + if shard + 1 < at { starts[shard] } else { 0 }
    }

    starts[at] += starts[at - 1]
  }

  starts
}

inline fn pack(lines: [[u8]], shards: [u32], starts: [Size]) -> List<u8> {
  require shards.size == lines.size
  spec runs = encodings(lines)
  spec groups = as_ints(shards)
  proved require packing.has_room(starts, runs, groups),
    every shard in shards { shard < starts.size - 1 }
  claim packing.is_packed(result, starts, runs, groups)

  var keys = List<u8>.filled(starts[starts.size - 1], 0), ends = copy starts
  for i, key in lines {
    invariant packing.are_placed(keys, starts, runs, groups, i)
    invariant every at in 0..starts.size { ends[at] == packing.end_of(starts, runs, groups, at, i) }

    spec before = keys
    edit end = ends[shards[i]]
    end += fields.store(edit keys[end..], key)
    proof packing.one_more_is_placed(before, keys, starts, runs, groups, i)
  }

  proof packing.all_are_placed(keys, starts, runs, groups)
  keys
}

// These are the keys that it was made of, and it has them all.
pub spec fn Questions.asks(self, lines: [List<u8>], shard_count: Int) -> Bool {
  @shards.size == lines.size
    and (every shard in @shards { shard < shard_count })
    and every at in 0..shard_count {
      @keys_for(at) == counting.chosen(lines, as_ints(@shards), at, lines.size)
    }
}

pub spec fn Questions.is_routed(self, keys: [List<u8>], edition: Manifest, hasher: Hasher) -> Bool {
  @asks(keys, edition.shards.size) and every i, key in keys {
    key.size <= 1 << 48 and manifest.takes(edition.shards, @shards[i], hasher.route_of(key))
  }
}

fn Questions.for_shard(self, at: Size) -> [u8] {
  claim fields.all_in(result) == @keys_for(at)

  @keys[@starts[at]..@starts[at + 1]]
}

pub spec fn Questions.keys_for(self, at: Int) -> List<List<u8>> {
  opaque

  fields.all_in(meaning.parts(@keys, @starts).get(at) else [])
}

// One shard's answers, in the order of its questions. Those for piece p are from `starts[p]` up to
// `starts[p + 1]`. Each begins with a byte: `absent`, or `found` plus the size of a short value,
// which follows. After `long` or `deferred` there's a varint, and a value or a key of that size.
pub type Answers { bytes: List<u8>, starts: List<Size> }

const absent = 0
const found = 1
const long = 254
const deferred = 255

// What a round has for a key: its value or that it's absent, or else the key, to be asked again.
pub spec type Answer = known(List<u8>?) | deferred(List<u8>)

// Whether this is what a shard gives for a key. There's no Shard for one in the first format.
pub spec fn Answer.suits(self, key: [u8], shard: Shard?) -> Bool {
  match self {
    :known(value) => if shard is some(its) { value == its.value_of(key) }
    :deferred(again) => again == key
  }
}

// A value of up to this size is copied with whatever follows it, which is then cut off. That's far
// quicker than a branch on its size, which can't be predicted.
const short_size = 96

const shards_per_job = 16

// What a job uses for one shard after another.
type Scratch { file: List<u8> = [], answers: List<u8> = [], asked: List<Asked> = [] }

// A key on its way through a shard. `extent` is its bucket, and then its candidate.
data Asked { key: Extent, hash: u64, extent: Extent }

// Asks each shard its questions. An answer is deferred if there's no room for it, since one long
// value may be asked for any number of times. So is one that fails, to fail again in its turn.
pub fn answer(edition: Reader, edit pieces: [Questions], memory_limit: Size) -> List<Answers> {
  claim every disk: Snapshot {
    if succeeds and disk.was_read() { are_right(result, old pieces, edition, disk) }
  }

  claim every p, piece in pieces { piece.shards == (old pieces)[p].shards }

  var sizes = List<Size>.filled(edition.manifest.shards.size, 0)
  for piece in pieces {
    for at in 0..sizes.size { sizes[at] += piece.for_shard(at).size }
  }

  total = sizes.sum()
  key_count = pieces.sum(piece => piece.shards.size)
  job_size = (sizes.size / 32).clamp(1, shards_per_job)
  firsts = List.filled_by(sizes.size.ceil_div(job_size), job => job * job_size)
  results = cores.map(firsts, first => {
    shares = sizes[first..].first_items(job_size).map(size => F64(size) / F64(total))
    answer_job(edition, first, shares, pieces, key_count, memory_limit)
  })

  prove every disk: Snapshot {
    if disk.was_read() {
      every job, first in firsts { are_right_from(first, results[job], pieces, edition, disk) }
    }
  }

  var answers = List<Answers>()
  for job, done in take results {
    invariant answers.size == min(job * job_size, sizes.size)
    invariant every disk: Snapshot {
      if disk.was_read() { are_right_from(0, answers, pieces, edition, disk) }
    }

    prove job * job_size < sizes.size and firsts[job] == answers.size
    prove done.size == min(job_size, sizes.size - answers.size)
    prove every disk: Snapshot {
      if disk.was_read() { are_right_from(answers.size, done, pieces, edition, disk) }
    }

    answers.append(done)
  }

  for edit piece in pieces { piece.keys = [] }  // This makes room for the replies.
  answers
}

// Asks the shards from `first` on. `shares` has each one's part of the round's keys.
fn answer_job(
  edition: Reader,
  first: Size,
  shares: [F64],
  pieces: [Questions],
  key_count: Size,
  memory_limit: Size,
) -> List<Answers> {
  claim result.size == shares.size
  claim every disk: Snapshot {
    if disk.was_read() { are_right_from(first, result, pieces, edition, disk) }
  }

  var scratch = Scratch {}, answers = List<Answers>()
  for i, share in shares {
    invariant answers.size == i
    invariant every disk: Snapshot {
      if disk.was_read() { are_right_from(first, answers, pieces, edition, disk) }
    }

    room = (share * F64(memory_limit)).to_int_clamped(0, memory_limit)
    size = edition.manifest.shards[first + i].size()
    is_worth_reading = share * F64(key_count) * bytes_per_read >= F64(size)
    answers.push(answer_shard(edition, first + i, pieces, room, is_worth_reading, edit scratch))
  }

  answers
}

fn answer_shard(
  edition: Reader,
  at: Size,
  pieces: [Questions],
  room: Size,
  is_worth_reading: Bool,
  edit scratch: Scratch,
) -> Answers {
  claim every disk: Snapshot {
    if disk.was_read() { result.are_right(at, pieces, edition, disk) }
  }

  if is_worth_reading {
    // If this fails, the shard is in the first format, or is damaged and may still answer some.
    {
      return answer_from_whole(edition, at, pieces, room, edit scratch)
    } catch _ {}
  }

  answer_by_probing(edition, at, pieces, room)
}

fn answer_by_probing(edition: Reader, at: Size, pieces: [Questions], room: Size) -> Answers {
  claim every disk: Snapshot {
    if disk.was_read() and can_all_ask(pieces, at, edition, disk) {
      cover(result.bytes, result.starts, pieces, at, edition.shard_at(disk, at))
    }
  }

  var probe = Probe.new(), bytes = List<u8>(), starts: List<Size> = [0]
  for p, piece in pieces {
    invariant starts.last() == bytes.size
    invariant every disk: Snapshot {
      if disk.was_read() and can_all_ask(pieces, at, edition, disk) {
        probe.agrees(edition, disk)
          and cover(bytes, starts, pieces[..p], at, edition.shard_at(disk, at))
      }
    }

    spec before = bytes
    probe_keys(edit probe, edition, at, piece.for_shard(at), room, edit bytes)
    prove every disk: Snapshot {
      if disk.was_read() and can_all_ask(pieces, at, edition, disk) {
        cover(bytes, starts + [bytes.size], pieces[..p + 1], at, edition.shard_at(disk, at))
      }
    } by {
      one_more_piece(before, bytes, starts, pieces, p, at, edition.shard_at(disk, at))
    }

    starts.push(bytes.size)
  }

  Answers { bytes, starts }
}

fn probe_keys(
  edit probe: Probe,
  edition: Reader,
  at: Size,
  keys: [u8],
  room: Size,
  edit out: List<u8>,
) {
  spec all = fields.all_in(keys)
  claim every disk: Snapshot {
    if disk.was_read() and (old probe).agrees(edition, disk) and can_ask(all, at, edition, disk) {
      probe.agrees(edition, disk) and adds_answers(old out, out, all, edition.shard_at(disk, at))
    }
  }

  var next = 0
  spec var count = 0
  while next < keys.size {
    invariant 0 <= next <= keys.size and 0 <= count <= all.size
    invariant all[count..] == fields.all_in(keys[next..])
    invariant every disk: Snapshot {
      if disk.was_read() and (old probe).agrees(edition, disk) and can_ask(all, at, edition, disk) {
        probe.agrees(edition, disk)
          and adds_answers(old out, out, all[..count], edition.shard_at(disk, at))
      }
    }

    spec start = next
    key = fields.read(keys, edit next)
    prove fields.all_in(keys[start..]) == [key] + fields.all_in(keys[next..])
    prove all.get(count) == key
    spec before = out
    probe_key(edit probe, edition, at, key, room, edit out)
    prove every disk: Snapshot {
      if disk.was_read() and (old probe).agrees(edition, disk) and can_ask(all, at, edition, disk) {
        adds_answers(old out, out, all[..count + 1], edition.shard_at(disk, at))
      }
    } by {
      one_more_answer(old out, before, out, all, count, edition.shard_at(disk, at))
    }

    spec count += 1
  }
}

fn probe_key(
  edit probe: Probe,
  edition: Reader,
  at: Size,
  key: [u8],
  room: Size,
  edit out: List<u8>,
) {
  claim every disk: Snapshot {
    if disk.was_read() and (old probe).agrees(edition, disk) and edition.can_ask(disk, at, key) {
      probe.agrees(edition, disk)
        and added(old out, out) is some(answer)
        and answer.suits(key, edition.shard_at(disk, at))
    }
  }

  value = probe.get(edition, key) catch _ { return put_field(edit out, deferred, key) }
  if value is some(present) {
    put_value(edit out, key, present, room)
  } else {
    put_absent(edit out)
  }
}

fn answer_from_whole(
  edition: Reader,
  at: Size,
  pieces: [Questions],
  room: Size,
  edit scratch: Scratch,
) -> Answers {
  claim every disk: Snapshot {
    if succeeds and disk.was_read() {
      cover(result.bytes, result.starts, pieces, at, edition.shard_at(disk, at))
    }
  }

  listing = edition.manifest.shards[at]
  size = layout.read_shard(edition.folder, listing, edit scratch.file)
  contents = layout.contents_of(scratch.file[..size], listing)
  prove every disk: Snapshot {
    if disk.was_read() { edition.shard_at(disk, at) == contents.shard(edition.hasher) }
  }

  answer_pieces(
    contents,
    edition.hasher,
    at,
    pieces,
    room,
    edit scratch.asked,
    edit scratch.answers,
  )
}

fn answer_pieces(
  contents: Contents,
  hasher: Hasher,
  at: Size,
  pieces: [Questions],
  room: Size,
  edit asked: List<Asked>,
  edit out: List<u8>,
) -> Answers {
  claim if succeeds {
    cover(result.bytes, result.starts, pieces, at, contents.shard(hasher))
  }

  var starts: List<Size> = [0]
  starts.reserve_exact(pieces.size)
  out.clear()
  for p, piece in pieces {
    invariant starts.last() == out.size
    invariant cover(out, starts, pieces[..p], at, contents.shard(hasher))

    if pieces.get(p + 2) is some(later) { later.starts.prefetch(at) }
    if pieces.get(p + 1) is some(later) {
      keys = later.for_shard(at)
      for offset in 0..min(keys.size, 1024) by 64 { keys.prefetch(offset) }
    }

    spec before = out
    answer_keys(contents, hasher, piece.for_shard(at), room, edit asked, edit out)
    proof one_more_piece(before, out, starts, pieces, p, at, contents.shard(hasher))
    starts.push(out.size)
  }

  Answers { bytes: copy out, starts }
}

simd fn answer_keys(
  contents: Contents,
  hasher: Hasher,
  keys: [u8],
  room: Size,
  edit asked: List<Asked>,
  edit out: List<u8>,
) {
  spec shard = contents.shard(hasher)
  claim if succeeds { adds_answers(old out, out, fields.all_in(keys), shard) }

  find_buckets(contents, hasher, keys, edit asked)
  spec in_buckets = asked
  find_candidates(contents.file, edit asked)
  for i, one in asked {
    invariant adds_answers(old out, out, fields.all_in(keys)[..i], shard)

    key = keys[one.key.at..][..one.key.size]
    spec before = out
    put_match(edit out, contents.file, one.extent, key, room)
    proof {
      prove in_buckets[i].is_in_bucket(contents, hasher, keys, key)
      prove bucket.is_candidate(contents.file, in_buckets[i].extent, one.hash, one.extent)
      candidate_gives_value(contents, hasher, keys, key, in_buckets[i], one.extent)
      one_more_answer(old out, before, out, fields.all_in(keys), i, shard)
    }
  }
}

inline fn find_buckets(contents: Contents, hasher: Hasher, keys: [u8], edit asked: List<Asked>) {
  spec all = fields.all_in(keys)
  claim asked.size == all.size
  claim every i, one in asked { one.is_in_bucket(contents, hasher, keys, all[i]) }

  asked.clear()
  var next = 0
  while next < keys.size {
    invariant 0 <= next <= keys.size and asked.size <= all.size
    invariant all[asked.size..] == fields.all_in(keys[next..])
    invariant every i, one in asked { one.is_in_bucket(contents, hasher, keys, all[i]) }

    spec start = next
    key = fields.read(keys, edit next)
    prove fields.all_in(keys[start..]) == [key] + fields.all_in(keys[next..])
    prove all.get(asked.size) == key
    hash = hasher.slot_hash(contents.attempt, key)
    extent = contents.buckets[contents.bucket_for(hash)]
    contents.file.prefetch(extent.at)
    asked.push(Asked { key: Extent { at: next - key.size, size: key.size }, hash, extent })
  }
}

inline fn find_candidates(file: [u8], edit asked: [Asked]) {
  claim if succeeds {
    every i, one in asked { one.has_candidate(file, (old asked)[i]) }
  }

  for at, edit one in asked {
    invariant every i in 0..at { asked[i].has_candidate(file, (old asked)[i]) }
    invariant every i in at..asked.size { asked[i] == (old asked)[i] }

    one.extent = bucket.candidate_in(file, one.extent, one.hash)
    file.prefetch(one.extent.at)
    file.prefetch(one.extent.at + 64)
  }
}

inline fn put_match(edit out: List<u8>, file: [u8], candidate: Extent, key: [u8], room: Size) {
  claim if succeeds and (candidate.size == 0 or candidate.at + candidate.size <= file.size) {
    adds_answer(old out, out, key, value_if_own(candidate.of(file), key))
  }

  Found { is_present, value } = bucket.match_in(file, candidate, key)
  end = out.size + 1 + value.size
  if value.size <= short_size and value.at + short_size <= file.size and end <= room {
    out.push(u8(Int(is_present) + value.size))
    out.extend(file[value.at..][..short_size])
    out.truncate(end)
    prove out == old out + ([u8(Int(is_present) + value.size)] + value.of(file))
    proof if is_present {
      short_is_added(old out, out, value.of(file))
    } else if value.size == 0 {
      absent_is_added(old out, out)
    }
  } else if is_present {
    put_value(edit out, key, value.within(file), room)
  } else {
    put_absent(edit out)
  }
}

inline fn put_absent(edit out: List<u8>) {
  claim added(old out, out) == :known(none)

  out.push(absent)
  proof absent_is_added(old out, out)
}

fn put_value(edit out: List<u8>, key: [u8], value: [u8], room: Size) {
  claim adds_answer(old out, out, key, value)

  if out.size + value.size > room and value.size > key.size {
    put_field(edit out, deferred, key)
  } else if value.size > short_size {
    put_field(edit out, long, value)
  } else {
    out.push(u8(found + value.size))
    out.extend(value)
    proof short_is_added(old out, out, value)
  }
}

fn put_field(edit out: List<u8>, kind: u8, field: [u8]) {
  claim if kind == long { added(old out, out) == :known(field) }
  claim if kind == deferred { added(old out, out) == :deferred(field) }

  out.push(kind)
  leb128.put(edit out, u64(field.size))
  out.extend(field)
  prove out[old out.size..][1..] == fields.encoding(field) + []
  proof fields.reads_back(field, [])
}

// The lines that answer a piece, but for the deferred keys, each of which has an offset in `text`.
pub data Reply { text: List<u8>, deferred: List<(Size, List<u8>)> }

// The lines for the answers that are known, in order.
pub spec fn text_for(answers: [Answer]) -> List<u8> {
  last = answers.last() else return []
  earlier = text_for(answers[..answers.size - 1])
  if last is :known(value) { earlier + line_for(value) } else { earlier }
}

// Each key that's deferred, and where its line belongs among the others.
pub spec fn deferred_in(answers: [Answer]) -> List<(Int, List<u8>)> {
  last = answers.last() else return []
  earlier = answers[..answers.size - 1]
  :deferred(key) = last else return deferred_in(earlier)
  deferred_in(earlier) + [(text_for(earlier).size, key)]
}

pub spec fn Reply.spells(self, answers: [Answer]) -> Bool {
  @text == text_for(answers) and @deferred == deferred_in(answers)
}

// How a line starts, for an absent key and for one that's found.
const openings = ["absent\0\0".bytes.load_le64(0), "found\t\0\0".bytes.load_le64(0)]
const opening_size = 6

pub simd fn reply(questions: Questions, piece: Size, answers: [Answers]) -> Reply {
  spec groups = as_ints(questions.shards)
  spec given = given_for(piece, answers)
  spec in_order = counting.dealt(given, groups, Answer.known(none))
  claim if counting.are_enough(given, groups) { result.spells(in_order) }

  var unread = answers.map(shard => shard.bytes[shard.starts[piece]..])
  var made = Reply { text: [], deferred: [] }
  values_size = answers.sum(shard => shard.starts[piece + 1] - shard.starts[piece])
  made.text.reserve_exact(values_size + opening_size * questions.shards.size + short_size + 8)

  shards = questions.shards[..]
  for i, shard in shards {
    invariant unread.size == given.size
    invariant if counting.are_enough(given, groups) { are_left(unread, given, groups, i) }
    invariant if counting.are_enough(given, groups) { made.spells(in_order[..i]) }

    if i + 24 < shards.size {
      soon = unread[shards[i + 24]]
      soon.prefetch(0)
      soon.prefetch(64)
      soon.prefetch(128)
    }

    bytes = unread[shard]
    spec before = made
    proof if counting.are_enough(given, groups) { next_is_dealt(unread, given, groups, i) }
    unread[shard] = bytes[made.add_first(bytes)..]
    proof if counting.are_enough(given, groups) { one_more_is_spelled(before, made, in_order, i) }
  }

  made
}

// Adds the first answer in some bytes, and returns where that ends.
inline fn Reply.add_first(edit self, bytes: [u8]) -> Int {
  claim if first_end(bytes) > 0 {
    result == first_end(bytes) and @has_added(old self, first_answer(bytes))
  }

  kind = Int(bytes[0])
  var at = 1
  if kind < long and bytes.size > short_size {
    at += write_short_line(edit @text, kind, bytes[1..][..short_size])
  } else if kind == deferred {
    @deferred.push((@text.size, copy fields.read(bytes, edit at)))
  } else if kind == long {
    write_line(edit @text, fields.read(bytes, edit at))
  } else if kind == absent {
    write_line(edit @text, none)
  } else {
    at += kind - found
    write_line(edit @text, bytes[1..at])
  }

  at
}

// Like `write_line`, but with no branch. `room` starts with the value, whose size it returns.
inline fn write_short_line(edit text: List<u8>, kind: Size, room: [u8]) -> Size {
  claim result == max(kind - found, 0)
  claim if result <= room.size {
    text == old text + line_for(if kind == absent { none } else { room[..result] })
  }

  size = kind - Int(kind != absent)
  start = text.size
  text.put_le64(openings[Int(kind != absent)])
  text.truncate(start + opening_size)
  prove text == old text + if kind == absent { "absent".bytes } else { "found\t".bytes }
  text.extend(room)
  text.truncate(start + opening_size + size)
  text.push('\n')
  size
}

// What the three stages of a round come to. A piece's reply has an answer for each of its keys, in
// order, which is the one that `Probe.get` would give, or else is deferred to that.
pub proof fn each_key_gets_its_answer(
  edition: Reader,
  disk: Snapshot,
  keys: [List<List<u8>>],
  pieces: [Questions],
  answers: [Answers],
  piece: Int,
) {
  require 0 <= piece < pieces.size == keys.size, edition.has_nothing_below(disk)
  require every p, questions in pieces {
    questions.is_routed(keys[p], edition.manifest, edition.hasher)
  }

  require are_right(answers, pieces, edition, disk)

  spec groups = as_ints(pieces[piece].shards)
  spec given = given_for(piece, answers)
  claim counting.are_enough(given, groups)
  claim every i, answer in counting.dealt(given, groups, Answer.known(none)) {
    match answer {
      :known(value) => edition.is_answer(disk, keys[piece][i], value)
        or edition.manifest.shards[groups[i]].summary.is_first_format()
      :deferred(key) => key == keys[piece][i]
    }
  }

  prove every i, at in groups {
    given[at].get(counting.seen_in(groups, i, at)) is some(answer)
      and answer.suits(keys[piece][i], edition.shard_at(disk, at))
      and edition.can_ask(disk, at, keys[piece][i])
  } by {
    prove every p, questions in pieces { can_ask(questions.keys_for(at), at, edition, disk) } by {
      routed_keys_can_be_asked(questions, keys[p], at, edition, disk)
    }

    unfold are_right_from(0, answers, pieces, edition, disk)
    unfold answers[at].are_right(at, pieces, edition, disk)
    counting.item_is_chosen(keys[piece], groups, i, groups.size)
    piece_comes_first(answers[at], pieces, piece, at, edition.shard_at(disk, at))
  }
}
