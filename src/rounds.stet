// Answers many keys together. A read for each key costs far more than reading a shard whole, once
// it has a few hundred keys to answer. So each piece of the input is sorted by shard, each shard
// answers its keys from all the pieces, and each piece's answers are put back in order.
import cores
import leb128
import masks
import ./batch
import ./bucket
import ./hashing { Hasher, Route }
import ./layout
import ./manifest { Manifest }
import ./probe { Probe }
import ./reader { Reader }
import ./shard { Contents }

// One small read takes about as long as this many bytes of a long one.
const bytes_per_read = 6000

// Appends the line that answers a key.
pub inline fn write_line(edit out: List<u8>, value: [u8]?) {
  if value is some(bytes) {
    out.extend("found\t")
    out.extend(bytes)
    out.push('\n')
  } else {
    out.extend("absent\n")
  }
}

// Returns the lines of a text, without their endings.
pub simd fn keys_in(text: [u8]) -> List<[u8]> {
  var keys = List<[u8]>(), start: Size = 0, at: Size = 0
  while at + 64 <= text.size {
    block = text[at..][..64]
    var endings = masks.bitmask_x64(k => block[k] == '\n')
    while endings != 0 {
      end = at + masks.first_set_bit(endings)
      keys.push(batch.without_ending(text[start..end]))
      start = end + 1
      endings = masks.clear_first_set_bit(endings)
    }

    at += 64
  }

  while start < text.size {
    size = text[start..].find_or_end('\n')
    keys.push(batch.without_ending(text[start..][..size]))
    start += size + 1
  }

  keys
}

// Finds shards as `Manifest.shard_for` does, but from a guess. `guesses` has the shard for the
// start of each of some equal ranges of routes.
pub type Router { manifest: read Manifest, firsts: List<Route>, guesses: List<u32> }

pub fn Router.of(manifest: Manifest) -> Router {
  from manifest

  count = 4 * manifest.shards.size
  step = Int.max_value() / count
  Router {
    manifest,
    firsts: manifest.shards.map(listing => listing.first_route),
    guesses: List.filled_by(count, range => u32(manifest.shard_for(range * step) else 0)),
  }
}

// No shard has a route that's below the first one's, so that shard will do for those.
inline fn Router.shard_for(self, route: Route) -> Size {
  guess = Int(@guesses[Int((u64(route) << 1).mul_high(u64(@guesses.size)))])
  if guess + 2 < @firsts.size {
    at = guess + Int(@firsts[guess + 1] <= route)
    if @firsts[at] <= route < @firsts[at + 1] { return at }
  }

  @manifest.shard_for(route) else 0
}

// A piece of the input. `keys` has each key after its size as a varint, and those of shard s are
// from `starts[s]` up to `starts[s + 1]`. `shards` has each key's shard, in the input's order.
pub type Questions { keys: List<u8>, starts: List<Size>, shards: List<u32> }

pub fn Questions.of(text: [u8], hasher: Hasher, router: Router) -> Questions {
  lines = keys_in(text)
  shards = hasher.routes(lines.size, i => lines[i]).map(route => u32(router.shard_for(route)))

  var starts = List<Size>.filled(router.firsts.size + 1, 0)
  for i, key in lines {
    starts[shards[i] + 1] += bucket.varint_size(key.size) + key.size
  }

  for at in 1..starts.size { starts[at] += starts[at - 1] }

  var keys = List<u8>.filled(starts[starts.size - 1], 0), ends = copy starts
  for i, key in lines {
    edit end = ends[shards[i]]
    end += put_key(edit keys[end..], key)
  }

  Questions { keys, starts, shards }
}

// Writes a key after its size, and returns how many bytes that took.
inline fn put_key(edit out: [u8], key: [u8]) -> Size {
  if 8 <= key.size <= 16 {
    out[0] = u8(key.size)
    out.store_le64(1, key.load_le64(0))
    out.store_le64(key.size - 7, key.load_le64(key.size - 8))
    return 1 + key.size
  }

  var at = 0, size = key.size
  while size >= 128 {
    out[at] = u8(128 + size % 128)
    (at, size) = (at + 1, size / 128)
  }

  out[at] = u8(size)
  out[at + 1..][..key.size].copy_from(key)
  at + 1 + key.size
}

fn Questions.for_shard(self, at: Size) -> [u8] { @keys[@starts[at]..@starts[at + 1]] }

inline fn read_size(bytes: [u8], edit at: Int) -> Size {
  first = bytes[at]
  if first >= 128 {
    return Int(leb128.read(bytes, edit at) else panic("a size was written here"))
  }

  at += 1
  first
}

inline fn read_key(bytes: [u8], edit at: Int) -> [u8] {
  from bytes

  size = read_size(bytes, edit at)
  at += size
  bytes[at - size..at]
}

// One shard's answers, in the order of its questions. Those for piece p start at `starts[p]`. Each
// is a varint: `absent`, `deferred` and then the key, or `found` plus a size and then the value.
pub type Answers { bytes: List<u8>, starts: List<Size> }

const absent = 0
const deferred = 1
const found = 2

// Asks each shard its questions. An answer is deferred if there's no room for it, since one long
// value may be asked for any number of times. So is one that fails, to fail again in its turn.
pub fn answer(edition: Reader, pieces: [Questions], memory_limit: Size) -> List<Answers> {
  var counts = List<Size>.filled(edition.manifest.shards.size, 0)
  for piece in pieces {
    for at in 0..counts.size { counts[at] += piece.for_shard(at).size }
  }

  total = counts.sum()
  key_count = pieces.sum(piece => piece.shards.size)
  cores.map(List.filled_by(counts.size, at => at), at => {
    share = F64(counts[at]) / F64(total)
    expected_keys = (share * F64(key_count)).to_int_clamped(0, key_count)
    room = (share * F64(memory_limit)).to_int_clamped(0, memory_limit)
    answer_in_shard(edition, at, pieces, expected_keys, room)
  })
}

fn answer_in_shard(
  edition: Reader,
  at: Size,
  pieces: [Questions],
  key_count: Size,
  room: Size,
) -> Answers {
  listing = edition.manifest.shards[at]
  if key_count * bytes_per_read >= listing.summary.file_size {
    {
      file = layout.read_shard(edition.folder, listing)
      return answer_from(Contents.decode(file, listing.summary), edition.hasher, at, pieces, room)
    } catch _ {}  // The shard is in the first format, or it's damaged and may still answer some.
  }

  var probe = Probe.new(), answers = Answers { bytes: [], starts: [] }
  for piece in pieces {
    answers.starts.push(answers.bytes.size)
    var keys = piece.for_shard(at), next = 0
    while next < keys.size {
      key = read_key(keys, edit next)
      value = probe.get(edition, key) catch _ {
        answers.defer(key)
        continue
      }

      answers.add(key, value, room)
    }
  }

  answers
}

simd fn answer_from(
  contents: Contents,
  hasher: Hasher,
  at: Size,
  pieces: [Questions],
  room: Size,
) -> Answers {
  var answers = Answers { bytes: [], starts: [] }
  answers.bytes.reserve_exact(room)
  for piece in pieces {
    answers.starts.push(answers.bytes.size)
    var keys = piece.for_shard(at), next = 0
    while next < keys.size {
      key = read_key(keys, edit next)
      answers.add(key, contents.look_up(key, hasher), room)
    }
  }

  answers.bytes.shrink_to_fit()
  answers
}

inline fn Answers.add(edit self, key: [u8], value: [u8]?, room: Size) {
  bytes = value else return @bytes.push(absent)
  if @bytes.size + bytes.size > room and bytes.size > key.size { return @defer(key) }
  leb128.put(edit @bytes, u64(found + bytes.size))
  @bytes.extend(bytes)
}

fn Answers.defer(edit self, key: [u8]) {
  @bytes.push(deferred)
  leb128.put(edit @bytes, u64(key.size))
  @bytes.extend(key)
}

// The lines that answer a piece, but for the deferred keys, each of which has an offset in `text`.
pub data Reply { text: List<u8>, deferred: List<(Size, List<u8>)> }

pub simd fn reply(questions: Questions, piece: Size, answers: [Answers]) -> Reply {
  var unread = answers.map(shard => {
    shard.bytes[shard.starts[piece]..(shard.starts.get(piece + 1) else shard.bytes.size)]
  })

  var text = List<u8>(), left_out = List<(Size, List<u8>)>()
  text.reserve_exact(unread.sum(bytes => bytes.size) + 7 * questions.shards.size)
  for bytes in unread { bytes.prefetch(0) }
  for shard in questions.shards {
    bytes = unread[shard]
    var at = 0
    kind = read_size(bytes, edit at)
    if kind >= found {
      write_line(edit text, bytes[at..][..kind - found])
      at += kind - found
    } else if kind == absent {
      write_line(edit text, none)
    } else {
      left_out.push((text.size, copy read_key(bytes, edit at)))
    }

    bytes.prefetch(at + 64)
    bytes.prefetch(at + 128)
    unread[shard] = bytes[at..]
  }

  Reply { text, deferred: left_out }
}
