// The hashes of a key. They're keyed by the table's seed, so that whoever supplies the keys can't
// choose ones that pile up in one shard or one bucket.
import siphash

// A key's place in the order that divides keys among shards. Two keys may have the same route.
pub type Route = Int where 0 <= it

// The number of an attempt to find a shard's function. Each one hashes the keys afresh.
pub type Attempt = u32 where it >= 1

pub type Hasher { secret: [u8; 16], mixers: [u64; 4] }

pub fn Hasher.new(seed: u64) -> Hasher {
  var secret = [u8(0); 16], mixers = [u64(0); 4]
  secret.store_le64(0, seed)
  for i in 0..4 {
    mixers[i] = siphash.siphash13(secret, u64.max_value() - u64(i), "")
  }

  Hasher { secret, mixers }
}

// A route is the top 63 bits of the key's SipHash-1-3. A short key's is worked out here, so that
// `routes` can be proved to agree.
pub fn Hasher.route(self, key: [u8]) -> Route {
  claim result == @route_of(key)

  if key.size < 16 { return short_route(@secret, words_of(key)) }
  Int(siphash.siphash13(@secret, 0, key) >> 1)
}

// `route`, for claims.
pub spec fn Hasher.route_of(self, key: [u8]) -> Route {
  opaque

  if key.size < 16 { return short_route(@secret, words_of(key)) }
  Int(siphash.siphash_with_prefix_spec(@secret[..], 0, key, 1, 3) >> 1)
}

// Returns the routes of `count` keys. Those of under 16 bytes are hashed eight at a time.
pub inline fn Hasher.routes(self, count: Size, key_of: fn(Size) -> [u8]) -> List<Route> {
  claim result.size == count
  claim every i in 0..count { result[i] == @route_of(key_of(i)) }

  var routes = List<Route>(), block = Block {}
  routes.reserve_exact(count)
  while routes.size < count {
    invariant routes.size <= count
    invariant every i in 0..routes.size { routes[i] == @route_of(key_of(i)) }

    start = routes.size
    size = min(count - start, block_size)
    var has_long_key = false
    for i in 0..size {
      invariant every j in 0..i {
        if key_of(start + j).size < 16 {
          block.words(j) == words_of(key_of(start + j))
        } else {
          has_long_key
        }
      }

      key = key_of(start + i)
      if key.size < 16 { block.set(i, words_of(key)) } else { has_long_key = true }
    }

    block.hash(@secret)
    routes.extend(block.routes[..size])
    prove every i in start..start + size {
      if key_of(i).size < 16 { routes[i] == @route_of(key_of(i)) } else { has_long_key }
    } by {
      prove key_of(i) == key_of(start + (i - start))
      prove routes[i] == block.routes[i - start]
      unfold @route_of(key_of(i))
    }

    if has_long_key {
      for i in start..start + size {
        invariant routes.size == start + size
        invariant every j in 0..routes.size {
          if j < i or key_of(j).size < 16 { routes[j] == @route_of(key_of(j)) }
        }

        if key_of(i).size >= 16 { routes[i] = @route(key_of(i)) }
      }
    }
  }

  routes
}

// This starts from the key and not from its route, or no attempt could part keys whose routes tie.
// The first attempt nearly always succeeds, so it has a quick hash. If anyone found keys that
// collide in that one, they'd only cost their shard a second attempt.
pub inline fn Hasher.slot_hash(self, attempt: Attempt, key: [u8]) -> u64 {
  claim result == @hash_of(attempt, key)

  if attempt == 1 { @quick_hash(key) } else { @strong_hash(attempt, key) }
}

// `slot_hash`, for claims, whose keys may be longer than any real one.
pub spec fn Hasher.hash_of(self, attempt: Attempt, key: [u8]) -> u64 {
  opaque

  if key.size > 1 << 48 { return 0 }
  if attempt == 1 { @quick_hash(key) } else { @strong_hash(attempt, key) }
}

pub fn Hasher.strong_hash(self, attempt: Attempt, key: [u8]) -> u64 {
  siphash.siphash13(@secret, attempt, key)
}

// Takes 16 bytes in each multiplication, as wyhash does.
inline fn Hasher.quick_hash(self, key: [u8]) -> u64 {
  claim never panics
  claim terminates

  var state = @mixers[0], rest = key
  while rest.size > 16 {
    state = fold(rest.load_le64(0) ^ @mixers[1], rest.load_le64(8) ^ state)
    rest = rest[16..]
  }

  (first, last) = if rest.size >= 8 {
    (rest.load_le64(0), rest.load_le64(rest.size - 8))
  } else {
    (rest.load_le64_padded(), u64(0))
  }

  fold(fold(first ^ @mixers[1], last ^ state) ^ @mixers[2], u64(key.size) ^ @mixers[3])
}

fn fold(a: u64, b: u64) -> u64 { (a *% b) ^ a.mul_high(b) }

// A key of under 16 bytes, as the words that SipHash takes. One of under 8 has no first word. The
// top byte of the last word is the size of the message, which starts with 8 bytes of zeros.
data Words { first: u64, last: u64 }

inline fn words_of(key: [u8]) -> Words {
  require key.size < 16

  size_byte = u64(8 + key.size) << 56
  if key.size < 8 {
    return Words { first: 0, last: key.load_le64_padded() | size_byte }
  }

  rest = key.load_le64(key.size - 8) >> 8 >> (8 * (15 - key.size))
  Words { first: key.load_le64(0), last: rest | size_byte }
}

fn short_route(secret: [u8; 16], words: Words) -> Route {
  var state = State.of(secret)
  if words.last >> 56 >= 16 { state = state.after(words.first) }
  state.after(words.last).route()
}

// SipHash's state.
data State { a: u64, b: u64, c: u64, d: u64 }

// The state after the word of zeros.
fn State.of(secret: [u8; 16]) -> State {
  (k0, k1) = (secret.load_le64(0), secret.load_le64(8))
  State {
    a: k0 ^ 0x736f_6d65_7073_6575,
    b: k1 ^ 0x646f_7261_6e64_6f6d,
    c: k0 ^ 0x6c79_6765_6e65_7261,
    d: k1 ^ 0x7465_6462_7974_6573,
  }.round()
}

fn State.after(self, word: u64) -> State {
  mixed = State { ..self, d: @d ^ word }.round()
  State { ..mixed, a: mixed.a ^ word }
}

fn State.route(self) -> Route {
  State { a, b, c, d } = State { ..self, c: @c ^ 0xff }.round().round().round()
  Int((a ^ b ^ c ^ d) >> 1)
}

inline fn State.round(self) -> State {
  var a = @a +% @b, c = @c +% @d
  (b, d) = (@b.rotate_left(13) ^ a, @d.rotate_left(16) ^ c)
  (a, c) = (a.rotate_left(32) +% d, c +% b)
  State { a, b: b.rotate_left(17) ^ c, c: c.rotate_left(32), d: d.rotate_left(21) ^ a }
}

const block_size = 64

type Block {
  first_words: [u64; block_size] = [0; block_size],
  last_words: [u64; block_size] = [0; block_size],
  routes: [Route; block_size] = [0; block_size],
}

spec fn Block.words(self, i: Int) -> Words {
  Words { first: @first_words[..].get(i) else 0, last: @last_words[..].get(i) else 0 }
}

inline fn Block.set(edit self, i: Size, words: Words) {
  (@first_words[i], @last_words[i]) = (words.first, words.last)
}

// Eight States.
type Lanes { a: [u64; 8], b: [u64; 8], c: [u64; 8], d: [u64; 8] }

spec fn Lanes.state(self, k: Int) -> State {
  require 0 <= k < 8

  State { a: @a[k], b: @b[k], c: @c[k], d: @d[k] }
}

// `short_route`, with a key in each lane.
simd fn Block.hash(edit self, secret: [u8; 16]) {
  claim every i in 0..block_size { @routes[i] == short_route(secret, (old self).words(i)) }

  start = State.of(secret)
  for at in 0..block_size by 8 {
    invariant every i in 0..at { @routes[i] == short_route(secret, (old self).words(i)) }

    var lanes = Lanes.after_first(start, @first_words[at..][..8], @last_words[at..][..8])
    lanes.take_in(@last_words[at..][..8])
    lanes.finish(edit @routes[at..][..8])
  }
}

inline fn Lanes.after_first(start: State, firsts: [u64], lasts: [u64]) -> Lanes {
  require firsts.size == 8, lasts.size == 8
  claim every k in 0..8 {
    result.state(k) == if lasts[k] >> 56 >= 16 { start.after(firsts[k]) } else { start }
  }

  var lanes = Lanes { a: [start.a; 8], b: [start.b; 8], c: [start.c; 8], d: [start.d; 8] }
  lanes.take_in(firsts)
  for k in 0..8 {
    has_first = lasts[k] >> 56 >= 16
    lanes.a[k] = if has_first { lanes.a[k] } else { start.a }
    lanes.b[k] = if has_first { lanes.b[k] } else { start.b }
    lanes.c[k] = if has_first { lanes.c[k] } else { start.c }
    lanes.d[k] = if has_first { lanes.d[k] } else { start.d }
  }

  lanes
}

inline fn Lanes.take_in(edit self, words: [u64]) {
  require words.size == 8
  claim every k in 0..8 { @state(k) == (old self).state(k).after(words[k]) }

  for k in 0..8 { @d[k] ^= words[k] }
  @round()
  for k in 0..8 { @a[k] ^= words[k] }
}

inline fn Lanes.finish(edit self, edit routes: [Route]) {
  require routes.size == 8
  claim every k in 0..8 { routes[k] == (old self).state(k).route() }

  for k in 0..8 { @c[k] ^= 0xff }
  @round()
  @round()
  @round()
  for k in 0..8 { routes[k] = Int((@a[k] ^ @b[k] ^ @c[k] ^ @d[k]) >> 1) }
}

inline fn Lanes.round(edit self) {
  claim every k in 0..8 { @state(k) == (old self).state(k).round() }

  for k in 0..8 {
    @a[k] +%= @b[k]
    @b[k] = @b[k].rotate_left(13) ^ @a[k]
    @c[k] +%= @d[k]
    @d[k] = @d[k].rotate_left(16) ^ @c[k]
    @a[k] = @a[k].rotate_left(32) +% @d[k]
    @d[k] = @d[k].rotate_left(21) ^ @a[k]
    @c[k] +%= @b[k]
    @b[k] = @b[k].rotate_left(17) ^ @c[k]
    @c[k] = @c[k].rotate_left(32)
  }
}
