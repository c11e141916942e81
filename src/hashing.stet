// The hashes of a key. They're keyed by the table's seed, so that whoever supplies the keys can't
// choose ones that pile up in one shard or one bucket.
import siphash

// A key's place in the order that divides keys among shards. Two keys may have the same route.
pub type Route = Int where 0 <= it

// The number of an attempt to find a shard's function. Each one hashes the keys afresh.
pub type Attempt = u32 where it >= 1

pub type Hasher { secret: [u8; 16], mixers: [u64; 4] }

pub fn Hasher.new(seed: u64) -> Hasher {
  var secret = [u8(0); 16], mixers = [u64(0); 4]
  secret.store_le64(0, seed)
  for i in 0..4 {
    mixers[i] = siphash.siphash13(secret, u64.max_value() - u64(i), "")
  }

  Hasher { secret, mixers }
}

pub fn Hasher.route(self, key: [u8]) -> Route {
  claim result == @route_of(key)

  Int(siphash.siphash13(@secret, 0, key) >> 1)
}

// `route`, for claims.
pub spec fn Hasher.route_of(self, key: [u8]) -> Route {
  opaque

  Int(siphash.siphash_with_prefix_spec(@secret[..], 0, key, 1, 3) >> 1)
}

// Returns the routes of `count` keys. Those of under 16 bytes are hashed eight at a time.
pub inline fn Hasher.routes(self, count: Size, key_of: fn(Size) -> [u8]) -> List<Route> {
  var routes = List<Route>(), block = Block {}
  routes.reserve_exact(count)
  for start in 0..count by block_size {
    size = min(count - start, block_size)
    var has_long_key = false
    for i in 0..size {
      key = key_of(start + i)
      if key.size < 16 { block.set(i, key) } else { has_long_key = true }
    }

    block.hash(@secret)
    routes.extend(block.routes[..size])
    if has_long_key {
      for i in start..start + size {
        if key_of(i).size >= 16 { routes[i] = @route(key_of(i)) }
      }
    }
  }

  routes
}

// This starts from the key and not from its route, or no attempt could part keys whose routes tie.
// The first attempt nearly always succeeds, so it has a quick hash. If anyone found keys that
// collide in that one, they'd only cost their shard a second attempt.
pub inline fn Hasher.slot_hash(self, attempt: Attempt, key: [u8]) -> u64 {
  claim result == @hash_of(attempt, key)

  if attempt == 1 { @quick_hash(key) } else { @strong_hash(attempt, key) }
}

// `slot_hash`, for claims, whose keys may be longer than any real one.
pub spec fn Hasher.hash_of(self, attempt: Attempt, key: [u8]) -> u64 {
  opaque

  if key.size > 1 << 48 { return 0 }
  if attempt == 1 { @quick_hash(key) } else { @strong_hash(attempt, key) }
}

pub fn Hasher.strong_hash(self, attempt: Attempt, key: [u8]) -> u64 {
  siphash.siphash13(@secret, attempt, key)
}

// Takes 16 bytes in each multiplication, as wyhash does.
inline fn Hasher.quick_hash(self, key: [u8]) -> u64 {
  claim never panics
  claim terminates

  var state = @mixers[0], rest = key
  while rest.size > 16 {
    state = fold(rest.load_le64(0) ^ @mixers[1], rest.load_le64(8) ^ state)
    rest = rest[16..]
  }

  (first, last) = if rest.size >= 8 {
    (rest.load_le64(0), rest.load_le64(rest.size - 8))
  } else {
    (rest.load_le64_padded(), u64(0))
  }

  fold(fold(first ^ @mixers[1], last ^ state) ^ @mixers[2], u64(key.size) ^ @mixers[3])
}

fn fold(a: u64, b: u64) -> u64 { (a *% b) ^ a.mul_high(b) }

const block_size = 64

// Short keys, as the words that SipHash takes. A key of under 8 bytes has no first word. The top
// byte of the last word is the size of the message, which starts with 8 bytes of zeros.
type Block {
  first_words: [u64; block_size] = [0; block_size],
  last_words: [u64; block_size] = [0; block_size],
  routes: [Route; block_size] = [0; block_size],
}

inline fn Block.set(edit self, i: Size, key: [u8]) {
  require i < block_size, key.size < 16

  size_byte = u64(8 + key.size) << 56
  if key.size >= 8 {
    @first_words[i] = key.load_le64(0)
    @last_words[i] = (key.load_le64(key.size - 8) >> 8 >> (8 * (15 - key.size))) | size_byte
  } else {
    @last_words[i] = key.load_le64_padded() | size_byte
  }
}

type Lanes = [u64; 8]

// SipHash-1-3, with a key in each lane.
simd fn Block.hash(edit self, secret: [u8; 16]) {
  (k0, k1) = (secret.load_le64(0), secret.load_le64(8))
  var a0 = [k0 ^ 0x736f_6d65_7073_6575; 8], b0 = [k1 ^ 0x646f_7261_6e64_6f6d; 8]
  var c0 = [k0 ^ 0x6c79_6765_6e65_7261; 8], d0 = [k1 ^ 0x7465_6462_7974_6573; 8]
  sip_round(edit a0, edit b0, edit c0, edit d0)  // for the word of zeros

  for at in 0..block_size by 8 {
    var a = copy a0, b = copy b0, c = copy c0, d = copy d0
    for k in 0..8 { d[k] ^= @first_words[at + k] }
    sip_round(edit a, edit b, edit c, edit d)
    for k in 0..8 {
      last = @last_words[at + k]
      has_first = last >> 56 >= 16
      a[k] = if has_first { a[k] ^ @first_words[at + k] } else { a0[k] }
      b[k] = if has_first { b[k] } else { b0[k] }
      c[k] = if has_first { c[k] } else { c0[k] }
      d[k] = (if has_first { d[k] } else { d0[k] }) ^ last
    }

    sip_round(edit a, edit b, edit c, edit d)
    for k in 0..8 {
      a[k] ^= @last_words[at + k]
      c[k] ^= 0xff
    }

    sip_round(edit a, edit b, edit c, edit d)
    sip_round(edit a, edit b, edit c, edit d)
    sip_round(edit a, edit b, edit c, edit d)
    for k in 0..8 { @routes[at + k] = Int((a[k] ^ b[k] ^ c[k] ^ d[k]) >> 1) }
  }
}

inline fn sip_round(edit a: Lanes, edit b: Lanes, edit c: Lanes, edit d: Lanes) {
  for k in 0..8 {
    a[k] +%= b[k]
    b[k] = b[k].rotate_left(13) ^ a[k]
    c[k] +%= d[k]
    d[k] = d[k].rotate_left(16) ^ c[k]
    a[k] = a[k].rotate_left(32) +% d[k]
    d[k] = d[k].rotate_left(21) ^ a[k]
    c[k] +%= b[k]
    b[k] = b[k].rotate_left(17) ^ c[k]
    c[k] = c[k].rotate_left(32)
  }
}
