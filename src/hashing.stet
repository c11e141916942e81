// The hashes of a key. They're keyed by the table's seed, so that whoever supplies the keys can't
// choose ones that pile up in one shard or one bucket.
import siphash

// A key's place in the order that divides keys among shards. Two keys may have the same route.
pub type Route = Int where 0 <= it

// The number of an attempt to find a shard's function. Each one hashes the keys afresh.
pub type Attempt = u32 where it >= 1

pub type Hasher { secret: [u8; 16], mixers: [u64; 4] }

pub fn Hasher.new(seed: u64) -> Hasher {
  var secret = [u8(0); 16], mixers = [u64(0); 4]
  secret.store_le64(0, seed)
  for i in 0..4 {
    mixers[i] = siphash.siphash13(secret, u64.max_value() - u64(i), "")
  }

  Hasher { secret, mixers }
}

pub fn Hasher.route(self, key: [u8]) -> Route { Int(siphash.siphash13(@secret, 0, key) >> 1) }

// This starts from the key and not from its route, or no attempt could part keys whose routes tie.
// The first attempt nearly always succeeds, so it has a quick hash. If anyone found keys that
// collide in that one, they'd only cost their shard a second attempt.
pub inline fn Hasher.slot_hash(self, attempt: Attempt, key: [u8]) -> u64 {
  if attempt == 1 { @quick_hash(key) } else { @strong_hash(attempt, key) }
}

pub fn Hasher.strong_hash(self, attempt: Attempt, key: [u8]) -> u64 {
  siphash.siphash13(@secret, attempt, key)
}

// Takes 16 bytes in each multiplication, as wyhash does.
inline fn Hasher.quick_hash(self, key: [u8]) -> u64 {
  var state = @mixers[0], rest = key
  while rest.size > 16 {
    state = fold(rest.load_le64(0) ^ @mixers[1], rest.load_le64(8) ^ state)
    rest = rest[16..]
  }

  (first, last) = if rest.size >= 8 {
    (rest.load_le64(0), rest.load_le64(rest.size - 8))
  } else {
    (rest.load_le64_padded(), u64(0))
  }

  fold(fold(first ^ @mixers[1], last ^ state) ^ @mixers[2], u64(key.size) ^ @mixers[3])
}

fn fold(a: u64, b: u64) -> u64 { (a *% b) ^ a.mul_high(b) }
