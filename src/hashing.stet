// The hashes of a key. They're keyed by the table's seed, so that whoever supplies the keys can't
// choose ones that pile up in one shard or one bucket.
import siphash

// A key's place in the order that divides keys among shards. Two keys may have the same route.
pub type Route = Int where 0 <= it

// The number of an attempt to find a shard's function. Each one hashes the keys afresh.
pub type Attempt = u32 where it >= 1

pub type Hasher { secret: [u8; 16] }

pub fn Hasher.new(seed: u64) -> Hasher {
  var secret = [u8(0); 16]
  secret.store_le64(0, seed)
  Hasher { secret }
}

pub fn Hasher.route(self, key: [u8]) -> Route { Int(siphash.siphash13(@secret, 0, key) >> 1) }

// This starts from the key and not from its route, or no attempt could part keys whose routes tie.
pub fn Hasher.slot_hash(self, attempt: Attempt, key: [u8]) -> u64 {
  siphash.siphash13(@secret, attempt, key)
}
