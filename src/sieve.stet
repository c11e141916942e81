// A bucket has to be read whole to be checked, even to find that a key is absent. So a reader
// remembers the hashes of the keys in a shard's long buckets, and needn't read one again for a key
// that has some other hash.
import ./bucket
import ./hashing { Attempt, Hasher }
import ./meaning { Shard }
import ./shard { hashes_of }

// A shorter bucket is quick enough to read again.
const min_long_size = 1 << 14

// The Map is by a bucket's number.
pub type Sieve { hashes: Map<Size, List<u64>> = Map() }

pub fn Sieve.new() -> Sieve {
  claim every stored: Shard? { result.suits(stored) }

  Sieve {}
}

// It rules out no key that the shard has. There's no Shard for one in the first format.
pub spec fn Sieve.suits(self, stored: Shard?) -> Bool {
  opaque

  its = stored else return true
  every key: List<u8> {
    if its.value_of(key) is not none and @hashes.get(its.scheme.bucket_for(key)) is some(listed) {
      listed.has(its.scheme.hash(key))
    }
  }
}

pub fn Sieve.rules_out(self, number: Size, hash: u64) -> Bool {
  claim every stored: Shard {
    every key: List<u8> {
      if result
          and @suits(stored)
          and stored.scheme.bucket_for(key) == number
          and stored.scheme.hash(key) == hash {
        stored.value_of(key) is none
      }
    }
  }

  @hashes.get(number) is some(listed) and not listed.has(hash)
}

// Takes note of a bucket that has been checked, if it's long.
pub fn Sieve.add(edit self, number: Size, bytes: [u8], hasher: Hasher, attempt: Attempt) {
  claim every stored: Shard {
    if (old self).suits(stored)
        and stored.buckets.get(number) == bytes
        and stored.scheme.hasher == hasher
        and stored.scheme.attempt == attempt {
      @suits(stored)
    }
  }

  if bytes.size < min_long_size { return }
  @hashes[number] = hashes_of(bucket.records_in(bytes), hasher, attempt)
}
