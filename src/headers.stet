// What a reader keeps in memory of a shard, in either format, to answer a key with a small read.
import ./bucket { Corrupt }
import ./first_shard
import ./hashing { Hasher }
import ./shard { Summary }

pub type Header = first(first_shard.Header) | present(shard.Header)

// `fetch(at, size)` reads part of the shard's file, or none if the file ends first.
pub fn Header.read<E>(
  summary: Summary,
  fetch: fn(Int, Int) -> List<u8>? fails E | Corrupt,
) -> Header fails E | Corrupt {
  if summary.bucket_count is some(count) {
    start = fetch(0, shard.header_size(count)) else fail Corrupt {}
    return :present(shard.Header.decode(start, summary))
  }

  start = fetch(0, first_shard.header_size(summary.key_count)) else fail Corrupt {}
  :first(first_shard.Header.decode(start, summary))
}

// Returns a key's value, or none if it's absent.
pub fn Header.look_up<E>(
  self,
  key: [u8],
  hasher: Hasher,
  fetch: fn(Int, Int) -> List<u8>? fails E | Corrupt,
) -> List<u8>? fails E | Corrupt {
  match self {
    :first(header) => header.look_up(key, hasher, fetch)
    :present(header) => {
      hash = hasher.slot_hash(header.attempt, key)
      number = header.bucket_for(hash)
      extent = header.extent(number)
      bytes = fetch(extent.at, extent.size) else fail Corrupt {}
      bucket.check(bytes, number)
      bucket.look_up(bytes, key, hash).map(value => copy value)
    }
  }
}
