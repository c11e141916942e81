// What the bytes of a table mean. The claims on the builder and on the readers are written in these
// terms, which is what ties the two together. None of it is ever run, and it leaves out checksums.
part proofs/meaning

import leb128
import ./hashing { Attempt, Hasher }
import ./perfect_hash { BucketCount, PerfectHash }

pub spec data Pair { key: List<u8> = [], value: List<u8> = [] }

// A bucket's function. See bucket.stet for its bytes.
pub spec fn function_in(bucket: [u8]) -> PerfectHash {
  if bucket.size < 14 { return PerfectHash { pilot: 0, taken: 0 } }
  PerfectHash { pilot: bucket.load_le16(12), taken: bucket.load_le64(4) }
}

pub spec fn slot_count(bucket: [u8]) -> Int { function_in(bucket).slot_count() }

pub spec fn slot_start(bucket: [u8], slot: Int) -> Int? {
  width = if bucket.size <= 0xffff { 2 } else { 8 }
  at = 14 + width * slot
  if slot < 0 or at + width > bucket.size { return none }
  if width == 2 { Int(bucket.load_le16(at)) } else { Int(bucket.load_le64(at)) }
}

pub spec fn pair_in(slot: [u8]) -> Pair? {
  key_at = leb128.end(slot, 0)
  value_at = key_at + leb128.first(slot)
  is_padded = key_at > 1 and leb128.first(slot) < 128
  if key_at == 0 or is_padded or value_at > slot.size { return none }
  Pair { key: slot[key_at..value_at], value: slot[value_at..] }
}

// What's in one of a bucket's slots, or none if it can't be read.
pub spec fn pair_at(bucket: [u8], slot: Int) -> Pair? {
  opaque

  start = try slot_start(bucket, slot)
  end = try slot_start(bucket, slot + 1)
  if 0 <= start <= end <= bucket.size { pair_in(bucket[start..end]) } else { none }
}

// What's in each of a bucket's slots, in order.
pub spec fn pairs_in(bucket: [u8]) -> List<Pair> {
  claim result.size == slot_count(bucket)

  range_list(0, slot_count(bucket)).map(slot => pair_at(bucket, slot) else Pair {})
}

// The value that a bucket gives for a key that has this hash.
pub spec fn value_in(bucket: [u8], key: [u8], hash: u64) -> List<u8>? {
  pair = try pair_at(bucket, try function_in(bucket).slot(hash))
  if pair.key == key { pair.value } else { none }
}

// The bucket has these pairs and no others, each in the slot that its hash leads to.
pub spec fn holds(bucket: [u8], pairs: [Pair], hashes: [u64]) -> Bool {
  opaque

  function = function_in(bucket)
  slot_count(bucket) == pairs.size == hashes.size
    and (every i, hash in hashes {
      function.slot(hash) is some(slot) and pair_at(bucket, slot) == pairs[i]
    })
    and (every slot in 0..pairs.size {
      any hash in hashes { function.slot(hash) == slot }
    })
}

// A part of a file, or no bytes if the file hasn't all of that part.
pub spec fn part(file: [u8], start: Int, end: Int) -> List<u8> {
  if 0 <= start <= end <= file.size { file[start..end] } else { [] }
}

pub spec fn start_alike(one: [u8], other: [u8], size: Int) -> Bool {
  0 <= size <= min(one.size, other.size) and one[..size] == other[..size]
}

// The parts of a file from each offset to the next.
pub spec fn parts(file: [u8], offsets: [Int]) -> List<List<u8>> {
  range_list(0, offsets.size - 1).map(i => part(file, offsets[i], offsets[i + 1]))
}

pub spec fn u32_at(file: [u8], at: Int) -> u32 {
  if 0 <= at <= file.size - 4 { file.load_le32(at) } else { 0 }
}

pub spec fn u64_at(file: [u8], at: Int) -> Int {
  if 0 <= at <= file.size - 8 { Int(file.load_le64(at)) } else { 0 }
}

// Where each of some buckets starts, and where the last ends, as listed from `at` on.
pub spec fn offsets_in(file: [u8], at: Int, bucket_count: Int) -> List<Int> {
  range_list(0, bucket_count + 1).map(i => u64_at(file, at + 8 * i))
}

// How a shard hashes its keys.
pub spec data Scheme { hasher: Hasher, attempt: Attempt, bucket_count: BucketCount }

pub spec fn Scheme.hash(self, key: [u8]) -> u64 { @hasher.hash_of(@attempt, key) }

pub spec fn Scheme.bucket_for(self, key: [u8]) -> Int {
  claim 0 <= result < @bucket_count

  perfect_hash.bucket_of(@hash(key), @bucket_count)
}

// Every slot of a bucket has a key, whose hash leads to that bucket and to that slot.
pub spec fn Scheme.fits(self, bucket: [u8], number: Int) -> Bool {
  every slot in 0..slot_count(bucket) {
    pair_at(bucket, slot) is some(pair)
      and @bucket_for(pair.key) == number
      and function_in(bucket).slot(@hash(pair.key)) == slot
  }
}

pub spec fn Scheme.finds(self, bucket: [u8], pair: Pair) -> Bool {
  value_in(bucket, pair.key, @hash(pair.key)) == pair.value
}

pub spec data Shard { scheme: Scheme, buckets: List<List<u8>> }

// See shard.stet for the bytes of a shard's file.
pub spec fn attempt_in(file: [u8]) -> Attempt { max(u32_at(file, 8), 1) }

pub spec fn buckets_in(file: [u8], count: Int) -> List<List<u8>> {
  parts(file, offsets_in(file, 16, count))
}

// The shard in a file, before any patch.
pub spec fn shard_in(file: [u8], bucket_count: BucketCount, hasher: Hasher) -> Shard {
  Shard {
    scheme: Scheme { hasher, attempt: attempt_in(file), bucket_count },
    buckets: buckets_in(file, bucket_count),
  }
}

// See patch.stet for the bytes of a patch that has `count` buckets.
pub spec fn numbers_in(patch: [u8], count: Int) -> List<u32> {
  range_list(0, count).map(i => u32_at(patch, 4 + 4 * i))
}

pub spec fn patch_offsets_in(patch: [u8], count: Int) -> List<Int> {
  offsets_in(patch, 4 + 4 * count, count)
}

// The bucket that a patch has in place of one of its shard's, if any.
pub spec fn replacement_in(patch: [u8], count: Int, number: Int) -> List<u8>? {
  opaque

  position = try numbers_in(patch, count).find_where(other => other == number)
  parts(patch, patch_offsets_in(patch, count)).get(position)
}

pub spec fn patched(buckets: [List<u8>], patch: [u8], count: Int) -> List<List<u8>> {
  range_list(0, buckets.size)
    .map(number => replacement_in(patch, count, number) else buckets[number])
}

pub spec fn Shard.with_patch(self, patch: [u8], count: Int) -> Shard {
  Shard { ..self, buckets: patched(@buckets, patch, count) }
}

// The value that a shard gives for a key, or none if it says that it's absent.
pub spec fn Shard.value_of(self, key: [u8]) -> List<u8>? {
  value_in(try @buckets.get(@scheme.bucket_for(key)), key, @scheme.hash(key))
}

pub spec fn Shard.gives(self, pair: Pair) -> Bool { @value_of(pair.key) == pair.value }

pub spec fn Shard.slot_count(self) -> Int { @buckets.sum(bucket => slot_count(bucket)) }

// No slot is empty, and each has a key that the shard's hash sends there.
pub spec fn Shard.is_perfect(self) -> Bool {
  @buckets.size == @scheme.bucket_count
    and every number, bucket in @buckets { @scheme.fits(bucket, number) }
}

// The shard has a slot for each of these pairs and no more, and gives these values and no others.
pub spec fn Shard.stores(self, pairs: [Pair]) -> Bool {
  @is_perfect()
    and @slot_count() == pairs.size
    and every pair: Pair { @gives(pair) == pairs.has(pair) }
}

// What's in each of a shard's slots, which are those of its buckets, in order.
pub spec fn Shard.slots(self) -> List<Pair> { @buckets.flat_map(bucket => pairs_in(bucket)) }

// The whole shard's hash function.
pub spec fn Shard.slot_for(self, key: [u8]) -> Int? {
  number = @scheme.bucket_for(key)
  within = try function_in(try @buckets.get(number)).slot(@scheme.hash(key))
  @buckets[..number].sum(bucket => slot_count(bucket)) + within
}

// A perfect shard's hash is minimal and perfect. Each slot has a key that's sent there, so no key
// has two. Each of those keys is found, with its value, and every other key is absent.
pub proof fn each_key_has_its_own_slot(shard: Shard) {
  require shard.is_perfect()
  claim shard.slots().size == shard.slot_count()
  claim every slot, pair in shard.slots() { shard.slot_for(pair.key) == slot }
  claim every pair: Pair { shard.gives(pair) == shard.slots().has(pair) }

  first_slots_are_own(shard, shard.buckets.size)
}

// A key that's stored is found, with its value, and a key is absent only if it isn't stored.
pub proof fn absent_means_absent(shard: Shard, pairs: [Pair], key: [u8]) {
  require shard.stores(pairs)
  claim every pair in pairs {
    if pair.key == key { shard.value_of(key) == pair.value }
  }

  claim (shard.value_of(key) is none) == every pair in pairs { pair.key != key }

  prove every pair in pairs { shard.gives(pair) }
}
