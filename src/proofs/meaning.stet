part of meaning

pub proof fn held_pairs_are_found(
  scheme: Scheme,
  bucket: [u8],
  number: Int,
  pairs: [Pair],
  hashes: [u64],
) {
  require holds(bucket, pairs, hashes), pairs.size == hashes.size
  require every i, pair in pairs {
    hashes[i] == scheme.hash(pair.key) and scheme.bucket_for(pair.key) == number
  }

  claim scheme.fits(bucket, number) and slot_count(bucket) == pairs.size
  claim every pair: Pair { scheme.finds(bucket, pair) == pairs.has(pair) }

  prove every slot in 0..pairs.size { pair_at(bucket, slot) is some(pair) and pairs.has(pair) }
}

pub proof fn parts_grow(before: [u8], after: [u8], offsets: [Int]) {
  require before.size <= after.size, after[..before.size] == before
  require offsets.last() == before.size, every offset in offsets { offset <= before.size }
  claim parts(after, offsets + [after.size]) == parts(before, offsets) + [after[before.size..]]
}

pub proof fn own_pairs_are_found(scheme: Scheme, bucket: [u8], number: Int) {
  require scheme.fits(bucket, number)
  claim every slot, pair in pairs_in(bucket) {
    scheme.bucket_for(pair.key) == number
      and function_in(bucket).slot(scheme.hash(pair.key)) == slot
  }

  claim every pair: Pair { scheme.finds(bucket, pair) == pairs_in(bucket).has(pair) }
  claim pairs_in(bucket).all_distinct(pair => pair.key)

  prove every slot, pair in pairs_in(bucket) {
    pair_at(bucket, slot) == pair and scheme.finds(bucket, pair)
  }
}

proof fn first_slots_are_own(shard: Shard, count: Int) {
  require shard.is_perfect(), 0 <= count <= shard.buckets.size

  spec slots = shard.buckets[..count].flat_map(bucket => pairs_in(bucket))
  claim slots.size == shard.buckets[..count].sum(bucket => slot_count(bucket))
  claim every slot, pair in slots { shard.slot_for(pair.key) == slot }
  claim every pair: Pair {
    slots.has(pair) == (shard.gives(pair) and shard.scheme.bucket_for(pair.key) < count)
  }

  if count > 0 {
    first_slots_are_own(shard, count - 1)
    own_pairs_are_found(shard.scheme, shard.buckets[count - 1], count - 1)
  }
}

pub proof fn numbers_are_alike(one: [u8], other: [u8], size: Int) {
  claim if start_alike(one, other, size) {
    (every at in 0..size - 3 { u32_at(one, at) == u32_at(other, at) })
      and every at in 0..size - 7 { u64_at(one, at) == u64_at(other, at) }
  }
}
