part of meaning

pub proof fn held_pairs_are_found(
  scheme: Scheme,
  bucket: [u8],
  number: Int,
  pairs: [Pair],
  hashes: [u64],
) {
  require holds(bucket, pairs, hashes), pairs.size == hashes.size
  require every i, pair in pairs {
    hashes[i] == scheme.hash(pair.key) and scheme.bucket_for(pair.key) == number
  }

  claim scheme.fits(bucket, number) and slot_count(bucket) == pairs.size
  claim every pair: Pair { scheme.finds(bucket, pair) == pairs.has(pair) }

  unfold holds(bucket, pairs, hashes)
  prove every slot in 0..pairs.size { pair_at(bucket, slot) is some(pair) and pairs.has(pair) }
  prove every pair: Pair {
    if scheme.finds(bucket, pair) { pairs.has(pair) }
  } by {
    slot = function_in(bucket).slot(scheme.hash(pair.key)) else 0
    prove slot < pairs.size and pair_at(bucket, slot) == pair
  }
}

pub proof fn parts_grow(before: [u8], after: [u8], offsets: [Int]) {
  require before.size <= after.size, after[..before.size] == before
  require offsets.last() == before.size, every offset in offsets { offset <= before.size }
  claim parts(after, offsets + [after.size]) == parts(before, offsets) + [after[before.size..]]

  prove every i in 0..offsets.size - 1 {
    part(after, offsets[i], offsets[i + 1]) == part(before, offsets[i], offsets[i + 1])
  }
}
