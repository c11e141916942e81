part of shard

spec fn bucket_numbers(hashes: [u64], count: BucketCount) -> List<Int> {
  claim result.size == hashes.size
  claim every i, hash in hashes {
    result[i] == perfect_hash.bucket_of(hash, count) and 0 <= result[i] < count
  }

  hashes.map(hash => Int(perfect_hash.bucket_of(hash, count)))
}

spec fn are_placed(
  numbers: [Int],
  hashes: [u64],
  count: Int,
  members: [u16],
  grouped: [u64],
) -> Bool {
  members.size == grouped.size == hashes.size
    and count <= hashes.size
    and every member in 0..count {
      members.get(counting.place_of(numbers, member)) is some(found)
        and found == member
        and grouped[counting.place_of(numbers, member)] == hashes[member]
    }
}

// Each bucket has the keys whose hashes lead to it, and no others.
spec fn Buckets.groups(self, hashes: [u64]) -> Bool {
  @starts.size == @count + 1
    and @starts[0] == 0
    and @starts[@count] == hashes.size
    and every number in 0..@count { @is_group(number, hashes) }
}

spec fn Buckets.is_group(self, number: Int, hashes: [u64]) -> Bool {
  opaque

  if not @has_range(number) { return false }
  (start, end) = (@starts[number], @starts[number + 1])
  (every place in start..end {
    hashes.get(@members[place]) == @hashes[place]
      and perfect_hash.bucket_of(@hashes[place], @count) == number
  })
    and every member, hash in hashes {
      if perfect_hash.bucket_of(hash, @count) == number {
        any place in start..end { @members[place] == member }
      }
    }
}

spec fn Buckets.has_range(self, number: Int) -> Bool {
  0 <= number < @starts.size - 1
    and @starts[number] <= @starts[number + 1] <= @members.size == @hashes.size
}

proof fn placed_are_grouped(buckets: Buckets, hashes: [u64]) {
  spec numbers = bucket_numbers(hashes, buckets.count)

  require are_placed(numbers, hashes, hashes.size, buckets.members, buckets.hashes)
  require buckets.starts.size == buckets.count + 1
  require every number, start in buckets.starts { start == counting.start_of(numbers, number) }

  claim buckets.groups(hashes)

  prove every number in 0..buckets.count { buckets.is_group(number, hashes) } by {
    (start, end) = (buckets.starts[number], buckets.starts[number + 1])

    prove every place in start..end {
      hashes.get(buckets.members[place]) == buckets.hashes[place]
        and perfect_hash.bucket_of(buckets.hashes[place], buckets.count) == number
    } by {
      counting.no_place_is_empty(numbers, place)
    }
  }
}

spec fn Buckets.is_held(self, number: Int, bytes: [u8], records: [Record]) -> Bool {
  if not @has_range(number) { return false }
  (start, end) = (@starts[number], @starts[number + 1])
  meaning.holds(bytes, bucket.pairs_of(records, @members[start..end]), @hashes[start..end])
}

spec fn Buckets.are_held(self, written: [List<u8>], records: [Record]) -> Bool {
  every number, bytes in written { @is_held(number, bytes, records) }
}

proof fn held_group_is_found(
  scheme: Scheme,
  buckets: Buckets,
  number: Int,
  bytes: [u8],
  records: [Record],
  hashes: [u64],
) {
  require buckets.is_group(number, hashes), buckets.is_held(number, bytes, records)
  require scheme.bucket_count == buckets.count, hashes.size == records.size
  require every i, record in records { hashes[i] == scheme.hash(record.key) }
  claim scheme.fits(bytes, number)
  claim meaning.slot_count(bytes) == buckets.starts[number + 1] - buckets.starts[number]
  claim every pair: Pair {
    if scheme.bucket_for(pair.key) == number {
      scheme.finds(bytes, pair) == bucket.pairs(records).has(pair)
    }
  }

  (start, end) = (buckets.starts[number], buckets.starts[number + 1])
  own = bucket.pairs_of(records, buckets.members[start..end])
  prove every place in start..end {
    own[place - start] == bucket.pairs(records)[buckets.members[place]]
  }

  meaning.held_pairs_are_found(scheme, bytes, number, own, buckets.hashes[start..end])
}

proof fn held_records_are_stored(made: Shard, buckets: Buckets, records: [Record], hashes: [u64]) {
  require buckets.groups(hashes), buckets.are_held(made.buckets, records)
  require made.buckets.size == made.scheme.bucket_count == buckets.count,
    hashes.size == records.size
  require every i, record in records { hashes[i] == made.scheme.hash(record.key) }
  claim made.stores(bucket.pairs(records))

  prove every number, bytes in made.buckets {
    made.scheme.fits(bytes, number)
      and meaning.slot_count(bytes) == buckets.starts[number + 1] - buckets.starts[number]
  } by {
    held_group_is_found(made.scheme, buckets, number, bytes, records, hashes)
  }

  prove every count in 0..buckets.count + 1 {
    made.buckets[..count].sum(bytes => meaning.slot_count(bytes)) == buckets.starts[count]
  }

  prove every pair: Pair { made.gives(pair) == bucket.pairs(records).has(pair) } by {
    number = made.scheme.bucket_for(pair.key)
    held_group_is_found(made.scheme, buckets, number, made.buckets[number], records, hashes)
  }
}
