fn with_shards_at(first_routes: [Route]) -> Manifest {
  summary = Summary { key_count: 3, file_size: 95, header_checksum: 7 }
  Manifest {
    edition: 2,
    settings: Settings { seed: u64.max_value(), max_shard_keys: 4, max_shard_bytes: 1000 },
    shards: first_routes.map(first_route => Listing { first_route, built_in: 1, summary }),
  }
}

test "a route belongs to the last shard that starts at or before it" {
  manifest = with_shards_at([10, 11, 50])
  expect manifest.shard_for(9) is none
  expect manifest.shard_for(10) == 0
  expect manifest.shard_for(11) == 1 and manifest.shard_for(49) == 1
  expect manifest.shard_for(50) == 2 and manifest.shard_for(Int.max_value()) == 2
  expect with_shards_at([]).shard_for(0) is none
}

test "a manifest reads back as it was saved" (first_routes: Set<Route>) {
  manifest = with_shards_at(first_routes.keys().sorted())
  expect decode<Manifest>(encode(manifest)) == manifest
}

test "a manifest that's changed or cut short is refused" {
  saved = encode(with_shards_at([10, 50]))
  for at in 0..saved.size {
    var flipped = copy saved
    flipped[at] ^= 1 << (at % 8)
    expect decode<Manifest>(flipped) is none and decode<Manifest>(saved[..at]) is none
  }
}

// Each step sets the count, or publishes an edition from one that's so many back.
type Step = keep(KeepCount) | keep_few(Bool) | publish(u8)

test "`current` reads back as it was saved, whatever it has been through" (steps: List<Step>) {
  var current = Current { edition: 0 }
  for step in steps {
    current = match step {
      :keep(count) => current.with_keep_count(count)
      :keep_few(is_one) => current.with_keep_count(if is_one { 1 } else { 3 })
      :publish(back) => current.next(current.edition - Int(back) % (current.past_count + 1))
    }

    expect decode<Current>(current.to_bytes()) == current
    expect current.rollbacks.size < current.keep_count
  }
}
