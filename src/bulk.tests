import ./bucket { Record }
import ./manifest { Settings }
import ./splitting

// Counts sorted routes, in parts of 16. Each has a record of two bytes.
fn census_of(routes: [u8]) -> Census {
  Census {
    first_part: 0,
    starts: List.filled_by(17, part => routes.count(route => route / 16 < part)),
    byte_starts: List.filled_by(17, part => 2 * routes.count(route => route / 16 < part)),
    kinds: List.filled_by(16, part => {
      has_ties = any i in 1..routes.size { routes[i] / 16 == part and routes[i - 1] == routes[i] }
      if has_ties { Kind.tied } else { Kind.plain }
    }),
    tally: Tally {},
  }
}

test "splitting each stretch gives the shards that splitting the whole would" (
  distinct: Set<u8>,
  repeats: List<u8>,
  limit: u8,
) {
  routes = (distinct.keys() + repeats.first_items(3).repeat(2)).sorted()
  record = Record { key: "k".bytes, value: "v".bytes }
  entries = routes.map(route => Entry { route: Int(route), record })
  settings = Settings { seed: 1, max_shard_keys: 1 + Int(limit % 4), max_shard_bytes: 7 }
  stretches = census_of(routes).stretches(settings.max_shard_keys + limit / 64, 7 + limit % 5)
  expect stretches.flat_map(it => splitting.split_to_size(entries[it.start..it.end], settings))
    == splitting.split_to_size(entries, settings)
}

test "a stretch isn't cut where routes may tie" {
  expect census_of([0, 16, 32, 48]).stretches(2, 99).size == 2
  expect census_of([0, 16, 16, 48]).stretches(2, 99).size == 1
}

test "a stretch is cut for its bytes, down to a single entry" {
  census = census_of([0, 16, 32, 48])
  expect [8, 7, 1].map(byte_limit => census.stretches(99, byte_limit).size) == [1, 2, 4]
}
