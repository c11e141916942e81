import ./manifest { Listing, Settings }
import ./shard { Summary }

test "a router finds the shard that the manifest does" (
  spread: Set<u64>,
  close: Set<Route>,
  others: List<u64>,
) {
  firsts = Set.of(spread.keys().map(scattered) + close.keys() + [5]).keys().sorted()
  summary = Summary { key_count: 1, file_size: 1, header_checksum: 0 }
  manifest = Manifest {
    edition: 1,
    settings: Settings { seed: 1, max_shard_keys: 4, max_shard_bytes: 1000 },
    shards: firsts.map(first_route => Listing { first_route, built_in: 1, summary }),
  }

  router = Router.of(manifest)
  edges = firsts + firsts.map(route => max(route - 1, 0)) + [Int.max_value()]
  for route in edges + others.map(scattered) {
    expect router.shard_for(route) == (manifest.shard_for(route) else 0)
  }
}

fn scattered(n: u64) -> Route { Int((n *% 0x9e37_79b9_7f4a_7c15) >> 1) }
