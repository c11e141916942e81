import ./bucket { Record }

const hasher = Hasher.new(1)
const keys: List<Text> = List.filled_by(256, n => n.zero_pad(3))
const feeble = Effort { attempts: 1, tries: 1 }

// Each entry has 4 bytes.
fn entries_at(routes: [Route]) -> List<Entry> {
  var entries = List<Entry>()
  for n, route in routes {
    entries.push(Entry { route, record: Record { key: keys[n].bytes, value: "v".bytes } })
  }

  entries
}

fn part_sizes(routes: [Route], max_shard_keys: Int, max_shard_bytes: Int) -> List<Int> {
  settings = Settings { seed: 1, max_shard_keys, max_shard_bytes }
  split_to_size(entries_at(routes), settings).map(part => part.size)
}

test part_sizes {
  [], 4, 99              => []
  [1, 2, 3, 4], 4, 16    => [4]
  [1, 2, 3, 4], 3, 16    => [2, 2]
  [1, 2, 3, 4], 4, 15    => [2, 2]
  [1, 2, 3, 4, 5], 2, 99 => [2, 1, 2]
  [1], 4, 1              => [1]
  [1, 1, 1, 1, 2], 2, 99 => [4, 1]
  [1, 2, 2, 2, 2], 2, 99 => [1, 4]
}

type FewRoutes = List<u8> where it.size <= 256

test "a split loses nothing, parts no ties, and leaves nothing too large" (
  routes: FewRoutes,
  limit: u8,
) {
  entries = entries_at(routes.sorted().map(route => Int(route)))
  settings = Settings { seed: 1, max_shard_keys: 1 + Int(limit % 8), max_shard_bytes: 9999 }
  parts = split_to_size(entries, settings)
  expect parts.flat_map(part => copy part) == entries
  for i, part in parts {
    expect part.size <= settings.max_shard_keys or part.all(entry => entry.route == part[0].route)
    if i > 0 {
      expect parts[i - 1].all(entry => entry.route < part[0].route)
    }
  }
}

test "a shard whose function isn't found is split, and keeps every key" {
  entries = entries_at(List.filled_by(60, n => n))
  shards = seal_or_split(entries, hasher, Search { effort: feeble, splits_on_failure: true })
  expect shards.size > 1

  var next = 0
  for made in shards {
    expect made.first_route == next
    records = shard.Contents.decode(made.sealed.file, made.sealed.summary).records()
    expect records.sorted_by(record => record.key)
      == entries[next..][..records.size].map(entry => entry.record)
    next += records.size
  }

  expect next == 60
}

test "it's a failure if the shard may not be split, or can't be" {
  apart = entries_at(List.filled_by(60, n => n))
  expect seal_or_split(apart, hasher, Search {
    effort: feeble,
    splits_on_failure: false,
  }) fails NoHashFound { key_count: 60 }

  tied = entries_at(List.filled_by(60, _ => 5))
  expect seal_or_split(tied, hasher, Search {
    effort: feeble,
    splits_on_failure: true,
  }) fails NoHashFound { key_count: 60 }
}

test "keys whose routes tie can share a shard" {
  search = Search { effort: Effort { attempts: 1, tries: 32_768 }, splits_on_failure: false }
  expect seal_or_split(entries_at([5, 5, 5, 5]), hasher, search).size == 1
}
