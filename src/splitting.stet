// Turns the entries of a changed shard into one or more new shards. They come in order of route.
import ./batch { Entry }
import ./hashing { Hasher, Route }
import ./manifest { Settings }
import ./shard { Effort, Sealed }

// What to do about finding each shard's function.
pub data Search { effort: Effort, splits_on_failure: Bool }

pub data NewShard { first_route: Route, sealed: Sealed }

pub data NoHashFound { key_count: Size }

// Halves the entries until each part is within the table's limits, or can't be divided.
pub fn split_to_size(entries: [Entry], settings: Settings) -> List<[Entry]> {
  claim result.flat_map(part => part) == entries
  claim every part in result { part.size > 0 }
  claim every part in result { part.size <= settings.max_shard_keys or all_tie(part) }

  if entries.is_empty() { return [] }
  if is_within_limits(entries, settings) { return [entries] }
  middle = split_point(entries) else return [entries]
  split_to_size(entries[..middle], settings) + split_to_size(entries[middle..], settings)
}

fn is_within_limits(entries: [Entry], settings: Settings) -> Bool {
  entries.size <= settings.max_shard_keys
    and entries.sum(entry => entry.record.key.size + entry.record.value.size)
      <= settings.max_shard_bytes
}

// Makes one shard of entries that are in any order, or returns none if they have to be split.
pub fn seal_whole(
  entries: [Entry],
  settings: Settings,
  hasher: Hasher,
  search: Search,
) -> NewShard? {
  claim if result is some(made) {
    made.sealed.summary.key_count == entries.size <= settings.max_shard_keys
  }

  if not is_within_limits(entries, settings) { return none }
  lowest = try entries.min_by(entry => entry.route)
  sealed = try shard.seal(entries.map(entry => entry.record), hasher, search.effort)
  NewShard { first_route: lowest.route, sealed }
}

// Makes one shard of the entries, or if no function is found for it, tries each half.
pub fn seal_or_split(entries: [Entry], hasher: Hasher, search: Search) -> List<NewShard> {
  require entries.size > 0
  claim if succeeds {
    result.sum(made => made.sealed.summary.key_count) == entries.size
  }

  if shard.seal(entries.map(entry => entry.record), hasher, search.effort) is some(sealed) {
    return [NewShard { first_route: entries[0].route, sealed }]
  }

  if not search.splits_on_failure { fail NoHashFound { key_count: entries.size } }
  middle = split_point(entries) else fail NoHashFound { key_count: entries.size }
  seal_or_split(entries[..middle], hasher, search)
    + seal_or_split(entries[middle..], hasher, search)
}

// Returns the place nearest the middle where the route changes. Keys with the same route have to
// stay together, since a reader looks in only one shard.
fn split_point(entries: [Entry]) -> Size? {
  claim if result is some(at) {
    0 < at < entries.size and entries[at - 1].route != entries[at].route
  }

  claim if result is none { all_tie(entries) }

  middle = entries.size / 2
  for distance in 0..=middle {
    for at in [middle - distance, middle + distance] {
      if 0 < at < entries.size and entries[at - 1].route != entries[at].route { return at }
    }
  }

  none
}

spec fn all_tie(entries: [Entry]) -> Bool {
  every at in 1..entries.size { entries[at - 1].route == entries[at].route }
}
