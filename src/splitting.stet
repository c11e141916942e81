// Turns the entries of a changed shard into one or more new shards. They come in order of route.
part proofs/splitting

import ./batch { Entry }
import ./bucket
import ./hashing { Hasher, Route }
import ./manifest { Settings }
import ./meaning { Pair }
import ./shard { Effort, Sealed }

// What to do about finding each shard's function.
pub data Search { effort: Effort, splits_on_failure: Bool }

pub data NewShard { first_route: Route, sealed: Sealed }

// It stores just these entries, with a slot for each, and it's named for their lowest route.
pub spec fn NewShard.holds(self, entries: [Entry], hasher: Hasher) -> Bool {
  @sealed.shard(hasher).stores(batch.pairs(entries))
    and @sealed.summary.key_count == entries.size
    and (any entry in entries { entry.route == @first_route })
    and every entry in entries { entry.route >= @first_route }
}

// Each shard holds the next run of the entries, and no two have the same route.
pub spec fn hold(shards: [NewShard], entries: [Entry], hasher: Hasher) -> Bool {
  last = shards.last() else return entries.size == 0
  start = entries.size - last.sealed.summary.key_count
  start >= 0
    and last.holds(entries[start..], hasher)
    and (start == 0 or entries[start - 1].route != entries[start].route)
    and hold(shards[..shards.size - 1], entries[..start], hasher)
}

pub data NoHashFound { key_count: Size }

// Halves the entries until each part is within the table's limits, or can't be divided.
pub fn split_to_size(entries: [Entry], settings: Settings) -> List<[Entry]> {
  claim result.flat_map(part => part) == entries
  claim every part in result { part.size > 0 }
  claim every part in result { part.size <= settings.max_shard_keys or all_tie(part) }

  // Keys that have the same route stay together.
  claim every i in 1..result.size { result[i - 1].last()?.route != result[i].first()?.route }
  claim result.first()?.first() == entries.first() and result.last()?.last() == entries.last()

  if entries.is_empty() { return [] }
  if is_within_limits(entries, settings) { return [entries] }
  middle = split_point(entries) else return [entries]
  split_to_size(entries[..middle], settings) + split_to_size(entries[middle..], settings)
}

fn is_within_limits(entries: [Entry], settings: Settings) -> Bool {
  entries.size <= settings.max_shard_keys
    and entries.sum(entry => entry.record.key.size + entry.record.value.size)
      <= settings.max_shard_bytes
}

// Makes one shard of entries that are in any order, or returns none if they have to be split.
pub fn seal_whole(
  entries: [Entry],
  settings: Settings,
  hasher: Hasher,
  search: Search,
) -> NewShard? {
  claim if result is some(made) {
    made.sealed.summary.key_count == entries.size <= settings.max_shard_keys
  }

  claim if result is some(made) { made.holds(entries, hasher) }

  if not is_within_limits(entries, settings) { return none }
  lowest = try entries.min_by(entry => entry.route)
  sealed = try seal(entries, hasher, search.effort)
  NewShard { first_route: lowest.route, sealed }
}

// Makes one shard of the entries, or if no function is found for it, tries each half.
pub fn seal_or_split(entries: [Entry], hasher: Hasher, search: Search) -> List<NewShard> {
  require entries.size > 0
  claim if succeeds {
    result.sum(made => made.sealed.summary.key_count) == entries.size
  }

  claim if succeeds and batch.are_in_order(entries) { hold(result, entries, hasher) }

  if seal(entries, hasher, search.effort) is some(sealed) {
    return [NewShard { first_route: entries[0].route, sealed }]
  }

  if not search.splits_on_failure { fail NoHashFound { key_count: entries.size } }
  middle = split_point(entries) else fail NoHashFound { key_count: entries.size }
  lower = seal_or_split(entries[..middle], hasher, search)
  upper = seal_or_split(entries[middle..], hasher, search)
  proof if batch.are_in_order(entries) { runs_join(lower, upper, entries, middle, hasher) }
  lower + upper
}

fn seal(entries: [Entry], hasher: Hasher, effort: Effort) -> Sealed? {
  claim if result is some(sealed) {
    sealed.shard(hasher).stores(batch.pairs(entries)) and sealed.summary.key_count == entries.size
  }

  shard.seal(entries.map(entry => entry.record), hasher, effort)
}

// A key that was stored is found, in the last shard whose first route isn't above its own.
pub proof fn each_entry_is_found(shards: [NewShard], entries: [Entry], hasher: Hasher, i: Int) {
  require hold(shards, entries, hasher), batch.are_in_order(entries), 0 <= i < entries.size
  claim any at in 0..shards.size {
    shards[at].sealed.shard(hasher).gives(entries[i].record.pair())
      and shards[at].first_route <= entries[i].route
      and every later in at + 1..shards.size { shards[later].first_route > entries[i].route }
  }

  last = shards[shards.size - 1]
  start = entries.size - last.sealed.summary.key_count
  if i < start {
    each_entry_is_found(shards[..shards.size - 1], entries[..start], hasher, i)
  }
}

// No shard gives a value that it wasn't given.
pub proof fn nothing_else_is_found(
  shards: [NewShard],
  entries: [Entry],
  hasher: Hasher,
  pair: Pair,
) {
  require hold(shards, entries, hasher)
  claim every made in shards {
    if made.sealed.shard(hasher).gives(pair) { batch.pairs(entries).has(pair) }
  }

  if shards.last() is some(last) {
    start = entries.size - last.sealed.summary.key_count
    nothing_else_is_found(shards[..shards.size - 1], entries[..start], hasher, pair)
    prove batch.pairs(entries) == batch.pairs(entries[..start]) + batch.pairs(entries[start..])
  }
}

// Returns the place nearest the middle where the route changes. Keys with the same route have to
// stay together, since a reader looks in only one shard.
fn split_point(entries: [Entry]) -> Size? {
  claim if result is some(at) {
    0 < at < entries.size and entries[at - 1].route != entries[at].route
  }

  claim if result is none { all_tie(entries) }

  middle = entries.size / 2
  for distance in 0..=middle {
    for at in [middle - distance, middle + distance] {
      if 0 < at < entries.size and entries[at - 1].route != entries[at].route { return at }
    }
  }

  none
}

spec fn all_tie(entries: [Entry]) -> Bool {
  every at in 1..entries.size { entries[at - 1].route == entries[at].route }
}
