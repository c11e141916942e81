// Finds the changes that turn one edition into another. Their shards may be divided differently, so
// it goes through both in order of route, and holds one shard of each at a time.
part proofs/diff

import io
import ./batch { Change, Entry }
import ./hashing { Hasher }
import ./layout
import ./manifest { Listing, Manifest }
import ./meaning { Pair }

// Passes on the changes, some at a time.
pub fn each_change<E>(
  folder: io.Folder,
  source: Manifest,
  target: Manifest,
  visit: fn([Change]) fails E,
) {
  claim before layout.read_shard(_, listing, _) {
    source.shards.has(listing) != target.shards.has(listing)
  }

  // The keys of a shard that both have are in no other shard of either.
  var sources = unshared(source, target), targets = unshared(target, source)
  var source_bytes = List<u8>(), before = List<Entry>()
  var target_bytes = List<u8>(), after = List<Entry>()
  loop {
    invariant every listing in sources {
      source.shards.has(listing) and not target.shards.has(listing)
    }

    invariant every listing in targets {
      target.shards.has(listing) and not source.shards.has(listing)
    }

    if before.is_empty() and sources.pop() is some(listing) {
      before = []
      size = layout.read_shard(folder, listing, edit source_bytes)
      before = sorted_entries(source_bytes[..size], listing, source.hasher())
    }

    if after.is_empty() and targets.pop() is some(listing) {
      after = []
      size = layout.read_shard(folder, listing, edit target_bytes)
      after = sorted_entries(target_bytes[..size], listing, target.hasher())
    }

    // Beyond the shard that ends first, an entry's partner may be in one that's still to be read.
    if before.is_empty() and after.is_empty() { return }
    limit = min(before.last()?.route else Int.max_value(), after.last()?.route else Int.max_value())
    before_end = before.partition_point(entry => entry.route <= limit)
    after_end = after.partition_point(entry => entry.route <= limit)
    visit(changes_between(before[..before_end], after[..after_end]))
    before.remove_range(0, before_end)
    after.remove_range(0, after_end)
  }
}

// Returns the shards that only the first edition has, last first.
fn unshared(edition: Manifest, other: Manifest) -> List<Listing> {
  edition.shards.filter(listing => not other.has(listing)).reversed()
}

fn sorted_entries(bytes: [u8], listing: Listing, hasher: Hasher) -> List<Entry> {
  from bytes

  var entries = layout.entries_in(bytes, listing, hasher)
  batch.sort_entries(edit entries)
  entries
}

// Compares entries that are in order of route, and then of key.
fn changes_between(before: [Entry], after: [Entry]) -> List<Change> {
  // There's a put for each key that's new or has another value, a del for each that has gone, and
  // no other change.
  claim every hasher: Hasher {
    if batch.are_strict(before, hasher) and batch.are_strict(after, hasher) {
      are_just_differences(result, before, after)
    }
  }

  // Applying them leaves just the later records.
  claim every hasher: Hasher {
    if batch.are_strict(before, hasher) and batch.are_strict(after, hasher) {
      batch.are_left(batch.pairs(after), batch.pairs(before), result)
    }
  }

  var changes = List<Change>(), i = 0, j = 0
  while i < before.size or j < after.size {
    invariant 0 <= i <= before.size and 0 <= j <= after.size
    invariant changes + differences(before[i..], after[j..]) == differences(before, after)

    if j == after.size or (i < before.size and comes_before(before[i], after[j])) {
      changes.push(Change { key: before[i].record.key, value: none })
      i += 1
    } else {
      record = after[j].record
      is_stored = i < before.size and before[i].record.key == record.key
      if not is_stored or before[i].record.value != record.value {
        changes.push(Change { key: record.key, value: record.value })
      }

      if is_stored { i += 1 }
      j += 1
    }
  }

  prove every hasher: Hasher {
    if batch.are_strict(before, hasher) and batch.are_strict(after, hasher) {
      are_just_differences(changes, before, after)
        and batch.are_left(batch.pairs(after), batch.pairs(before), changes)
    }
  } by {
    if batch.are_strict(before, hasher) and batch.are_strict(after, hasher) {
      differences_are_exact(before, after, hasher)
      differences_lead_there(changes, before, after, hasher)
    }
  }

  changes
}

spec fn are_just_differences(changes: [Change], before: [Entry], after: [Entry]) -> Bool {
  (every change in changes {
    (any entry in after { change == put_of(entry) and not has_record(before, entry) })
      or (any entry in before { change == del_of(entry) and not has_key(after, entry) })
  })
    and (every entry in after { has_record(before, entry) or changes.has(put_of(entry)) })
    and every entry in before { has_key(after, entry) or changes.has(del_of(entry)) }
}

fn comes_before(one: Entry, other: Entry) -> Bool {
  (one.route, one.record.key) < (other.route, other.record.key)
}
