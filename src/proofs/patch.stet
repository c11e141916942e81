part of patch

spec fn only_adds(before: Tally, after: Tally) -> Bool {
  before.added <= after.added
    and before.replaced <= after.replaced
    and before.deleted <= after.deleted
}

// For the keys that belong in it, `after` finds what the changes leave of what `before` does.
spec fn finds_what_is_left(
  scheme: Scheme,
  number: Int,
  before: [u8],
  after: [u8],
  changes: [Change],
) -> Bool {
  scheme.fits(after, number) and every pair: Pair {
    if scheme.bucket_for(pair.key) == number {
      scheme.finds(after, pair) == batch.leaves(changes, pair, scheme.finds(before, pair))
    }
  }
}

spec fn are_for(scheme: Scheme, number: Int, changes: [Change]) -> Bool {
  batch.keys_differ(changes) and every change in changes { scheme.bucket_for(change.key) == number }
}

spec fn is_changed(
  scheme: Scheme,
  number: Int,
  before: [u8],
  after: [u8],
  changes: [Change],
  growth: Int,
) -> Bool {
  meaning.slot_count(after) == meaning.slot_count(before) + growth
    and if scheme.fits(before, number) and are_for(scheme, number, changes) {
      finds_what_is_left(scheme, number, before, after, changes)
    }
}

proof fn rewritten_is_changed(
  scheme: Scheme,
  number: Int,
  before: [u8],
  after: [u8],
  changes: [Change],
  pairs: [Pair],
  hashes: [u64],
) {
  spec stored = meaning.pairs_in(before)

  require meaning.holds(after, pairs, hashes), pairs.size == hashes.size
  require every i, pair in pairs { hashes[i] == scheme.hash(pair.key) }
  require if stored.all_distinct(pair => pair.key) and batch.keys_differ(changes) {
    batch.are_left(pairs, stored, changes)
  }

  claim is_changed(scheme, number, before, after, changes, pairs.size - stored.size)

  if scheme.fits(before, number) and are_for(scheme, number, changes) {
    meaning.own_pairs_are_found(scheme, before, number)
    prove every pair in pairs { scheme.bucket_for(pair.key) == number } by { prove pairs.has(pair) }
    meaning.held_pairs_are_found(scheme, after, number, pairs, hashes)
  }
}

spec fn is_in_bucket_order(
  scheme: Scheme,
  changes: [Change],
  ordered: [Change],
  numbers: [Size],
) -> Bool {
  is_permutation(ordered, changes)
    and numbers.size == ordered.size
    and (every i, change in ordered { numbers[i] == scheme.bucket_for(change.key) })
    and numbers.sorted((a, b) => a < b)
}

// `own` has all of the changes that are for a bucket, and no others.
spec fn is_share(scheme: Scheme, number: Int, own: [Change], changes: [Change]) -> Bool {
  are_for(scheme, number, own)
    and (every change in own { changes.has(change) })
    and every change in changes {
      if scheme.bucket_for(change.key) == number { own.has(change) }
    }
}

proof fn run_is_share(
  scheme: Scheme,
  changes: [Change],
  ordered: [Change],
  numbers: [Size],
  first: Int,
  next: Int,
  number: Int,
) {
  require is_in_bucket_order(scheme, changes, ordered, numbers), batch.keys_differ(changes)
  require 0 <= first <= next <= numbers.size, next == numbers.size or numbers[next] != number
  require every i, other in numbers { (i < first) == (other < number) }
  require every i in first..next { numbers[i] == number }
  claim is_share(scheme, number, ordered[first..next], changes)
}

spec fn Draft.replacement(self, number: Int) -> List<u8>? {
  meaning.parts(@body, @offsets).get(try @numbers.find_where(other => other == number))
}

spec fn Draft.buckets(self, contents: Contents) -> List<List<u8>> {
  range_list(0, contents.buckets.size)
    .map(number => @replacement(number) else contents.bucket_bytes()[number])
}

spec fn Draft.ends_before(self, number: Int) -> Bool {
  @offsets.size == @numbers.size + 1
    and @offsets.last() == @body.size
    and (every offset in @offsets { offset <= @body.size })
    and every other in @numbers { other < number }
}

spec fn Draft.has_added(
  self,
  earlier: Draft,
  number: Int,
  contents: Contents,
  changes: [Change],
  hasher: Hasher,
) -> Bool {
  before = contents.bucket_bytes().get(number) else return false
  after = @replacement(number) else before
  growth = @tally.added - @tally.deleted - earlier.tally.added + earlier.tally.deleted
  only_adds(earlier.tally, @tally)
    and (every other in 0..contents.buckets.size {
      other == number or @replacement(other) == earlier.replacement(other)
    })
    and (contents.buckets[number].at <= contents.patch_at or @replacement(number) is not none)
    and (@tally != earlier.tally or after == before)
    and is_changed(contents.shard(hasher).scheme, number, before, after, changes, growth)
}

// Each of the first buckets that was patched before is in the draft too.
spec fn Draft.carries_over(self, count: Int, contents: Contents) -> Bool {
  every number, extent in contents.buckets {
    if number < count and extent.at > contents.patch_at { @replacement(number) is not none }
  }
}

spec fn Draft.is_done_before(
  self,
  count: Int,
  contents: Contents,
  changes: [Change],
  hasher: Hasher,
) -> Bool {
  before = contents.shard(hasher)
  after = Shard { ..before, buckets: @buckets(contents) }
  only_adds(Tally {}, @tally)
    and @carries_over(count, contents)
    and after.slot_count() == before.slot_count() + @tally.added - @tally.deleted
    and (@tally != Tally {} or after.buckets == before.buckets)
    and every number, bytes in before.buckets {
      if number < count {
        finds_what_is_left(before.scheme, number, bytes, after.buckets[number], changes)
      }
    }
}

proof fn share_is_enough(
  scheme: Scheme,
  number: Int,
  before: [u8],
  after: [u8],
  own: [Change],
  changes: [Change],
) {
  require is_share(scheme, number, own, changes),
    finds_what_is_left(scheme, number, before, after, own)
  claim finds_what_is_left(scheme, number, before, after, changes)
}

proof fn one_more_is_done(
  earlier: Draft,
  draft: Draft,
  number: Int,
  contents: Contents,
  changes: [Change],
  own: [Change],
  hasher: Hasher,
) {
  spec before = contents.shard(hasher)

  require before.is_perfect(), is_share(before.scheme, number, own, changes)
  require earlier.ends_before(number), earlier.is_done_before(number, contents, changes, hasher)
  require draft.has_added(earlier, number, contents, own, hasher)

  claim draft.is_done_before(number + 1, contents, changes, hasher)

  after = draft.buckets(contents)[number]
  prove earlier.buckets(contents)[number] == before.buckets[number]
  prove draft.buckets(contents) == earlier.buckets(contents).with_item_at(number, after)
  share_is_enough(before.scheme, number, before.buckets[number], after, own, changes)
}

proof fn all_done_follows(draft: Draft, contents: Contents, changes: [Change], hasher: Hasher) {
  spec before = contents.shard(hasher)

  require before.is_perfect(),
    draft.is_done_before(contents.buckets.size, contents, changes, hasher)

  claim follows(Shard { ..before, buckets: draft.buckets(contents) }, before, changes, draft.tally)
}

proof fn patch_has_draft(draft: Draft, contents: Contents, patch: [u8]) {
  spec count = draft.numbers.size

  require contents.rests_on_own_file(), draft.carries_over(contents.buckets.size, contents)
  require meaning.numbers_in(patch, count) == draft.numbers
  require meaning.parts(patch, meaning.patch_offsets_in(patch, count))
    == meaning.parts(draft.body, draft.offsets)

  claim meaning.patched(
    meaning.buckets_in(contents.own_file(), contents.buckets.size),
    patch,
    count,
  ) == draft.buckets(contents)
}
