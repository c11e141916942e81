// A manifest describes one edition of a table: its shards, and which keys belong in each.
import bytes { Bytes }
import crc
import ./hashing { Hasher, Route }
import ./meaning { Shard }
import ./patch { PatchSummary }
import ./perfect_hash { SlotCount }
import ./shard { Summary }

pub type Edition = Size
pub type ShardBytes = Int where it >= 1
pub type KeepCount = Int where 1 <= it <= 1000

// What's fixed when a table is made. The bytes are those of a shard's keys and values.
pub data Settings { seed: u64, max_shard_keys: SlotCount, max_shard_bytes: ShardBytes }

// A shard has the keys from its `first_route` up to the next shard's. No shard is empty.
// `built_in` is the edition that its file was written for.
pub data Listing { first_route: Route, built_in: Edition, summary: Summary, patch: Patch? = none }

// Where a shard's patch is. A few neighboring shards' patches share a file, since making and
// removing a file for each would take longer than the rest of a batch.
pub data Patch { file: PatchFile, at: Size, summary: PatchSummary }
pub data PatchFile { built_in: Edition, first_route: Route }

// The edition in which the shard last changed.
pub fn Listing.changed_in(self) -> Edition { @patch?.file.built_in else @built_in }

// The bytes of the shard's file and its patch.
pub fn Listing.size(self) -> Int { @summary.file_size + (@patch?.summary.size else 0) }

// The shard that a listing stands for, given the bytes of its file and of its own patch. That's
// only for a shard that has buckets.
pub spec fn Listing.shard(self, file: [u8], own_patch: [u8], hasher: Hasher) -> Shard {
  own = meaning.shard_in(file, @summary.bucket_count else 1, hasher)
  if @patch is some(its) { own.with_patch(own_patch, its.summary.bucket_count) } else { own }
}

// The same, given the file and then the patch together.
pub spec fn Listing.shard_in(self, both: [u8], hasher: Hasher) -> Shard {
  size = @summary.file_size
  @shard(meaning.part(both, 0, size), meaning.part(both, size, both.size), hasher)
}

pub data Manifest { edition: Edition, settings: Settings, shards: List<Listing> }
  where are_in_order(shards)

pub Manifest is Bytes { is_saved = true }

// The contents of the file that says which edition is published, and how many of those just before
// it are kept too. That isn't always as many as `keep_count` allows, since it may have been raised.
pub data Current {
  edition: Edition,
  keep_count: KeepCount = 1,
  past_count: Size = 0,
  rollbacks: List<Rollback> = [],  // those that made any of the kept editions
} where past_count < keep_count and past_count <= edition

pub Current is Bytes { is_saved = true }

// An edition's base is the one that it was made from. For a batch, that's the one just before it.
pub data Rollback { edition: Edition, base: Edition } where base < edition

// A table that keeps one edition is saved as it always was, and this reads back as a Current.
// Earlier releases refuse any other, so they can't sweep its past editions away.
data OnlyEdition { edition: Edition }
OnlyEdition is Bytes { is_saved = true }

pub fn Current.to_bytes(self) -> List<u8> {
  if @keep_count == 1 { encode(OnlyEdition { edition: @edition }) } else { encode(self) }
}

pub fn Current.oldest(self) -> Edition { @edition - @past_count }

pub fn Current.keeps(self, edition: Int) -> Bool { @oldest() <= edition <= @edition }

pub data NotKept { edition: Int }

// Checks the number of an edition that someone has asked for.
pub fn Current.expect_kept(self, edition: Int) -> Edition {
  claim succeeds == @keeps(edition)
  claim if succeeds { result == edition }

  if not @keeps(edition) { fail NotKept { edition } }
  edition
}

// Returns the past editions that are kept and whose bases aren't.
pub fn Current.roots(self) -> List<Edition> {
  claim every root in result { @oldest() <= root < @edition }
  claim @past_count == 0 or result.has(@oldest())
  claim every rollback in @rollbacks {
    if rollback.base < @oldest() < rollback.edition < @edition { result.has(rollback.edition) }
  }

  if @past_count == 0 { return [] }
  var roots: List<Edition> = [@oldest()]
  for rollback in @rollbacks {
    if rollback.base < @oldest() < rollback.edition < @edition { roots.push(rollback.edition) }
  }

  roots
}

// What it becomes when the next edition is published, having been made from `base`.
pub fn Current.next(self, base: Edition) -> Current {
  require base <= @edition

  // Of the new edition and those that were kept, just the latest are.
  claim result.edition == @edition + 1 and result.keep_count == @keep_count
  claim every edition: Int {
    result.keeps(edition)
      == ((@keeps(edition) or edition == result.edition) and result.edition - edition < @keep_count)
  }

  // No base that a sweep needs to know is lost.
  claim result.remembers(@rollbacks)
  claim base == @edition or result.remembers([Rollback { edition: result.edition, base }])

  var next = Current {
    ..self,
    edition: @edition + 1,
    past_count: min(@past_count + 1, @keep_count - 1),
  }

  if base != @edition {
    next.rollbacks.push(Rollback { edition: next.edition, base })
  }

  next.forget_old_rollbacks()
  next
}

pub fn Current.with_keep_count(self, keep_count: KeepCount) -> Current {
  // A lower count pushes the oldest editions out, and a higher one brings none back.
  claim result.edition == @edition and result.keep_count == keep_count
  claim every edition: Int {
    result.keeps(edition) == (@keeps(edition) and @edition - edition < keep_count)
  }

  claim result.remembers(@rollbacks)

  var next = Current { ..self, keep_count, past_count: min(@past_count, keep_count - 1) }
  next.forget_old_rollbacks()
  next
}

spec fn Current.remembers(self, rollbacks: [Rollback]) -> Bool {
  every rollback in rollbacks { rollback.edition <= @oldest() or @rollbacks.has(rollback) }
}

// The oldest edition's base isn't kept, whichever it was.
fn Current.forget_old_rollbacks(edit self) {
  oldest = @oldest()
  @rollbacks.retain(rollback => rollback.edition > oldest)
}

pub fn are_in_order(shards: [Listing]) -> Bool {
  every i in 1..shards.size { shards[i - 1].first_route < shards[i].first_route }
}

pub fn Manifest.hasher(self) -> Hasher { Hasher.new(@settings.seed) }

pub fn Manifest.key_count(self) -> Int { @shards.sum(listing => Int(listing.summary.key_count)) }

// Returns the position of the only shard that can have a key with this route, if any can.
pub fn Manifest.shard_for(self, route: Route) -> Size? {
  claim match result {
    some(at) => at < @shards.size
      and @shards[at].first_route <= route
      and (at + 1 == @shards.size or route < @shards[at + 1].first_route)
    none => @shards.is_empty() or route < @shards[0].first_route
  }

  Size.of(@shards.partition_point(listing => listing.first_route <= route) - 1)
}

// Whether it has this very shard, with the same file and the same patch.
pub fn Manifest.has(self, listing: Listing) -> Bool {
  claim result == @shards.has(listing)

  @shard_for(listing.first_route) is some(at) and @shards[at] == listing
}

// The shard that's responsible for a route. The first also takes those below its own.
pub spec fn takes(shards: [Listing], at: Int, route: Int) -> Bool {
  0 <= at < max(shards.size, 1)
    and (at == 0 or shards[at].first_route <= route)
    and (at + 1 >= shards.size or route < shards[at + 1].first_route)
}

pub proof fn routes_rise(shards: [Listing], low: Int, high: Int) {
  require every i in 1..shards.size { shards[i - 1].first_route < shards[i].first_route }
  require 0 <= low <= high < shards.size
  claim shards[low].first_route <= shards[high].first_route
}

// A reader looks in the shard that's responsible for a route, unless it's below them all.
pub proof fn taker_is_asked(edition: Manifest, at: Int, route: Route) {
  require takes(edition.shards, at, route), at < edition.shards.size
  claim match edition.shard_for(route) {
    some(asked) => asked == at
    none => at == 0 and route < edition.shards[0].first_route
  }
}

// Returns the bytes to save for a Manifest or a Current: the value, and then its CRC-32C.
pub fn encode<T: Bytes<bytes.Anywhere>>(value: T) -> List<u8> {
  var saved = bytes.encode(value)
  saved.put_le32(crc.crc32c(0, saved))
  saved
}

// Undoes `encode`, or returns none if the bytes are damaged.
pub fn decode<T: Bytes<bytes.Anywhere>>(saved: [u8]) -> T? {
  checksum = try saved.le32(saved.size - 4)
  body = saved[..saved.size - 4]
  if crc.crc32c(0, body) != checksum { return none }
  bytes.try_decode<T>(body)
}
