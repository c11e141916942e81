// Reads a table's editions, and lists those that are kept.
import io
import ./bucket { Corrupt, Record }
import ./first_shard
import ./hashing { Hasher }
import ./holding { Hold }
import ./layout { Snapshot }
import ./manifest { Edition, KeepCount, Listing, Manifest }
import ./meaning { Shard }

pub type Reader {
  pub readonly folder: io.Folder,
  hold: Hold,
  pub readonly manifest: Manifest,
  pub readonly hasher: Hasher,
}

pub spec fn Reader.shard(self, disk: Snapshot, listing: Listing) -> Shard {
  disk.shard(@folder, listing, @hasher)
}

// Whether this is what the edition has for a key: what the shard for its route gives, if there's
// such a shard. It says nothing of a shard in the first format.
pub spec fn Reader.is_answer(self, disk: Snapshot, key: [u8], value: List<u8>?) -> Bool {
  at = @manifest.shard_for(@hasher.route_of(key)) else return value is none
  listing = @manifest.shards[at]
  listing.summary.is_first_format() or value == @shard(disk, listing).value_of(key)
}

// One of the edition's shards, unless it's in the first format.
pub spec fn Reader.shard_at(self, disk: Snapshot, at: Int) -> Shard? {
  if not (0 <= at < @manifest.shards.size) { return none }
  listing = @manifest.shards[at]
  if listing.summary.is_first_format() { none } else { @shard(disk, listing) }
}

// A key can be asked of this shard. One whose route is below every shard's can be asked of any
// that hasn't got it.
pub spec fn Reader.can_ask(self, disk: Snapshot, at: Int, key: [u8]) -> Bool {
  match @manifest.shard_for(@hasher.route_of(key)) {
    some(own) => own == at
    none => if @shard_at(disk, at) is some(shard) { shard.value_of(key) is none }
  }
}

// The first shard has no key whose route is below its own, as `verify` checks.
pub spec fn Reader.has_nothing_below(self, disk: Snapshot) -> Bool {
  first = @shard_at(disk, 0) else return true
  every key: List<u8> {
    if @hasher.route_of(key) < @manifest.shards[0].first_route { first.value_of(key) is none }
  }
}

// Opens a kept edition, or else the one that's published now.
pub fn Reader.open(path: Path, wanted: Int? = none) -> Reader {
  claim if succeeds and wanted is some(edition) { result.manifest.edition == edition }

  folder = layout.folder_to_read(path)
  hold = Hold.open(folder, wanted)
  manifest = hold.read_manifest()
  Reader { folder, hold, hasher: manifest.hasher(), manifest }
}

// Two editions of one table, both held open.
pub type TwoEditions {
  pub readonly folder: io.Folder,
  holds: (Hold, Hold),
  pub readonly source: Manifest,
  pub readonly target: Manifest,
}

pub fn TwoEditions.open(path: Path, source: Int, target: Int) -> TwoEditions {
  folder = layout.folder_to_read(path)

  // They have to be kept at the same time, and not just one after the other.
  current = layout.read_current(folder)
  for wanted in [source, target] { _ = current.expect_kept(wanted) }

  holds = (Hold.open(folder, source), Hold.open(folder, target))
  TwoEditions { source: holds.0.read_manifest(), target: holds.1.read_manifest(), holds, folder }
}

// Passes on the records of each shard in turn.
pub fn Reader.each_shard<E>(self, visit: fn([Record]) fails E) {
  var buffer = List<u8>()
  for listing in @manifest.shards {
    size = layout.read_shard(@folder, listing, edit buffer)
    visit(layout.records_in(buffer[..size], listing))
  }
}

// Reads every shard, and returns each file that isn't sound.
pub fn Reader.find_damage(self) -> List<layout.Damaged> {
  var found = List<layout.Damaged>(), buffer = List<u8>()
  for at in 0..@manifest.shards.size {
    check_shard(@folder, @manifest, at, edit buffer) catch layout.Damaged(damage) {
      found.push_unique(damage)
    }
  }

  found
}

// Checks each of an edition's shards that another doesn't have, and fails at the first damage.
pub fn check_unshared(folder: io.Folder, edition: Manifest, other: Manifest) {
  claim if succeeds {
    every at, listing in edition.shards {
      other.shards.has(listing) or check_shard(_, _, at, _) returned _
    }
  }

  claim before check_shard(_, _, at, _) { not other.shards.has(edition.shards[at]) }

  var buffer = List<u8>()
  for at, listing in edition.shards {
    if not other.has(listing) { check_shard(folder, edition, at, edit buffer) }
  }
}

// Beyond the checksums, a lookup of each key has to lead to this shard, and to the key's own slot.
fn check_shard(folder: io.Folder, edition: Manifest, at: Size, edit buffer: List<u8>) {
  (listing, hasher) = (edition.shards[at], edition.hasher())
  size = layout.read_shard(folder, listing, edit buffer)
  file = buffer[..size]
  records = layout.records_in(file, listing)
  {
    if records.any(record => edition.shard_for(hasher.route(record.key)) != at) { fail Corrupt {} }

    if listing.summary.is_first_format() {
      header = first_shard.Header.decode(file, listing.summary)
      for slot, record in records {
        if header.slot_of(record.key, hasher) != slot { fail Corrupt {} }
      }
    } else {
      layout.contents_of(file, listing).check_buckets(hasher)
    }
  } catch _ {
    fail layout.damaged_shard(listing)
  }
}

// Each kept edition and its number of keys, oldest first.
pub data Kept { keep_count: KeepCount, editions: List<(Edition, Int)> }

// This locks nothing, so it starts again if an edition is pushed out and swept away under it.
pub fn list_kept(path: Path) -> Kept {
  folder = layout.folder_to_read(path)
  loop {
    current = layout.read_current(folder)
    var editions = List<(Edition, Int)>()
    for edition in current.oldest()..=current.edition {
      found = layout.load_manifest(folder, edition) catch e {
        if layout.read_current(folder).keeps(edition) { fail e }
        break
      }

      editions.push((edition, found.key_count()))
      if edition == current.edition { return Kept { keep_count: current.keep_count, editions } }
    }
  }
}
