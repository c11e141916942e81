// Everything that changes a table. Builders take turns, by a lock on its folder.
import file_trees
import io
import ./batch { Batch, Tally }
import ./layout
import ./manifest { Current, Edition, Manifest, Settings }
import ./rebuild { Draft }
import ./splitting { Search }

pub data FolderInUse {}

// The last step of publishing failed, and may or may not have taken effect.
pub data Unconfirmed { edition: Edition, cause: io.Error }

pub type Applied = unchanged(Edition) | published(Draft)

// Makes a table with no keys, as edition 0.
pub fn create(folder: Path, settings: Settings) {
  io.make_folders(folder)
  _turn = io.lock("{folder}/")

  // The only files that may be there are those of a `create` that was interrupted.
  for name in io.list_names(folder) {
    if name != layout.manifest_name(0) and not file_trees.is_unfinished(name) {
      fail FolderInUse {}
    }
  }

  publish(folder, Manifest { edition: 0, settings, shards: [] })
}

// Publishes an edition with the changes in a batch, unless they change nothing.
pub fn apply(folder: Path, batch_text: [u8], search: Search) -> Applied {
  _turn = take_turn(folder)
  published = load_published(folder)
  hasher = published.hasher()
  changes = Batch.parse(batch_text, key => hasher.route(key))

  draft = rebuild.draft(folder, published, changes, search)
  if draft.keys == Tally {} { return :unchanged(published.edition) }
  publish(folder, draft.next)
  :published(draft)
}

fn take_turn(folder: Path) -> io.Lock {
  io.lock("{folder}/") catch io.Error { reason: :missing, .. } { fail layout.NotATable {} }
}

fn load_published(folder: Path) -> Manifest {
  edition = layout.published_edition(folder)

  // The last builder may have been killed before this edition was durable.
  io.sync(folder)
  layout.read_manifest(layout.open(folder, layout.manifest_name(edition)), edition)
}

// The new edition takes over in one step, when `current` is replaced. All its files are durable
// before that.
fn publish(folder: Path, next: Manifest) {
  var new_shards = List<Path>()
  for listing in next.shards {
    if listing.built_in == next.edition { new_shards.push("{folder}/{layout.shard_name(listing)}") }
  }

  io.sync_all(new_shards)

  // This syncs the folder, which makes the shards' names durable too.
  io.save("{folder}/{layout.manifest_name(next.edition)}", manifest.encode(next))
  io.save("{folder}/current", manifest.encode(Current { edition: next.edition })) catch cause {
    fail Unconfirmed { edition: next.edition, cause }
  }
}
