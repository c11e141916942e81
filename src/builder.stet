// Everything that changes a table. Builders take turns, by a lock on its folder.
import file_trees
import io
import ./batch { Tally }
import ./intake { Intake }
import ./layout
import ./manifest { Current, Edition, Manifest, Settings }
import ./rebuild { Draft }
import ./sizes { Sizes }
import ./splitting { Search }
import ./sweep { Swept }

pub data FolderInUse {}

// The last step of publishing failed, and may or may not have taken effect.
pub data Unconfirmed { edition: Edition, cause: io.Error }

pub type Applied = unchanged(Edition) | published(Draft)

// Makes a table with no keys, as edition 0.
pub fn create(folder: Path, settings: Settings) {
  io.make_folders(folder)
  _turn = io.lock("{folder}/")

  // The only files that may be there are those of a `create` that was interrupted.
  for name in io.list_names(folder) {
    if name != layout.manifest_name(0) and not file_trees.is_unfinished(name) {
      fail FolderInUse {}
    }
  }

  save_manifest(folder, Manifest { edition: 0, settings, shards: [] })
  publish(folder, 0)
}

// Publishes an edition with the changes in a batch, unless they change nothing.
pub fn apply(folder: Path, take changes: Intake, search: Search, sizes: Sizes) -> Applied {
  // A batch that's refused, or whose hashes aren't found, or that can't be saved, isn't published.
  claim before publish(_, edition) {
    last save_draft returned saved and saved.keys != Tally {} and saved.next.edition == edition
  }

  claim if succeeds and result is :published(_) { publish returned _ }

  // The published edition's files aren't swept away unless another has taken over.
  claim before sweep.sweep(_, kept) {
    if publish called {
      publish returned _ and last save_draft returned saved and saved.next == kept
    } else {
      last load_published returned loaded and loaded == kept
    }
  }

  _turn = take_turn(folder)
  published = load_published(folder)
  changes.prepare_for(published.settings.seed)

  // A builder that was killed may have left enough behind to fill the disk.
  sweep_or_warn(folder, published)
  draft = save_draft(folder, published, changes, search, sizes) catch e {
    sweep_or_warn(folder, published)
    fail e
  }

  if draft.keys == Tally {} { return :unchanged(published.edition) }

  // If this fails, either edition may be the one that lasts, so both keep their files.
  publish(folder, draft.next.edition)
  sweep_or_warn(folder, draft.next)
  :published(draft)
}

// Removes the files that were kept for readers that have since finished.
pub fn clean(folder: Path) -> Swept {
  _turn = take_turn(folder)
  sweep.sweep(folder, load_published(folder))
}

// Files that can't be removed only take up room, which is no reason to fail a batch.
fn sweep_or_warn(folder: Path, published: Manifest) {
  _ = sweep.sweep(folder, published) catch e { Log.line("sealed: old files weren't removed: {e}") }
}

fn take_turn(folder: Path) -> io.Lock {
  io.lock("{folder}/") catch io.Error { reason: :missing, .. } { fail layout.NotATable {} }
}

fn load_published(folder: Path) -> Manifest {
  edition = layout.published_edition(folder)

  // The last builder may have been killed before this edition was durable.
  io.sync(folder)
  layout.read_manifest(layout.open(folder, layout.manifest_name(edition)), edition)
}

// Writes all the files of the next edition durably, unless the batch changes nothing.
fn save_draft(
  folder: Path,
  published: Manifest,
  take changes: Intake,
  search: Search,
  sizes: Sizes,
) -> Draft {
  claim before save_manifest(_, _) { io.sync_all returned _ }
  claim if succeeds and result.keys != Tally {} { save_manifest(_, result.next) returned _ }

  draft = rebuild.draft(folder, published, changes, search, sizes)

  // This drops any temporary files, which a sync of the whole disk would have to write out.
  _ = take changes
  if draft.keys != Tally {} {
    sync_new_shards(folder, draft.next)
    save_manifest(folder, draft.next)
  }

  draft
}

fn sync_new_shards(folder: Path, next: Manifest) {
  var names = Set<Text>()
  for listing in next.shards {
    if listing.built_in == next.edition { names.add(layout.shard_name(listing)) }
    if listing.patch is some(its) and its.file.built_in == next.edition {
      names.add(layout.patch_name(its.file))
    }
  }

  var paths = List<Path>()
  for name in names { paths.push("{folder}/{name}") }
  io.sync_all(paths)
}

// This syncs the folder, which makes the names of the new shards durable too.
fn save_manifest(folder: Path, next: Manifest) {
  io.save("{folder}/{layout.manifest_name(next.edition)}", manifest.encode(next))
}

// The new edition takes over in one step, when `current` is replaced.
fn publish(folder: Path, edition: Edition) {
  io.save("{folder}/current", manifest.encode(Current { edition })) catch cause {
    fail Unconfirmed { edition, cause }
  }
}
