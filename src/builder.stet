// Everything that changes a table. Builders take turns, by a lock on its folder.
import file_trees
import io
import ./batch { Tally }
import ./intake { Intake }
import ./layout
import ./manifest { Current, Edition, Manifest, Settings }
import ./rebuild { Draft }
import ./sizes { Sizes }
import ./splitting { Search }
import ./sweep { Swept }

pub data FolderInUse {}

// The last step of publishing failed, and may or may not have taken effect.
pub data Unconfirmed { edition: Edition, cause: io.Error }

pub type Applied = unchanged(Edition) | published(Draft)

// Makes a table with no keys, as edition 0.
pub fn create(path: Path, settings: Settings) {
  folder = io.Folder.open_or_create(path)
  _turn = folder.lock()

  // The only files that may be there are those of a `create` that was interrupted.
  for name in folder.list_names() {
    if name != layout.manifest_name(0) and not file_trees.is_unfinished(name) {
      fail FolderInUse {}
    }
  }

  save_manifest(folder, Manifest { edition: 0, settings, shards: [] })
  publish(folder, 0)
}

// Publishes an edition with the changes in a batch, unless they change nothing.
pub fn apply(path: Path, take changes: Intake, search: Search, sizes: Sizes) -> Applied {
  // A batch that's refused, or whose hashes aren't found, or that can't be saved, isn't published.
  claim before publish(_, edition) {
    last save_draft returned saved and saved.keys != Tally {} and saved.next.edition == edition
  }

  claim before publish(_, _) { (old changes).is_whole() }
  claim if succeeds and result is :published(_) { publish returned _ }

  // The published edition's files aren't swept away unless another has taken over.
  claim before sweep.sweep(_, _, kept) {
    if publish called {
      publish returned _ and last save_draft returned saved and saved.next == kept
    } else {
      last load_published returned loaded and loaded == kept
    }
  }

  folder = layout.folder_to_edit(path)
  _turn = folder.lock()
  published = load_published(folder)
  changes.prepare_for(published.settings.seed)

  // A builder that was killed may have left enough behind to fill the disk.
  sweep_or_warn(folder, path, published)
  draft = save_draft(folder, published, changes, search, sizes) catch e {
    sweep_or_warn(folder, path, published)
    fail e
  }

  if draft.keys == Tally {} { return :unchanged(published.edition) }

  // If this fails, either edition may be the one that lasts, so both keep their files.
  publish(folder, draft.next.edition)
  sweep_or_warn(folder, path, draft.next)
  :published(draft)
}

// Removes the files that were kept for readers that have since finished.
pub fn clean(path: Path) -> Swept {
  // What it keeps is the edition that's published, in the folder that it sweeps.
  claim before sweep.sweep(swept, _, kept) {
    last load_published(from) returned loaded and loaded == kept and identical(from, swept)
  }

  folder = layout.folder_to_edit(path)
  _turn = folder.lock()
  sweep.sweep(folder, path, load_published(folder))
}

// Files that can't be removed only take up room, which is no reason to fail a batch.
fn sweep_or_warn(folder: io.Folder, path: Path, published: Manifest) {
  _ = sweep.sweep(folder, path, published) catch e {
    Log.line("sealed: old files weren't removed: {e}")
  }
}

fn load_published(folder: io.Folder) -> Manifest {
  claim if succeeds {
    last layout.published_edition returned named and result.edition == named
  }

  edition = layout.published_edition(folder)

  // The last builder may have been killed before this edition was durable.
  folder.sync()
  layout.read_manifest(layout.open(folder, layout.manifest_name(edition)), edition)
}

// Writes all the files of the next edition durably, unless the batch changes nothing.
fn save_draft(
  folder: io.Folder,
  published: Manifest,
  take changes: Intake,
  search: Search,
  sizes: Sizes,
) -> Draft {
  claim before save_manifest(_, _) { io.Folder.sync_all returned _ }
  claim if succeeds and result.keys != Tally {} { save_manifest(_, result.next) returned _ }

  draft = rebuild.draft(folder, published, changes, search, sizes)

  // This drops any temporary files, which a sync of the whole disk would have to write out.
  _ = take changes
  if draft.keys != Tally {} {
    sync_new_shards(folder, draft.next)
    save_manifest(folder, draft.next)
  }

  draft
}

fn sync_new_shards(folder: io.Folder, next: Manifest) {
  var names = Set<Text>()
  for listing in next.shards {
    if listing.built_in == next.edition { names.add(layout.shard_name(listing)) }
    if listing.patch is some(its) and its.file.built_in == next.edition {
      names.add(layout.patch_name(its.file))
    }
  }

  folder.sync_all(names.keys())
}

// This syncs the folder, which makes the names of the new shards durable too.
fn save_manifest(folder: io.Folder, next: Manifest) {
  folder.save(layout.manifest_name(next.edition), manifest.encode(next))
}

// The new edition takes over in one step, when `current` is replaced.
fn publish(folder: io.Folder, edition: Edition) {
  folder.save(layout.current_name, manifest.encode(Current { edition })) catch cause {
    fail Unconfirmed { edition, cause }
  }
}
