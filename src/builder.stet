// Everything that changes a table. Builders take turns, by a lock on its folder.
import file_trees
import io
import ./batch { BadLine, Tally }
import ./destination { Destination, Replaced }
import ./intake { Intake }
import ./layout
import ./manifest { Current, Edition, KeepCount, Manifest, Settings }
import ./presence
import ./reader
import ./rebuild { Draft }
import ./sizes { Sizes }
import ./splitting { Search }
import ./sweep { Swept }

pub data FolderInUse {}

// A reader has an edition open that's later than the published one.
pub data StillInUse { edition: Edition }

// The last step of publishing failed, and may or may not have taken effect.
pub data Unconfirmed { edition: Edition, cause: io.Error }

// The same, of saving how many editions to keep.
pub data CountUnconfirmed { cause: io.Error }

pub type Applied = unchanged(Edition) | published(Draft)
pub type RolledBack = unchanged(Edition) | published(Edition)

// Makes a table with no keys, as edition 0.
pub fn create(path: Path, settings: Settings) {
  folder = io.Folder.open_or_create(path)
  _turn = folder.lock()

  // The only files that may be there are those of a `create` that was interrupted.
  for name in folder.list_names() {
    if name != layout.manifest_name(0) and not file_trees.is_unfinished(name) {
      fail FolderInUse {}
    }
  }

  save_manifest(folder, Manifest { edition: 0, settings, shards: [] })
  publish(folder, Current { edition: 0 })
}

// Publishes an edition with the changes in a batch, unless they change nothing.
pub fn apply(
  destination: Destination,
  path: Path,
  take changes: Intake,
  search: Search,
  sizes: Sizes,
) -> Applied {
  // It's published in the folder that it was started on, to a table with the seed that it had then.
  claim before publish(folder, _) { identical(folder, destination.folder) }
  claim before save_draft(folder, base, _, _, _) {
    identical(folder, destination.folder)
      and base.settings.seed == destination.seed
      and Destination.expect_at returned _
  }

  // A batch that's refused, or whose hashes aren't found, or that can't be saved, isn't published.
  claim before publish(_, next) {
    last save_draft returned saved and saved.keys != Tally {} and saved.next.edition == next.edition
  }

  claim before publish(_, _) { (old changes).is_whole() }
  claim before save_draft(_, _, _, _, _) { last presence.later_in_use returned none }
  claim before publish(_, next) {
    last load_published returned loaded
      and last Current.next(from, base) returned next
      and (from, base) == (loaded.0, loaded.0.edition)
  }

  claim if succeeds and result is :published(_) { publish returned _ }

  // Input that has no bytes at all never replaces any records.
  claim before save_draft(_, base, given, _, _) {
    given.mode == (old changes).mode
      and if given.mode == :replace and (old changes).is_blank() { base.shards.is_empty() }
  }

  // An edition's files aren't swept away unless another has taken over and pushed it out.
  claim before sweep.sweep(_, _, kept, latest, _) {
    if publish called {
      publish(_, kept) returned _ and last save_draft returned saved and saved.next == latest
    } else {
      last load_published returned loaded and loaded == (kept, latest)
    }
  }

  folder = destination.folder
  _turn = folder.lock()
  destination.expect_at(path)
  (current, published) = load_published(folder)
  if published.settings.seed != destination.seed { fail Replaced {} }
  changes.check()

  // No input at all is what's left of a framed batch that's cut at its first byte, or of a `dump`
  // that fails at once, and neither may change a table.
  if changes.mode == :replace and changes.is_blank() and not published.shards.is_empty() {
    fail BadLine { number: 1, problem: :no_lines }
  }

  names = make_way(folder, path, current, published)
  draft = save_draft(folder, published, changes, search, sizes) catch e {
    _ = sweep_or_warn(folder, path, current, published)
    fail e
  }

  if draft.keys == Tally {} { return :unchanged(published.edition) }

  // If this fails, either edition may be the one that lasts, so both keep their files.
  next = current.next(base: published.edition)
  publish(folder, next)
  _ = sweep_or_warn(folder, path, next, draft.next, names)
  :published(draft)
}

// Publishes an edition with just the shards of a kept one, unless the published one has just those.
pub fn roll_back(path: Path, wanted: Int) -> RolledBack {
  // It publishes the next edition with a kept one's shards, once they're checked and it's saved.
  claim before publish(_, next) {
    last load_published returned loaded
      and loaded.0.keeps(wanted)
      and last Current.next(from, base) returned next
      and (from, base) == (loaded.0, wanted)
      and last reader.check_unshared(_, past, other) returned _
      and other == loaded.1
      and past.edition == wanted
      and layout.load_manifest(_, wanted) returned past
      and past.shards != other.shards
      and last save_manifest(_, saved) returned _
      and saved == Manifest { ..past, edition: next.edition }
  }

  claim if succeeds and result is :published(_) { publish returned _ }
  claim before save_manifest(_, _) { last presence.later_in_use returned none }
  claim layout.write never called
  claim before sweep.sweep(_, _, kept, latest, _) {
    if publish called {
      publish(_, kept) returned _ and save_manifest(_, latest) returned _
    } else {
      last load_published returned loaded and loaded == (kept, latest)
    }
  }

  folder = layout.folder_to_edit(path)
  _turn = folder.lock()
  (current, published) = load_published(folder)
  target = current.expect_kept(wanted)
  names = make_way(folder, path, current, published)

  past = layout.load_manifest(folder, target)
  if past.shards == published.shards { return :unchanged(published.edition) }
  reader.check_unshared(folder, past, published)

  next = current.next(base: target)
  restored = Manifest { ..past, edition: next.edition }
  save_manifest(folder, restored)
  publish(folder, next)
  _ = sweep_or_warn(folder, path, next, restored, names)
  :published(next.edition)
}

// Sets how many editions are kept. The files of any that this pushes out wait for the next sweep.
pub fn keep(path: Path, count: KeepCount) {
  claim before save_current(_, next) {
    last load_published returned loaded and next == loaded.0.with_keep_count(count)
  }

  claim if succeeds { save_current returned _ }

  folder = layout.folder_to_edit(path)
  _turn = folder.lock()
  (current, _) = load_published(folder)
  save_current(folder, current.with_keep_count(count)) catch cause {
    fail CountUnconfirmed { cause }
  }
}

// Removes the files of editions that are no longer kept, once their readers have finished.
pub fn clean(path: Path) -> Swept {
  // What it keeps is what `current` says to, in the folder that it sweeps.
  claim before sweep.sweep(swept, _, kept, latest, _) {
    last load_published(from) returned loaded
      and loaded == (kept, latest)
      and identical(from, swept)
  }

  folder = layout.folder_to_edit(path)
  _turn = folder.lock()
  (current, published) = load_published(folder)
  sweep.sweep(folder, path, current, published)
}

// Gets the folder ready for the next edition, and returns what `sweep_or_warn` does.
fn make_way(folder: io.Folder, path: Path, current: Current, published: Manifest) -> List<Text>? {
  proved require published.edition == current.edition

  // The next edition would take the number of one that a restore has undone, and its files' names.
  // Any later one may have those files too.
  names = folder.list_names()
  if presence.later_in_use(folder, current, names) is some(edition) { fail StillInUse { edition } }

  // A builder that was killed may have left enough behind to fill the disk.
  sweep_or_warn(folder, path, current, published, names)
}

// Files that can't be removed only take up room, which is no reason to fail a batch. Returns the
// names in the folder, for the next sweep, if it left them as they were.
fn sweep_or_warn(
  folder: io.Folder,
  path: Path,
  current: Current,
  published: Manifest,
  take known_names: List<Text>? = none,
) -> List<Text>? {
  proved require published.edition == current.edition

  swept = sweep.sweep(folder, path, current, published, known_names) catch e {
    Log.line("sealed: old files weren't removed: {e}")
    return none
  }

  if swept.removed_count == 0 { take swept.names } else { none }
}

fn load_published(folder: io.Folder) -> (Current, Manifest) {
  claim if succeeds {
    last layout.read_current returned named
      and result.0 == named
      and result.1.edition == named.edition
  }

  current = layout.read_current(folder)

  // The last builder may have been killed before this was durable.
  folder.sync()
  (current, layout.load_manifest(folder, current.edition))
}

// Writes all the files of the next edition durably, unless the batch changes nothing.
fn save_draft(
  folder: io.Folder,
  published: Manifest,
  take changes: Intake,
  search: Search,
  sizes: Sizes,
) -> Draft {
  claim before save_manifest(_, _) { io.Folder.sync_all returned _ }
  claim if succeeds and result.keys != Tally {} { save_manifest(_, result.next) returned _ }

  draft = rebuild.draft(folder, published, changes, search, sizes)

  // This drops any temporary files, which a sync of the whole disk would have to write out.
  _ = take changes
  if draft.keys != Tally {} {
    sync_new_shards(folder, draft.next)
    save_manifest(folder, draft.next)
  }

  draft
}

fn sync_new_shards(folder: io.Folder, next: Manifest) {
  var names = Set<Text>()
  for listing in next.shards {
    if listing.built_in == next.edition { names.add(layout.shard_name(listing)) }
    if listing.patch is some(its) and its.file.built_in == next.edition {
      names.add(layout.patch_name(its.file))
    }
  }

  folder.sync_all(names.keys())
}

// This syncs the folder, which makes the names of the new shards durable too.
fn save_manifest(folder: io.Folder, next: Manifest) {
  folder.save(layout.manifest_name(next.edition), manifest.encode(next))
}

// The new edition takes over in one step, when `current` is replaced.
fn publish(folder: io.Folder, next: Current) {
  save_current(folder, next) catch cause { fail Unconfirmed { edition: next.edition, cause } }
}

fn save_current(folder: io.Folder, current: Current) {
  folder.save(layout.current_name, current.to_bytes())
}
