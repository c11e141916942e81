// The commands that change a table. The steps that they share are in turns.stet.
import file_trees
import io
import ./batch { BadLine, Tally }
import ./destination { Destination }
import ./intake { Intake }
import ./layout
import ./manifest { Current, Edition, KeepCount, Manifest, Settings }
import ./presence
import ./reader
import ./rebuild { Draft, ShardCounts }
import ./sizes { Sizes }
import ./splitting { Search }
import ./sweep { Swept }
import ./turns { Turn }

pub data FolderInUse {}

// Saving how many editions to keep failed, and may or may not have taken effect.
pub data CountUnconfirmed { cause: io.Error }

pub type Applied =
  | unchanged(Edition)
  | published(edition: Edition, keys: Tally, shards: ShardCounts)

pub type RolledBack = unchanged(Edition) | published(Edition)

// Makes a table with no keys, as edition 0.
pub fn create(path: Path, settings: Settings) {
  folder = io.Folder.open_or_create(path)
  _lock = folder.lock()

  // The only files that may be there are those of a `create` that was interrupted.
  for name in folder.list_names() {
    if name != layout.manifest_name(0) and not file_trees.is_unfinished(name) {
      fail FolderInUse {}
    }
  }

  layout.save_manifest(folder, Manifest { edition: 0, settings, shards: [] })
  turns.switch_to(folder, Current { edition: 0 })
}

// Publishes an edition with the changes in a batch, unless they change nothing.
pub fn apply(
  destination: Destination,
  take changes: Intake,
  search: Search,
  sizes: Sizes,
) -> Applied {
  // It's published in the folder that it was started on, to a table with the seed that it had then.
  claim before turns.switch_to(folder, _) { identical(folder, destination.folder) }
  claim before save_draft(folder, base, _, _, _) {
    identical(folder, destination.folder)
      and base.settings.seed == destination.seed
      and Destination.expect_at_path returned _
  }

  // A batch that's refused, or whose hashes aren't found, or that can't be saved, isn't published.
  claim before turns.switch_to(_, next) {
    last save_draft returned saved and saved.keys != Tally {} and saved.next.edition == next.edition
  }

  claim before turns.switch_to(_, _) { (old changes).is_whole() }
  claim before save_draft(_, _, _, _, _) { last presence.later_in_use returned none }
  claim before turns.switch_to(_, next) {
    last turns.load_published returned loaded
      and last Current.next(from, base) returned next
      and (from, base) == (loaded.0, loaded.0.edition)
  }

  claim if succeeds and result is :published(..) { turns.switch_to returned _ }

  // Input that has no bytes at all never replaces any records.
  claim before save_draft(_, base, given, _, _) {
    given.mode == (old changes).mode
      and if given.mode == :replace and (old changes).is_blank() { base.shards.is_empty() }
  }

  // An edition's files aren't swept away unless another has taken over and pushed it out.
  claim before sweep.sweep(_, _, kept, latest, _) {
    if turns.switch_to called {
      turns.switch_to(_, kept) returned _
        and last save_draft returned saved
        and saved.next == latest
    } else {
      last turns.load_published returned loaded and loaded == (kept, latest)
    }
  }

  var turn = destination.wait_for_turn()
  changes.check()

  // No input at all is what's left of a framed batch that's cut at its first byte, or of a `dump`
  // that fails at once, and neither may change a table.
  if changes.mode == :replace and changes.is_blank() and not turn.published.shards.is_empty() {
    fail BadLine { number: 1, problem: :no_lines }
  }

  turn.make_way()
  Draft { next, keys, shards } = save_draft(
    turn.folder, turn.published, changes, search, sizes,
  ) catch e {
    turn.give_up()
    fail e
  }

  if keys == Tally {} { return :unchanged(turn.published.edition) }
  turn.publish(next, base: turn.published.edition)
  :published(turn.published.edition, keys, shards)
}

// Publishes an edition with just the shards of a kept one, unless the published one has just those.
pub fn roll_back(path: Path, wanted: Int) -> RolledBack {
  // It publishes the next edition with a kept one's shards, once they're checked and it's saved.
  claim before turns.switch_to(_, next) {
    last turns.load_published returned loaded
      and loaded.0.keeps(wanted)
      and last Current.next(from, base) returned next
      and (from, base) == (loaded.0, wanted)
      and last reader.check_unshared(_, past, other) returned _
      and other == loaded.1
      and past.edition == wanted
      and layout.load_manifest(_, wanted) returned past
      and past.shards != other.shards
      and last layout.save_manifest(_, saved) returned _
      and saved == Manifest { ..past, edition: next.edition }
  }

  claim if succeeds and result is :published(_) { turns.switch_to returned _ }
  claim before layout.save_manifest(_, _) { last presence.later_in_use returned none }
  claim layout.write never called
  claim before sweep.sweep(_, _, kept, latest, _) {
    if turns.switch_to called {
      turns.switch_to(_, kept) returned _ and layout.save_manifest(_, latest) returned _
    } else {
      last turns.load_published returned loaded and loaded == (kept, latest)
    }
  }

  folder = layout.folder_to_edit(path)
  var turn = Turn.wait_for(folder, path)
  target = turn.current.expect_kept(wanted)
  turn.make_way()

  past = layout.load_manifest(folder, target)
  if past.shards == turn.published.shards { return :unchanged(turn.published.edition) }
  reader.check_unshared(folder, past, turn.published)

  restored = Manifest { ..past, edition: turn.published.edition + 1 }
  layout.save_manifest(folder, restored)
  turn.publish(restored, base: target)
  :published(turn.published.edition)
}

// Sets how many editions are kept. The files of any that this pushes out wait for the next sweep.
pub fn keep(path: Path, count: KeepCount) {
  claim before layout.save_current(_, next) {
    last turns.load_published returned loaded and next == loaded.0.with_keep_count(count)
  }

  claim if succeeds { layout.save_current returned _ }

  folder = layout.folder_to_edit(path)
  turn = Turn.wait_for(folder, path)
  layout.save_current(folder, turn.current.with_keep_count(count)) catch cause {
    fail CountUnconfirmed { cause }
  }
}

// Removes the files of editions that are no longer kept, once their readers have finished.
pub fn clean(path: Path) -> Swept {
  // What it keeps is what `current` says to, in the folder that it sweeps.
  claim before sweep.sweep(swept, _, kept, latest, _) {
    last turns.load_published(from) returned loaded
      and loaded == (kept, latest)
      and identical(from, swept)
  }

  folder = layout.folder_to_edit(path)
  var turn = Turn.wait_for(folder, path)
  turn.sweep()
}

// Writes all the files of the next edition durably, unless the batch changes nothing.
fn save_draft(
  folder: io.Folder,
  published: Manifest,
  take changes: Intake,
  search: Search,
  sizes: Sizes,
) -> Draft {
  claim before layout.save_manifest(_, _) { io.Folder.sync_all returned _ }
  claim if succeeds and result.keys != Tally {} { layout.save_manifest(_, result.next) returned _ }

  draft = rebuild.draft(folder, published, changes, search, sizes)

  // This drops any temporary files, which a sync of the whole disk would have to write out.
  _ = take changes
  if draft.keys != Tally {} {
    sync_new_shards(folder, draft.next)
    layout.save_manifest(folder, draft.next)
  }

  draft
}

fn sync_new_shards(folder: io.Folder, next: Manifest) {
  var names = Set<Text>()
  for listing in next.shards {
    if listing.built_in == next.edition { names.add(layout.shard_name(listing)) }
    if listing.patch is some(its) and its.file.built_in == next.edition {
      names.add(layout.patch_name(its.file))
    }
  }

  folder.sync_all(names.keys())
}
