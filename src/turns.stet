// Builders take turns, by a lock on the table's folder. A turn that makes an edition has three
// steps: it makes way, the builder saves the edition's files, and it publishes them.
import io
import ./layout
import ./manifest { Current, Edition, KeepCount, Manifest }
import ./presence
import ./sweep { Swept }

// A reader has an edition open that's later than the published one.
pub data StillInUse { edition: Edition }

// The last step of publishing failed, and may or may not have taken effect.
pub data Unconfirmed { edition: Edition, cause: io.Error }

// It lasts until it's dropped.
pub type Turn {
  pub readonly folder: read io.Folder,
  path: Path,
  lock: io.Lock,
  pub readonly current: Current,
  pub readonly published: Manifest,

  // The names in the folder, if they're known, apart from those of the edition that's being made.
  // This only saves listing them again, which takes about as long as a small batch if many
  // editions are kept.
  names: List<Text>? = none,
}
  claim @published.edition == @current.edition

// Waits for any other builder to finish.
pub fn Turn.wait_for(folder: io.Folder, path: Path) -> Turn {
  Turn.begin(folder, path, folder.lock())
}

// The same, for a caller that has locked the folder.
pub fn Turn.begin(folder: io.Folder, path: Path, take lock: io.Lock) -> Turn {
  (current, published) = load_published(folder)
  Turn { folder, path, lock, current, published }
}

fn load_published(folder: io.Folder) -> (Current, Manifest) {
  claim if succeeds {
    last layout.read_current returned named
      and result.0 == named
      and result.1.edition == named.edition
  }

  current = layout.read_current(folder)

  // The last builder may have been killed before this was durable.
  folder.sync()
  (current, layout.load_manifest(folder, current.edition))
}

// Gets the folder ready for the next edition.
pub fn Turn.make_way(edit self) {
  // The next edition would take the number of one that a restore has undone, and its files' names.
  // Any later one may have those files too.
  names = @folder.list_names()
  if presence.later_in_use(@folder, @current, names) is some(edition) {
    fail StillInUse { edition }
  }

  // A builder that was killed may have left enough behind to fill the disk.
  @names = names
  @sweep_or_warn()
}

// Publishes the next edition, which was made from `base` and whose files have all been saved.
pub fn Turn.publish(edit self, take next: Manifest, base: Edition) {
  proved require next.edition == @current.edition + 1

  // If this fails, either edition may be the one that lasts, so both keep their files.
  current = @current.next(base)
  switch_to(@folder, current)
  (@current, @published) = (current, next)
  @sweep_or_warn()
}

// The new edition takes over in one step, when `current` is replaced.
pub fn switch_to(folder: io.Folder, next: Current) {
  layout.save_current(folder, next) catch cause {
    fail Unconfirmed { edition: next.edition, cause }
  }
}

// Removes whatever was written for an edition that won't be published after all.
pub fn Turn.give_up(edit self) {
  @names = none
  @sweep_or_warn()
}

pub fn Turn.sweep(edit self) -> Swept {
  names = @names.take() else @folder.list_names()
  swept = sweep.sweep(@folder, @path, @current, @published, names)
  if swept.removed_count == 0 { @names = names }
  swept
}

// Files that can't be removed only take up room, which is no reason to fail a batch.
fn Turn.sweep_or_warn(edit self) {
  _ = @sweep() catch e { Log.line("sealed: old files weren't removed: {e}") }
}
