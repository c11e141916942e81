// The table that a batch is for. A batch can take a long time to arrive, and this module decides
// whether the table has been replaced meanwhile. It has if its path leads to another folder, or its
// folder has been removed or now holds a table with another seed.
import io
import ./batch { Mode }
import ./holding
import ./intake { Intake }
import ./layout
import ./sizes { Sizes }
import ./turns { Turn }

pub data Replaced {}

// The folder stays open, so no other can be taken for it, even if it's removed.
pub type Destination { path: Path, pub readonly folder: io.Folder, pub readonly seed: u64 }

// Fails if the table won't open. It doesn't hold on to an edition, or lock the folder.
pub fn Destination.open(path: Path) -> Destination {
  folder = layout.folder_to_edit(path)
  seed = holding.published_in(folder).settings.seed
  Destination { path, folder, seed }
}

// Reads a batch from a file or standard input.
pub fn Destination.read_batch(self, file: Path?, mode: Mode, sizes: Sizes) -> Intake {
  Intake.read(file, mode, @folder, @seed, sizes) catch intake.FolderRemoved(_) {
    @expect_at_path()
    fail Replaced {}  // A path such as "." still leads to a folder that has been removed.
  }
}

// Waits for any other builder to finish, and fails unless this is still the same table.
pub fn Destination.wait_for_turn(self) -> Turn {
  lock = @folder.lock()
  @expect_at_path()
  turn = Turn.begin(@folder, @path, lock)
  if turn.published.settings.seed != @seed { fail Replaced {} }
  turn
}

// If the path leads elsewhere, this fails with Replaced, or with NotATable if there's no table
// there.
fn Destination.expect_at_path(self) {
  found = layout.folder_to_read(@path)
  if found.stat() is some(its) and @folder.stat() is some(own) and own.is_same_file(its) { return }

  // It's another table even if it's damaged.
  _ = layout.read_current(found) catch layout.Damaged(_) { fail Replaced {} }
  fail Replaced {}
}
