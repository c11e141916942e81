// The table that a batch is for. A batch can take a long time to arrive, and by then its path may
// lead to another table.
import io
import ./layout
import ./reader

pub data Replaced {}

// The folder stays open, so no other can be taken for it, even if it's removed.
pub type Destination { pub readonly folder: io.Folder, pub readonly seed: u64 }

// Fails if the table won't open. It doesn't hold on to an edition, or lock the folder.
pub fn Destination.open(path: Path) -> Destination {
  folder = layout.folder_to_edit(path)
  seed = reader.published_in(folder).settings.seed
  Destination { folder, seed }
}

// Fails unless the path still leads to this folder.
pub fn Destination.expect_at(self, path: Path) {
  found = layout.folder_to_read(path)
  if found.stat() is some(its) and @folder.stat() is some(own) and own.is_same_file(its) { return }

  // It's another table even if it's damaged.
  _ = layout.read_current(found) catch layout.Damaged(_) { fail Replaced {} }
  fail Replaced {}
}
