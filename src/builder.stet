// Everything that changes a table. Builders take turns, by a lock on its folder.
import file_trees
import io
import ./layout
import ./manifest { Current, Manifest, Settings }

pub data FolderInUse {}

// Makes a table with no keys, as edition 0.
pub fn create(folder: Path, settings: Settings) {
  io.make_folders(folder)
  _turn = io.lock("{folder}/")

  // The only files that may be there are those of a `create` that was interrupted.
  for name in io.list_names(folder) {
    if name != layout.manifest_name(0) and not file_trees.is_unfinished(name) {
      fail FolderInUse {}
    }
  }

  publish(folder, Manifest { edition: 0, settings, shards: [] })
}

// The new edition takes over in one step, when `current` is replaced.
fn publish(folder: Path, next: Manifest) {
  io.save("{folder}/{layout.manifest_name(next.edition)}", manifest.encode(next))
  io.save("{folder}/current", manifest.encode(Current { edition: next.edition }))
}
