// Removes the files that nobody can need any more: those of old editions, and of drafts that were
// never published. A reader protects its edition by holding a shared lock on the manifest.
import file_changes
import io
import ./layout
import ./manifest { Edition, Manifest }

pub data Swept { removed_count: Int, editions_in_use: List<Edition> }

// The caller has to hold the folder's lock, and to have made `published` durable, or a power cut
// could bring back an edition whose files are gone.
pub fn sweep(folder: Path, published: Manifest) -> Swept {
  var swept = Swept { removed_count: file_changes.remove_temps(folder), editions_in_use: [] }
  var needed = Set.of(shard_names(published))
  names = io.list_names(folder)

  for name in names {
    edition = layout.edition_named(name) else continue
    if edition == published.edition { continue }

    if has_readers("{folder}/{name}") {
      needed.extend(shard_names(layout.read_manifest(layout.open(folder, name), edition)))
      swept.editions_in_use.push(edition)
    } else {
      io.remove("{folder}/{name}", durable: false)
      swept.removed_count += 1
    }
  }

  for name in names {
    if layout.is_shard_name(name) and not needed.has(name) {
      io.remove("{folder}/{name}", durable: false)
      swept.removed_count += 1
    }
  }

  if swept.removed_count > 0 { io.sync(folder) }
  swept
}

// An old edition gets no new readers, so once this is false, it stays false.
fn has_readers(manifest_path: Path) -> Bool {
  _lock = io.lock(manifest_path, wait: 0s) catch io.Error { reason: :busy, .. } { return true }
  false
}

fn shard_names(edition: Manifest) -> List<Text> {
  edition.shards.map(listing => layout.shard_name(listing))
}
