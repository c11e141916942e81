// How builders know which editions are open. A reader holds a shared lock on its edition's
// manifest, as it has in every release. But a restore may replace that file or remove it, and leave
// the lock on one that nobody can find. So a reader also marks the folder, which a restore leaves
// in place, by locking the byte that has its edition's number.
import io
import system { Disk }
import unix { Process }
import ./layout
import ./manifest { Current, Edition }

// An Edition is a Size, which is at most 2^56. So a range of this many bytes, from any edition on,
// takes in every later one.
const all_editions = 1 << 57

// Opens an edition's manifest, which stays locked until it's closed.
pub fn lock_manifest(folder: io.Folder, edition: Edition) -> io.File {
  file = layout.open(folder, layout.manifest_name(edition))
  file.lock(wait: 0s, shared: true)
  file
}

// The mark lasts until the folder is closed.
pub fn mark(folder: io.Folder, edition: Edition) {
  if not has_marks() { return }
  if Disk.lock(folder.handle, edition, 1, :shared) is :failed(reason) and reason != :unsupported {
    fail folder.error("", reason)
  }
}

// On other systems, a mark could keep out the lock by which builders take turns.
fn has_marks() -> Bool { Process.system() == :linux }

// Whether any of `count` editions is marked, from `first` on.
fn is_marked(folder: io.Folder, first: Edition, count: Int) -> Bool {
  has_marks() and match Disk.is_locked(folder.handle, first, count) {
    :locked => true
    :unlocked | :failed(:unsupported) => false
    :failed(reason) => fail folder.error("", reason)
  }
}

// An edition that isn't kept gets no new readers, so once this is false, it stays false.
pub fn has_readers(folder: io.Folder, edition: Edition) -> Bool {
  if is_marked(folder, edition, 1) { return true }
  file = folder.open_to_write(layout.manifest_name(edition), create: false)
  file.lock(wait: 0s) catch io.Error { reason: :busy, .. } { return true }
  false
}

// Returns an edition after the published one that a reader has open, as one may after a restore.
// `names` is what the folder has.
pub fn later_in_use(folder: io.Folder, current: Current, names: [Text]) -> Edition? {
  var later = current.edition + 1
  while is_marked(folder, later, all_editions) {
    if is_marked(folder, later, 1) { return later }
    later += 1
  }

  for name in names {
    edition = layout.edition_named(name) else continue
    if edition <= current.edition or folder.stat(name)?.kind != :file { continue }
    if has_readers(folder, edition) { return edition }
  }

  none
}
