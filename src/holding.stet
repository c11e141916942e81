// Holds an edition open for a reader. How a builder finds that out is in presence.stet.
import io
import ./layout
import ./manifest { Edition, Manifest }
import ./presence

// While this and its folder are open, no sweep removes the edition's files.
pub type Hold { pub readonly edition: Edition, locked_manifest: io.File }

// Holds a kept edition, or else the one that's published now.
pub fn Hold.open(folder: io.Folder, wanted: Int?) -> Hold {
  claim if succeeds and wanted is some(edition) { result.edition == edition }
  claim if succeeds { presence.mark(_, result.edition) returned _ }

  (edition, locked_manifest) = if wanted is some(number) {
    lock_kept(folder, number)
  } else {
    lock_published(folder)
  }

  presence.mark(folder, edition)
  Hold { edition, locked_manifest }
}

pub fn Hold.read_manifest(self) -> Manifest { layout.read_manifest(@locked_manifest, @edition) }

// Reads the published edition's manifest, and doesn't hold that edition.
pub fn published_in(folder: io.Folder) -> Manifest {
  (edition, file) = lock_published(folder)
  layout.read_manifest(file, edition)
}

// A builder may replace an edition and sweep it away at any time before its manifest is locked. So
// neither the lock nor a failure counts unless the edition is still the published one afterward.
fn lock_published(folder: io.Folder) -> (Edition, io.File) {
  loop {
    edition = layout.read_current(folder).edition
    file = presence.lock_manifest(folder, edition) catch e {
      if layout.read_current(folder).edition == edition { fail e }
      continue
    }

    if layout.read_current(folder).edition == edition { return (edition, file) }
  }
}

// Likewise, neither counts unless the edition is still kept afterward. It has to be kept before
// too, or the manifest could be that of a draft which another has since replaced.
fn lock_kept(folder: io.Folder, wanted: Int) -> (Edition, io.File) {
  edition = layout.read_current(folder).expect_kept(wanted)
  file = presence.lock_manifest(folder, edition) catch e {
    _ = layout.read_current(folder).expect_kept(edition)
    fail e
  }

  (layout.read_current(folder).expect_kept(edition), file)
}
