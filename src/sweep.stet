// Removes the files that nobody can need any more: those of editions that are no longer kept, and
// of drafts that were never published. An edition that a reader has open keeps its files.
//
// It would slow every batch to read all the kept manifests. But each of an edition's files was
// either written for it or is in its base. So a past edition needs only files that were written for
// one that's kept, and those of the roots, which are the editions whose bases aren't kept.
import file_changes
import io
import ./layout
import ./manifest { Current, Edition, Manifest }
import ./presence { has_readers }

pub data Swept { removed_count: Int, editions_in_use: List<Edition> }

// The caller has to hold the folder's lock, and to have made `current` durable, or a power cut
// could bring back an edition whose files are gone.
//
// `names` is what the folder has, and may leave out any files that `published` needs.
pub fn sweep(
  folder: io.Folder,
  path: Path,
  current: Current,
  published: Manifest,
  names: [Text],
) -> Swept {
  proved require published.edition == current.edition

  // Nothing is removed from a kept edition, or from one that was found to have a reader.
  claim before remove_manifest(_, edition) {
    not current.keeps(edition) and last has_readers(_, edition) returned false
  }

  claim before remove_shard_or_patch(_, name) {
    not lists(published, name)
      and (every has_readers(_, edition) returned is_open {
        if is_open { layout.read_manifest(_, edition) returned _ }
      })
      and (every layout.read_manifest(_, _) returned in_use { not lists(in_use, name) })
  }

  // Nor is a file that was written for a kept edition, or that an unread root may list. That's
  // enough for all the past editions, by `past_files_are_spared`.
  claim before remove_shard_or_patch(_, name) {
    layout.built_in(name) is some(built_in)
      and not (current.oldest() < built_in < current.edition)
      and (built_in >= current.edition
        or every root in current.roots() { layout.read_manifest(_, root) returned _ })
  }

  claim never uses files except [
    files.read,
    io.Folder.sync,
    has_readers,
    remove_manifest,
    remove_shard_or_patch,
    remove_spills,
    remove_temps,
  ]

  var removed_count = remove_temps(path, names) + remove_spills(folder, names)
  var editions_in_use = List<Edition>(), needed = Set<Text>()
  add_shards_and_patches(edit needed, published)

  for name in names {
    invariant covers(needed, published)
    invariant every layout.read_manifest(_, _) returned in_use { covers(needed, in_use) }

    edition = layout.edition_named(name) else continue
    if current.keeps(edition) { continue }

    if has_readers(folder, edition) {
      add_shards_and_patches(edit needed, layout.load_manifest(folder, edition))
      editions_in_use.push(edition)
    } else {
      remove_manifest(folder, edition)
      removed_count += 1
    }
  }

  // What drafts have left goes first, since a root's damaged manifest mustn't keep a disk full.
  var older = List<Str>()
  for name in names {
    invariant every held in older {
      layout.built_in(held) is some(edition) and edition <= current.oldest()
    }

    built_in = layout.built_in(name) else continue
    if current.oldest() < built_in < current.edition or needed.has(name) { continue }

    if built_in < current.edition {
      older.push(name)
    } else {
      remove_shard_or_patch(folder, name)
      removed_count += 1
    }
  }

  if not older.is_empty() {
    roots = current.roots()
    for i, root in roots {
      invariant covers(needed, published)
      invariant every layout.read_manifest(_, _) returned in_use { covers(needed, in_use) }
      invariant every done in roots[..i] { layout.read_manifest(_, done) returned _ }

      add_shards_and_patches(edit needed, layout.load_manifest(folder, root))
    }
  }

  for name in older {
    if not needed.has(name) {
      remove_shard_or_patch(folder, name)
      removed_count += 1
    }
  }

  if removed_count > 0 { folder.sync() }
  Swept { removed_count, editions_in_use }
}

// This can only go by the folder's path, which does no harm if that now leads elsewhere. It removes
// just what killed programs left of their unfinished saves.
fn remove_temps(path: Path, names: [Text]) -> Int {
  if names.all(name => layout.is_own_name(name)) { return 0 }  // This saves listing them again.
  file_changes.remove_temps(path) catch io.Error { reason: :missing, .. } { 0 }
}

// A batch that's still being read needs no names for these, and one that was killed may leave one.
fn remove_spills(folder: io.Folder, names: [Text]) -> Int {
  spills = names.filter(name => layout.is_spill_name(name))
  for name in spills { folder.remove(name, durable: false) }
  spills.size
}

fn remove_manifest(folder: io.Folder, edition: Edition) {
  folder.remove(layout.manifest_name(edition), durable: false)
}

fn remove_shard_or_patch(folder: io.Folder, name: Str) { folder.remove(name, durable: false) }

fn add_shards_and_patches(edit names: Set<Text>, edition: Manifest) {
  claim every name in old names { names.has(name) }
  claim covers(names, edition)

  for listing in edition.shards {
    names.add(layout.shard_name(listing))
    if listing.patch is some(its) { names.add(layout.patch_name(its.file)) }
  }
}

spec fn lists(edition: Manifest, name: Str) -> Bool {
  any listing in edition.shards {
    layout.shard_name(listing) == name
      or (listing.patch is some(its) and layout.patch_name(its.file) == name)
  }
}

spec fn covers(names: Set<Text>, edition: Manifest) -> Bool {
  every listing in edition.shards {
    names.has(layout.shard_name(listing))
      and (if listing.patch is some(its) { names.has(layout.patch_name(its.file)) })
  }
}

// A file is in no edition before the one that it was written for. Any later one that has it got it
// from its base. `history` has each edition's manifest, by its number.
spec fn is_inherited(name: Str, built_in: Int, history: [Manifest], current: Current) -> Bool {
  current.edition < history.size and every edition in current.oldest()..current.edition {
    if lists(history[edition], name) {
      built_in <= edition
        and (built_in == edition
          or edition == current.oldest()
          or lists(history[edition - 1], name)
          or any rollback in current.rollbacks {
            rollback.edition == edition and lists(history[rollback.base], name)
          })
    }
  }
}

// A sweep leaves every file of a past edition that's kept, though it reads only the roots.
pub proof fn past_files_are_spared(
  name: Str,
  built_in: Int,
  history: [Manifest],
  current: Current,
  edition: Int,
) {
  require is_inherited(name, built_in, history, current)
  require current.oldest() <= edition < current.edition, lists(history[edition], name)
  decreases edition
  claim built_in < current.edition
  claim built_in > current.oldest() or any root in current.roots() { lists(history[root], name) }

  if edition > current.oldest() and built_in != edition {
    if lists(history[edition - 1], name) {
      past_files_are_spared(name, built_in, history, current, edition - 1)
    } else if current.rollbacks.first_where(rollback => {
      rollback.edition == edition and lists(history[rollback.base], name)
    }) is some(rollback) and rollback.base >= current.oldest() {
      past_files_are_spared(name, built_in, history, current, rollback.base)
    }
  }
}
