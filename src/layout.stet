// The files in a table's folder. Only `current` is ever replaced, and none is changed in place.
//
//   current           says which edition is published, and which are kept
//   edition-N         the manifest of edition N
//   shard-N-ROUTE     a shard that was built for edition N, and may be in later ones too
//   patch-N-ROUTE     the patches that were made for edition N to a few shards, from ROUTE on
//   spill-RANDOM      one of a batch's temporary files, which has this name only for a moment
//
// A command opens the folder once, and finds these files in that. Its path may come to lead to
// another table at any time, as when a link is switched.
import io
import ./bucket { Record }
import ./first_shard
import ./hashing { Hasher }
import ./manifest { Current, Edition, Listing, Manifest, Patch, PatchFile }
import ./patch
import ./shard { Contents }
import ./meaning { Shard }
import ./batch

pub const current_name = "current"

pub data NotATable {}

// One of the table's files is missing, or isn't as it was written.
pub data Damaged { name: Text }

pub Damaged is Shown {
  fn text(self) -> LogLine { "the file {@name} is damaged or missing" }
}

pub fn manifest_name(edition: Edition) -> Text { "edition-{edition}" }

pub fn shard_name(listing: Listing) -> Text {
  "shard-{listing.built_in}-{listing.first_route.hex(16)}"
}

pub fn patch_name(file: PatchFile) -> Text { "patch-{file.built_in}-{file.first_route.hex(16)}" }

pub fn spill_name(random: u64) -> Text { "spill-{random.hex(16)}" }

pub fn is_spill_name(name: Str) -> Bool {
  name.strip_prefix("spill-") is some(digits)
    and digits.size == 16
    and digits.bytes.all(digit => digit.to_digit(16) is not none)
}

// Returns the edition that a manifest's name stands for, or none for any other name.
pub fn edition_named(name: Str) -> Edition? {
  edition = try Edition.of(try name.trim_prefix("edition-").parse_digits(10))
  if manifest_name(edition) == name { edition } else { none }
}

// Returns the edition that a shard's file or a file of patches was written for, or none if a name
// isn't like one of theirs.
pub fn built_in(name: Str) -> Int? {
  rest = try (name.strip_prefix("shard-") else name.strip_prefix("patch-"))
  (edition, some(route)) = rest.cut('-') else return none
  if route.size != 16 or route.parse_digits(16) is none { return none }
  edition.parse_digits(10)
}

pub fn is_own_name(name: Str) -> Bool {
  built_in(name) is not none or edition_named(name) is not none or name == current_name
}

pub fn damaged_shard(listing: Listing) -> Damaged { Damaged { name: shard_name(listing) } }

pub fn damaged_patch(file: PatchFile) -> Damaged { Damaged { name: patch_name(file) } }

pub fn folder_to_read(path: Path) -> io.Folder {
  io.Folder.open_to_read(path) catch io.Error { reason: :missing, .. } { fail NotATable {} }
}

pub fn folder_to_edit(path: Path) -> io.Folder {
  io.Folder.open_to_edit(path) catch io.Error { reason: :missing, .. } { fail NotATable {} }
}

pub fn read_current(folder: io.Folder) -> Current {
  saved = folder.read(current_name) catch io.Error { reason: :missing, .. } {
    if not has_had_a_batch(folder) { fail NotATable {} }
    open(folder, current_name).read_all()  // The table may have been made since the first try.
  }

  manifest.decode<Current>(saved) else fail Damaged { name: current_name }
}

// The manifest of edition 0 doesn't count, since an `init` that's interrupted may leave that.
fn has_had_a_batch(folder: io.Folder) -> Bool {
  folder.list_names().any(name => built_in(name) is not none or (edition_named(name) else 0) > 0)
}

// For claims: what each file holds, by its whole path.
pub spec data Snapshot { files: SpecMap<Text?, List<u8>> }

pub spec fn Snapshot.file(self, path: Text?) -> List<u8> { @files.get(path) else [] }

// Every read so far gave what the snapshot has. It will, since no file is changed in place.
pub spec fn Snapshot.was_read(self) -> Bool {
  (every io.File.size(file) returned size { size == @file(file.name).size })
    and (every io.File.read_exact(file, at, size) returned got {
      if got is some(bytes) { bytes == meaning.part(@file(file.name), at, at + size) }
    })
    and every io.File.read_at(file, at, into) returned count {
      meaning.part(into, 0, count) == meaning.part(@file(file.name), at, at + count)
    }
}

pub spec fn Snapshot.patch(self, folder: io.Folder, its: Patch) -> List<u8> {
  whole = @file(patch_path(folder, its.file))
  meaning.part(whole, its.at, min(its.at + its.summary.size, whole.size))
}

pub spec fn Snapshot.shard(self, folder: io.Folder, listing: Listing, hasher: Hasher) -> Shard {
  own_patch = if listing.patch is some(its) { @patch(folder, its) } else { [] }
  listing.shard(@file(shard_path(folder, listing)), own_patch, hasher)
}

pub spec fn shard_path(folder: io.Folder, listing: Listing) -> Text? {
  opaque

  shown_shard_path(folder, listing)
}

pub spec fn patch_path(folder: io.Folder, file: PatchFile) -> Text? {
  opaque

  shown_patch_path(folder, file)
}

// These two are optional so that a proof needn't show that their texts fit in memory.
fn shown_shard_path(folder: io.Folder, listing: Listing) -> Text? {
  folder.name_of(shard_name(listing))
}

fn shown_patch_path(folder: io.Folder, file: PatchFile) -> Text? {
  folder.name_of(patch_name(file))
}

// Opens a file that the table has to have.
pub fn open(folder: io.Folder, name: Str) -> io.File {
  claim if succeeds { result.name == folder.name_of(name) }

  folder.open(name) catch io.Error { reason: :missing, .. } { fail Damaged { name } }
}

pub fn open_shard(folder: io.Folder, listing: Listing) -> io.File {
  claim if succeeds { result.name == shard_path(folder, listing) }

  open(folder, shard_name(listing))
}

pub fn open_patches(folder: io.Folder, file: PatchFile) -> io.File {
  claim if succeeds { result.name == patch_path(folder, file) }

  open(folder, patch_name(file))
}

pub fn read_manifest(file: io.File, edition: Edition) -> Manifest {
  claim if succeeds { result.edition == edition }

  found = manifest.decode<Manifest>(file.read_all())
    else fail Damaged { name: manifest_name(edition) }
  if found.edition != edition { fail Damaged { name: manifest_name(edition) } }
  found
}

pub fn load_manifest(folder: io.Folder, edition: Edition) -> Manifest {
  claim if succeeds { result.edition == edition }

  read_manifest(open(folder, manifest_name(edition)), edition)
}

// This syncs the folder, which makes the names of the edition's new shards durable too.
pub fn save_manifest(folder: io.Folder, next: Manifest) {
  folder.save(manifest_name(next.edition), manifest.encode(next))
}

pub fn save_current(folder: io.Folder, current: Current) {
  folder.save(current_name, current.to_bytes())
}

// Writes a file of a draft, which isn't durable until it's synced. No reader knows its name yet.
pub fn write(folder: io.Folder, name: Str, bytes: [u8]) {
  // A file that a sweep has left may have another name, in a copy of the table.
  file = folder.create_new(name, none) catch io.Error { reason: :exists, .. } {
    folder.remove(name, durable: false)
    folder.create_new(name, none)
  }

  // On ext4, a file that has been cut to nothing starts on its way to the disk when it's closed. So
  // the disk works while the next shards are built, and the sync has little left to wait for.
  file.resize(0)
  file.write_at(0, bytes)
  file.close()
}

// Reads a shard's file and then any patch into `buffer`, which is quicker to use again than to
// make. Returns their size.
pub fn read_shard(folder: io.Folder, listing: Listing, edit buffer: List<u8>) -> Size {
  claim if succeeds { result <= buffer.size }
  claim every disk: Snapshot {
    every hasher: Hasher {
      if succeeds and disk.was_read() {
        listing.shard_in(buffer[..result], hasher) == disk.shard(folder, listing, hasher)
      }
    }
  }

  file = open_shard(folder, listing)
  file_size = listing.summary.file_size
  if file.size() != file_size { fail damaged_shard(listing) }
  if buffer.size < file_size { buffer = List.filled(file_size + file_size / 8, 0) }
  if file.read_at(0, edit buffer[..file_size]) != file_size { fail damaged_shard(listing) }

  its = listing.patch else return file_size
  bytes = open_patches(folder, its.file).read_exact(its.at, its.summary.size)
    else fail damaged_patch(its.file)
  buffer.grow_to(file_size + bytes.size, 0)
  buffer[file_size..][..bytes.size].copy_from(bytes)
  file_size + bytes.size
}

// Checks all that `read_shard` read of a shard in the present format.
pub fn contents_of(bytes: [u8], listing: Listing) -> Contents {
  claim every hasher: Hasher {
    if succeeds { result.shard(hasher) == listing.shard_in(bytes, hasher) }
  }

  claim if succeeds {
    result.rests_on_own_file()
      and result.own_file() == meaning.part(bytes, 0, listing.summary.file_size)
      and listing.summary.bucket_count == result.buckets.size
  }

  var contents = Contents.decode(bytes, listing.summary) catch _ { fail damaged_shard(listing) }
  if listing.patch is some(its) {
    patch.apply(edit contents, its.summary) catch _ { fail damaged_patch(its.file) }
  }

  contents
}

// Checks all that `read_shard` read, and returns the records in the order of their slots.
pub fn records_in(bytes: [u8], listing: Listing) -> List<Record> {
  // A shard that's read back has as many records and slots as its manifest says, patched or not.
  claim if succeeds { result.size == listing.summary.key_count }
  claim every hasher: Hasher {
    if succeeds and not listing.summary.is_first_format() {
      bucket.pairs(result) == listing.shard_in(bytes, hasher).slots()
    }
  }

  records = if listing.summary.is_first_format() {
    first_shard.decode_records(bytes, listing.summary) catch _ { fail damaged_shard(listing) }
  } else {
    contents = contents_of(bytes, listing)
    contents.records() catch _ { fail damaged_shard(listing) }
  }

  if records.size != listing.summary.key_count { fail damaged_shard(listing) }
  records
}

pub fn entries_in(bytes: [u8], listing: Listing, hasher: Hasher) -> List<batch.Entry> {
  from bytes
  spec stored = listing.shard_in(bytes, hasher)
  claim if succeeds and not listing.summary.is_first_format() and stored.is_perfect() {
    batch.pairs(result) == stored.slots() and batch.are_sound(result, hasher)
  }

  records = records_in(bytes, listing)
  routes = hasher.routes(records.size, i => records[i].key)
  entries = List.filled_by(records.size, i => batch.Entry { route: routes[i], record: records[i] })
  prove batch.pairs(entries) == bucket.pairs(records)
  proof if stored.is_perfect() { meaning.each_key_has_its_own_slot(stored) }
  entries
}
