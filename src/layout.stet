// The files in a table's folder. Only `current` is ever replaced, and none is changed in place.
//
//   current           says which edition is published
//   edition-N         the manifest of edition N
//   shard-N-ROUTE     a shard that was built for edition N, and may be in later ones too
import io
import ./bucket { Record }
import ./first_shard
import ./manifest { Current, Edition, Listing, Manifest }
import ./shard { Contents }

pub const current_name = "current"

pub data NotATable {}

// One of the table's files is missing, or isn't as it was written.
pub data Damaged { name: Text }

pub Damaged is Shown {
  fn text(self) -> LogLine { "the file {@name} is damaged or missing" }
}

pub fn manifest_name(edition: Edition) -> Text { "edition-{edition}" }

pub fn shard_name(listing: Listing) -> Text {
  "shard-{listing.built_in}-{listing.first_route.hex(16)}"
}

// Returns the edition that a manifest's name stands for, or none for any other name.
pub fn edition_named(name: Str) -> Edition? {
  edition = try Edition.of(try name.trim_prefix("edition-").parse_digits(10))
  if manifest_name(edition) == name { edition } else { none }
}

pub fn is_shard_name(name: Str) -> Bool {
  ["shard", edition, route] = name.split('-').list() else return false
  edition.parse_digits(10) is not none and route.size == 16 and route.parse_digits(16) is not none
}

pub fn damaged_shard(listing: Listing) -> Damaged { Damaged { name: shard_name(listing) } }

pub fn published_edition(folder: Path) -> Edition {
  saved = io.read("{folder}/current") catch io.Error { reason: :missing, .. } { fail NotATable {} }
  current = manifest.decode<Current>(saved) else fail Damaged { name: current_name }
  current.edition
}

// Opens a file that the table has to have.
pub fn open(folder: Path, name: Str) -> io.File {
  io.open("{folder}/{name}") catch io.Error { reason: :missing, .. } { fail Damaged { name } }
}

pub fn read_manifest(file: io.File, edition: Edition) -> Manifest {
  claim if succeeds { result.edition == edition }

  found = manifest.decode<Manifest>(file.read_all())
    else fail Damaged { name: manifest_name(edition) }
  if found.edition != edition { fail Damaged { name: manifest_name(edition) } }
  found
}

// Reads a shard into `buffer`, which is quicker to use again than to make, and returns its size.
pub fn read_shard(folder: Path, listing: Listing, edit buffer: List<u8>) -> Size {
  file = open(folder, shard_name(listing))
  size = listing.summary.file_size
  if file.size() != size { fail damaged_shard(listing) }
  if buffer.size < size { buffer = List.filled(size + size / 8, 0) }
  if file.read_at(0, edit buffer[..size]) != size { fail damaged_shard(listing) }
  size
}

// Checks the whole of a shard's file, and returns its records in the order of their slots.
pub fn records_in(file: [u8], listing: Listing) -> List<Record> {
  records = decode_records(file, listing) catch _ { fail damaged_shard(listing) }
  if records.size != listing.summary.key_count { fail damaged_shard(listing) }
  records
}

fn decode_records(file: [u8], listing: Listing) -> List<Record> {
  if listing.summary.is_first_format() { return first_shard.decode_records(file, listing.summary) }
  Contents.decode(file, listing.summary).records()
}
