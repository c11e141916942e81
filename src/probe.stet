// Answers keys one at a time, with one small read each.
import io
import ./bucket { Corrupt }
import ./first_shard
import ./hashing { Hasher }
import ./layout
import ./manifest { Listing }
import ./reader { Reader }
import ./shard

// A shard's file is opened when a key first needs it. Its header is kept even if the file has to be
// closed. A Probe is for one Reader, and its Maps are by a shard's position in that manifest.
pub type Probe {
  headers: Map<Size, Header> = Map(),
  files: Map<Size, io.File> = Map(),
  open_order: Deque<Size> = Deque(),
}

type Header = first(first_shard.Header) | present(shard.Header)

pub fn Probe.new() -> Probe { Probe {} }

// Returns a key's value, or none if it's absent.
pub fn Probe.get(edit self, edition: Reader, key: [u8]) -> List<u8>? {
  at = try edition.manifest.shard_for(edition.hasher.route(key))
  listing = edition.manifest.shards[at]
  if not @files.has(at) { @open(edition.folder, at, layout.shard_name(listing)) }
  file = @files.get(at) else panic("the file was just opened")
  look_up(
    @headers.get_or_insert_by(at, () => read_header(file, listing)),
    file,
    key,
    edition.hasher,
  ) catch Corrupt(_) {
    fail layout.damaged_shard(listing)
  }
}

// A table can have more shards than a process may have open files.
fn Probe.open(edit self, folder: Path, id: Size, name: Str) {
  loop {
    @files[id] = layout.open(folder, name) catch io.Error(e) {
      if e.reason is not :too_many { fail e }
      _ = @files.swap_remove(@open_order.pop_front() else fail e)
      continue
    }

    @open_order.push_back(id)
    return
  }
}

fn read_header(file: io.File, listing: Listing) -> Header {
  summary = listing.summary
  if summary.bucket_count is some(count) {
    return :present(shard.Header.decode(read(file, 0, shard.header_size(count)), summary))
  }

  start = read(file, 0, first_shard.header_size(summary.key_count))
  :first(first_shard.Header.decode(start, summary))
}

fn look_up(header: Header, file: io.File, key: [u8], hasher: Hasher) -> List<u8>? {
  match header {
    :first(first) => first.look_up(key, hasher, (at, size) => file.read_exact(at, size))
    :present(present) => {
      hash = hasher.slot_hash(present.attempt, key)
      number = present.bucket_for(hash)
      extent = present.extent(number)
      bytes = read(file, extent.at, extent.size)
      bucket.check(bytes, number)
      bucket.look_up(bytes, key, hash).map(value => copy value)
    }
  }
}

fn read(file: io.File, at: Size, size: Size) -> List<u8> {
  file.read_exact(at, size) else fail Corrupt {}
}
