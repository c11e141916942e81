// Answers keys one at a time, with one small read each.
import io
import ./bucket { Corrupt }
import ./first_shard
import ./layout
import ./manifest { Listing, Patch, PatchFile }
import ./patch
import ./reader { Reader }
import ./shard

// A file is opened when a key first needs it. Its header is kept even if it has to be closed. A
// Probe is for one Reader, and its Maps are by a shard's position in that manifest.
pub type Probe {
  headers: Map<Size, Header> = Map(),
  patch_headers: Map<Size, patch.Header> = Map(),
  files: Files = Files {},
}

type Header = first(first_shard.Header) | present(shard.Header)

type Files { by_id: Map<FileId, io.File> = Map(), open_order: Deque<FileId> = Deque() }
type FileId = shard(Size) | patches(PatchFile)

pub fn Probe.new() -> Probe { Probe {} }

// Returns a key's value, or none if it's absent.
pub fn Probe.get(edit self, edition: Reader, key: [u8]) -> List<u8>? {
  at = try edition.manifest.shard_for(edition.hasher.route(key))
  @get_in_shard(edition, at, key) catch Corrupt(_) {
    fail layout.damaged_shard(edition.manifest.shards[at])
  }
}

fn Probe.get_in_shard(edit self, edition: Reader, at: Size, key: [u8]) -> List<u8>? {
  listing = edition.manifest.shards[at]
  if not @headers.has(at) {
    @headers[at] = read_header(edit @files, edition, at, listing)
  }

  header = match @headers.get(at) else panic("the header was just read") {
    :present(present) => present
    :first(first) => return first.look_up(key, edition.hasher, (offset, size) => {
      some(@files.read(edition, :shard(at), offset, size))
    })
  }

  hash = edition.hasher.slot_hash(header.attempt, key)
  number = header.bucket_for(hash)
  if listing.patch is some(its) {
    {
      if not @patch_headers.has(at) {
        @patch_headers[at] = read_patch_header(edit @files, edition, its)
      }

      patched = @patch_headers.get(at) else panic("the header was just read")
      if patched.find(number) is some(position) {
        extent = patched.extent(position)
        bytes = @files.read(edition, :patches(its.file), its.at + extent.at, extent.size)
        return value_in(bytes, number, patched.checksums[position], key, hash)
      }
    } catch Corrupt(_) {
      fail layout.damaged_patch(its.file)
    }
  }

  extent = header.extent(number)
  bytes = @files.read(edition, :shard(at), extent.at, extent.size)
  value_in(bytes, number, header.checksums[number], key, hash)
}

fn value_in(bytes: [u8], number: Size, listed: u32, key: [u8], hash: u64) -> List<u8>? {
  bucket.check(bytes, number, listed)
  bucket.look_up(bytes, key, hash).map(value => copy value)
}

fn read_header(edit files: Files, edition: Reader, at: Size, listing: Listing) -> Header {
  summary = listing.summary
  start = files.read(edition, :shard(at), 0, summary.opening_size())
  if summary.is_first_format() {
    :first(first_shard.Header.decode(start, summary))
  } else {
    :present(shard.Header.decode(start, summary))
  }
}

fn read_patch_header(edit files: Files, edition: Reader, its: Patch) -> patch.Header {
  start = files.read(edition, :patches(its.file), its.at, its.summary.opening_size())
  patch.Header.decode(start, its.summary)
}

fn Files.read(edit self, edition: Reader, id: FileId, at: Int, size: Int) -> List<u8> {
  loop {
    if @by_id.get(id) is some(file) { return file.read_exact(at, size) else fail Corrupt {} }
    name = match id {
      :shard(position) => layout.shard_name(edition.manifest.shards[position])
      :patches(file) => layout.patch_name(file)
    }

    // A table can have more shards than a process may have open files.
    @by_id[id] = layout.open(edition.folder, name) catch io.Error(e) {
      if e.reason is not :too_many { fail e }
      _ = @by_id.swap_remove(@open_order.pop_front() else fail e)
      continue
    }

    @open_order.push_back(id)
  }
}
