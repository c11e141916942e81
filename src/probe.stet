// Answers keys one at a time, with one small read each.
import io
import ./bucket { Corrupt }
import ./first_shard
import ./layout { Snapshot }
import ./manifest { Listing, Patch, PatchFile }
import ./patch
import ./reader { Reader }
import ./shard
import ./sieve { Sieve }
import ./meaning

// A file is opened when a key first needs it. Its header is kept even if it has to be closed. A
// Probe is for one Reader, and its Maps are by a shard's position in that manifest.
pub type Probe {
  headers: Map<Size, Header> = Map(),
  patch_headers: Map<Size, patch.Header> = Map(),
  sieves: Map<Size, Sieve> = Map(),
  files: Files,
}

type Header = first(first_shard.Header) | present(shard.Header)

type Files {
  max_open: Int,
  by_id: Map<FileId, io.File> = Map(),
  open_order: Deque<FileId> = Deque(),
}

type FileId = shard(Size) | patches(PatchFile)

// All that it has kept is true of this edition's files.
pub spec fn Probe.agrees(self, edition: Reader, disk: Snapshot) -> Bool {
  @files.are_for(edition)
    and (every at: Size {
      if @headers.get(at) is some(header) { header.agrees(edition, disk, at) }
    })
    and (every at: Size {
      if @sieves.get(at) is some(its) { its.suits(edition.shard_at(disk, at)) }
    })
    and every at: Size {
      if @patch_headers.get(at) is some(header) { patch_agrees(header, edition, disk, at) }
    }
}

spec fn Header.agrees(self, edition: Reader, disk: Snapshot, at: Int) -> Bool {
  opaque

  if not (0 <= at < edition.manifest.shards.size) { return false }
  listing = edition.manifest.shards[at]
  match self {
    :first(_) => listing.summary.is_first_format()
    :present(header) =>
      header.describes(disk.file(layout.shard_path(edition.folder, listing)), listing.summary)
  }
}

spec fn patch_agrees(header: patch.Header, edition: Reader, disk: Snapshot, at: Int) -> Bool {
  opaque

  if not (0 <= at < edition.manifest.shards.size) { return false }
  listing = edition.manifest.shards[at]
  listing.patch is some(its) and header.describes(disk.patch(edition.folder, its), its.summary)
}

spec fn Files.are_for(self, edition: Reader) -> Bool {
  every id, file in @by_id { id.path(edition) == file.name }
}

spec fn FileId.path(self, edition: Reader) -> Text? {
  match self {
    :shard(at) if at < edition.manifest.shards.size =>
      layout.shard_path(edition.folder, edition.manifest.shards[at])
    :shard(_) => none
    :patches(file) => layout.patch_path(edition.folder, file)
  }
}

// By default it has room for one shard's file and its patch.
pub fn Probe.new(max_open_files: Int = 2) -> Probe {
  Probe { files: Files { max_open: max_open_files } }
}

// Returns a probe for another core, which starts with this one's sieve for a shard.
pub fn Probe.for_shard(self, edition: Reader, at: Size) -> Probe {
  claim every disk: Snapshot {
    if @agrees(edition, disk) { result.agrees(edition, disk) }
  }

  var other = Probe.new()
  if @sieves.get(at) is some(its) { other.keep_sieve(edition, at, its) }
  other
}

pub fn Probe.sieve_for(self, edition: Reader, at: Size) -> Sieve? {
  claim every disk: Snapshot {
    if @agrees(edition, disk) and result is some(its) { its.suits(edition.shard_at(disk, at)) }
  }

  @sieves.get(at)
}

pub fn Probe.keep_sieve(edit self, edition: Reader, at: Size, take its: Sieve) {
  claim every disk: Snapshot {
    if (old self).agrees(edition, disk) and (old its).suits(edition.shard_at(disk, at)) {
      @agrees(edition, disk)
    }
  }

  @sieves[at] = its
}

// Returns a key's value, or none if it's absent.
pub fn Probe.get(edit self, edition: Reader, key: [u8]) -> List<u8>? {
  // Whatever it was asked before, it answers as the edition's files do, or else fails.
  claim every disk: Snapshot {
    if disk.was_read() and (old self).agrees(edition, disk) {
      @agrees(edition, disk) and if succeeds { edition.is_answer(disk, key, result) }
    }
  }

  claim never uses files except [files.read]

  // No answer comes from a bucket that hasn't passed its check.
  claim before bucket.look_up(bytes, _, _) { bucket.check(bytes, _, _) returned _ }

  at = try edition.manifest.shard_for(edition.hasher.route(key))
  {
    @keep_header(edition, at)
    @keep_patch_header(edition, at)
    header = @headers.get(at) else panic("the header was just read")
    edit sieve = @sieves.get_or_insert(at, Sieve.new())
    get_in_shard(edit @files, edit sieve, edition, at, header, @patch_headers.get(at), key)
  } catch Corrupt(_) {
    fail layout.damaged_shard(edition.manifest.shards[at])
  }
}

fn Probe.keep_header(edit self, edition: Reader, at: Size) {
  claim every disk: Snapshot {
    if disk.was_read() and (old self).agrees(edition, disk) { @agrees(edition, disk) }
  }

  if not @headers.has(at) { @headers[at] = read_header(edit @files, edition, at) }
}

fn Probe.keep_patch_header(edit self, edition: Reader, at: Size) {
  claim every disk: Snapshot {
    if disk.was_read() and (old self).agrees(edition, disk) { @agrees(edition, disk) }
  }

  its = edition.manifest.shards[at].patch else return
  if not @patch_headers.has(at) {
    @patch_headers[at] = read_patch_header(edit @files, edition, at, its) catch Corrupt(_) {
      fail layout.damaged_patch(its.file)
    }
  }
}

fn get_in_shard(
  edit files: Files,
  edit sieve: Sieve,
  edition: Reader,
  at: Size,
  header: Header,
  patched: read patch.Header?,
  key: [u8],
) -> List<u8>? {
  require at < edition.manifest.shards.size
  spec listed = edition.manifest.shards[at]
  claim if (old files).are_for(edition) { files.are_for(edition) }
  claim every disk: Snapshot {
    if disk.was_read()
        and (old files).are_for(edition)
        and (old sieve).suits(edition.shard_at(disk, at))
        and header.agrees(edition, disk, at)
        and (if patched is some(its) { patch_agrees(its, edition, disk, at) }) {
      sieve.suits(edition.shard_at(disk, at))
        and if succeeds {
          listed.summary.is_first_format() or result == edition.shard(disk, listed).value_of(key)
        }
    }
  }

  present = match header {
    :present(present) => present
    :first(first) => return first.look_up(key, edition.hasher, (offset, size) => {
      files.read(edition, :shard(at), offset, size)
    })
  }

  hash = edition.hasher.slot_hash(present.attempt, key)
  number = present.bucket_for(hash)
  if sieve.rules_out(number, hash) { return none }

  bytes = read_latest_bucket(edit files, edition, at, present, patched, number)
  value = value_in(bytes, key, hash)
  if value is none { sieve.add(number, bytes, edition.hasher, present.attempt) }
  value
}

fn value_in(bytes: [u8], key: [u8], hash: u64) -> List<u8>? {
  claim if succeeds { result == meaning.value_in(bytes, key, hash) }

  bucket.look_up(bytes, key, hash).map(value => copy value)
}

// Reads a bucket from a shard's patch if that has it, or else from the shard's own file.
fn read_latest_bucket(
  edit files: Files,
  edition: Reader,
  at: Size,
  header: shard.Header,
  patched: read patch.Header?,
  number: Size,
) -> List<u8> {
  require at < edition.manifest.shards.size
  spec listed = edition.manifest.shards[at]
  claim if (old files).are_for(edition) { files.are_for(edition) }
  claim every disk: Snapshot {
    if succeeds
        and disk.was_read()
        and (old files).are_for(edition)
        and header.describes(disk.file(layout.shard_path(edition.folder, listed)), listed.summary)
        and number < (listed.summary.bucket_count else 0)
        and (if patched is some(its) { patch_agrees(its, edition, disk, at) }) {
      edition.shard(disk, listed).buckets.get(number) == result
    }
  } by {
    if patched is some(its) { unfold patch_agrees(its, edition, disk, at) }
  }

  if edition.manifest.shards[at].patch is some(its) {
    its_header = patched else panic("a patch's header is read with its shard's")
    replacement = read_patched_bucket(
      edit files,
      edition,
      its,
      its_header,
      number,
    ) catch Corrupt(_) {
      fail layout.damaged_patch(its.file)
    }

    if take replacement is some(bytes) { return bytes }
  }

  read_bucket(edit files, edition, at, header, number)
}

fn read_header(edit files: Files, edition: Reader, at: Size) -> Header {
  claim if (old files).are_for(edition) { files.are_for(edition) }
  claim every disk: Snapshot {
    if succeeds and disk.was_read() and (old files).are_for(edition) {
      result.agrees(edition, disk, at)
    }
  }

  summary = edition.manifest.shards[at].summary
  start = files.read(edition, :shard(at), 0, summary.opening_size())
  if summary.is_first_format() { return :first(first_shard.Header.decode(start, summary)) }

  :present(shard.Header.decode(start, summary))
}

fn read_patch_header(edit files: Files, edition: Reader, at: Size, its: Patch) -> patch.Header {
  proved require at < edition.manifest.shards.size and edition.manifest.shards[at].patch == its
  claim if (old files).are_for(edition) { files.are_for(edition) }
  claim every disk: Snapshot {
    if succeeds and disk.was_read() and (old files).are_for(edition) {
      patch_agrees(result, edition, disk, at)
    }
  }

  start = files.read(edition, :patches(its.file), its.at, its.summary.opening_size())
  patch.Header.decode(start, its.summary)
}

// Reads a bucket from a shard's own file, and checks it.
fn read_bucket(
  edit files: Files,
  edition: Reader,
  at: Size,
  header: shard.Header,
  number: Size,
) -> List<u8> {
  require at < edition.manifest.shards.size
  spec listing = edition.manifest.shards[at]
  claim if (old files).are_for(edition) { files.are_for(edition) }
  claim every disk: Snapshot {
    file = disk.file(layout.shard_path(edition.folder, listing))
    if succeeds
        and disk.was_read()
        and (old files).are_for(edition)
        and header.describes(file, listing.summary) {
      meaning.buckets_in(file, listing.summary.bucket_count else 1).get(number) == result
    }
  }

  extent = header.extent(number)
  bytes = files.read(edition, :shard(at), extent.at, extent.size)
  bucket.check(bytes, number, header.checksums[number])
  bytes
}

// Reads a bucket from a shard's patch, and checks it. Returns none if the patch doesn't replace it.
fn read_patched_bucket(
  edit files: Files,
  edition: Reader,
  its: Patch,
  header: patch.Header,
  number: Size,
) -> List<u8>? {
  claim if (old files).are_for(edition) { files.are_for(edition) }
  claim every disk: Snapshot {
    saved = disk.patch(edition.folder, its)
    if succeeds
        and disk.was_read()
        and (old files).are_for(edition)
        and header.describes(saved, its.summary) {
      result == meaning.replacement_in(saved, its.summary.bucket_count, number)
    }
  } by {
    unfold meaning.replacement_in(disk.patch(edition.folder, its), its.summary.bucket_count, number)
  }

  position = try header.find(number)
  extent = header.extent(position)
  bytes = files.read(edition, :patches(its.file), its.at + extent.at, extent.size)
  bucket.check(bytes, number, header.checksums[position])
  bytes
}

fn Files.read(edit self, edition: Reader, id: FileId, at: Int, size: Int) -> List<u8> {
  claim if succeeds { result.size == size }
  claim if (old self).are_for(edition) { @are_for(edition) }
  claim every disk: Snapshot {
    if succeeds and disk.was_read() and (old self).are_for(edition) {
      result == meaning.part(disk.file(id.path(edition)), at, at + size)
    }
  }

  loop {
    invariant if (old self).are_for(edition) { @are_for(edition) }

    if @by_id.get(id) is some(file) { return file.read_exact(at, size) else fail Corrupt {} }

    // A table can have more shards than a process may have open files.
    if @by_id.size >= @max_open { _ = @close_oldest() }
    @by_id[id] = id.open(edition) catch io.Error(e) {
      if e.reason is not :too_many or not @close_oldest() { fail e }
      continue
    }

    @open_order.push_back(id)
  }
}

// Returns false if no file is open.
inline fn Files.close_oldest(edit self) -> Bool {
  _ = @by_id.swap_remove(@open_order.pop_front() else return false)
  true
}

fn FileId.open(self, edition: Reader) -> io.File {
  claim if succeeds { result.name == @path(edition) }

  match self {
    :shard(at) => layout.open_shard(edition.folder, edition.manifest.shards[at])
    :patches(file) => layout.open_patches(edition.folder, file)
  }
}
