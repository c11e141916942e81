// Cuts a batch's file or pipe into chunks of whole lines, and shares them out among the cores.
import cores
import io
import ./bucket { Extent }
import ./input { Input }
import ./spill { FreeSpace, Place }

// What's left of a batch. A plain file can be read anywhere, so each core reads its own chunks.
pub type Source = plain(file: read io.File, at: Size) | in_order(Stream)

// A `device` may also be a named pipe. Standard input is quicker to read without a Reader.
type Stream = device(io.Reader) | stdin(Input)

// Opens a file, or standard input if there's no path, and passes it to `read_all`. Fails if it's a
// plain file that changes meanwhile. A chunk has about `chunk_size` bytes.
pub fn with_open<T: Owned, E>(
  path: Path?,
  chunk_size: Size,
  read_all: fn(take Source) -> T fails E | io.Error,
) -> T fails E | io.Error {
  file = match path {
    some(named) if io.stat(named)?.kind == :file => io.open(named)
    some(named) => return read_all(:in_order(:device(io.reader(named))))
    none => io.open_stdin() else return read_all(:in_order(:stdin(Input.new(chunk_size))))
  }

  // Some special files say that they're empty, and aren't.
  if file.size() == 0 { return read_all(:in_order(:device(file.into_reader()))) }
  file.fail_if_changed(() => read_all(:plain(file, 0)))
}

// A stage of reading takes chunks until they've used up its `room`, in bytes. Each is given a place
// in `space` that's as large as it is.
pub type Stage { pub room: Int, pub space: FreeSpace }

// Passes a stage's chunks to `work`, on every core. Returns the results in order, and what's left
// of the source, unless it has ended. Only the last chunk can end in an unfinished line.
pub fn Source.map_chunks<R: Copy + Owned>(
  take self,
  take stage: Stage,
  chunk_size: Size,
  work: concurrent fn([u8], Place?) -> R,
) -> (List<R>, Source?) {
  match take self {
    :plain(file, start) => {
      (results, end) = stage.map(
        start,
        (edit at) => next_extent(file, edit at, chunk_size).map(extent => (extent.size, extent)),
        (take extent, place) => work(read_extent(file, extent), place),
      )

      (results, if end is some(at) { Source.plain(file, at) } else { none })
    }
    :in_order(stream) => {
      (results, rest) = stage.map(
        stream,
        (edit unread) => {
          text = try unread.next_chunk(chunk_size)
          some((text.size, text))
        },
        (take text, place) => work(text, place),
      )

      (results, if take rest is some(unread) { Source.in_order(unread) } else { none })
    }
  }
}

// Waits until the whole batch has arrived, and drops it.
pub fn Source.skip_rest(take self, chunk_size: Size) {
  if edit self is :in_order(stream) {
    while stream.next_chunk(chunk_size) is not none {}
  }
}

// One core at a time calls `next`, for a chunk and its size, and then goes on to work on that
// chunk. This also returns the cursor, unless the chunks ran out before the room did.
fn Stage.map<Cursor: Owned, Chunk: Owned, R: Copy + Owned>(
  take self,
  take cursor: Cursor,
  next: concurrent fn(edit Cursor) -> (Size, Chunk)? fails io.Error,
  work: concurrent fn(take Chunk, Place?) -> R fails io.Error,
) -> (List<R>, Cursor?) {
  (results, (stage, rest)) = cores.fold_stream(
    (self, cursor),
    (edit state) => {
      edit left = state.0
      if left.room <= 0 { return none }
      (size, chunk) = try next(edit state.1)
      left.room -= size
      some((chunk, left.space.reserve(size)))
    },
    :in_order,
    List<R>(),
    (take job) => {
      (chunk, place) = take job
      work(chunk, place)
    },
    (edit all, take result) => all.push(result),
  )

  (results, if stage.room > 0 { none } else { some(rest) })
}

// Finds the chunk of a plain file that starts at `at`, and moves past it.
fn next_extent(file: io.File, edit at: Size, chunk_size: Size) -> Extent? {
  (start, file_size) = (at, file.size())
  if start >= file_size { return none }
  at = end_of_line(file, min(start + chunk_size - 1, file_size), file_size)
  Extent { at: start, size: at - start }
}

fn end_of_line(file: io.File, from: Size, file_size: Size) -> Size {
  var at = from
  while at < file_size {
    ahead = read_extent(file, Extent { at, size: min(file_size - at, 4096) })
    if ahead.find('\n') is some(ending) { return at + ending + 1 }
    at += ahead.size
  }

  file_size
}

fn read_extent(file: io.File, extent: Extent) -> List<u8> {
  file.read_exact(extent.at, extent.size) else fail file.error(:changed)  // It has been cut short.
}

fn Stream.next_chunk(edit self, chunk_size: Size) -> List<u8>? {
  text = match edit self {
    :device(reader) => read_lines(edit reader, chunk_size)
    :stdin(input) => {
      while not input.is_piece_full() {
        if not input.read_more() { fail io.Error { path: "standard input", reason: :canceled } }
      }

      input.take_piece()
    }
  }

  if text.is_empty() { none } else { text }
}

// Reads at least `size` bytes, up to the end of a line, or else all that's left.
fn read_lines(edit reader: io.Reader, size: Size) -> List<u8> {
  var text = List<u8>()
  while (text.size < size or not text.ends_with("\n")) and reader.fill(1) > 0 {
    ready = reader.buffered()
    count = ready.find_last('\n').map(at => at + 1) else ready.size
    text.extend(ready[..count])
    reader.skip(count)
  }

  text
}
