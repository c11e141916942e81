// Cuts a batch's file or pipe into chunks of whole lines.
import io

// A chunk of a file is only a range, so that cores can read their own side by side.
pub type Chunk = text(List<u8>) | range(at: Size, size: Size)

pub fn Chunk.size(self) -> Size {
  match self {
    :text(text) => text.size
    :range(_, size) => size
  }
}

// `file` is the batch if it's a plain file, and otherwise `stream` is.
pub data Opened { file: io.File?, source: Source }
pub type Source { stream: io.Reader?, at: Size = 0, file_size: Size = 0 }

// Opens standard input if there's no path. Some special files say that they're empty, and aren't.
pub fn open(path: Path?) -> Opened {
  file: io.File? = match path {
    some(named) => if io.stat(named)?.kind == :file { io.open(named) } else { none }
    none => io.open_stdin()
  }

  plain = take file
    else return Opened { file: none, source: Source { stream: io.reader_or_stdin(path) } }

  file_size = plain.size()
  if file_size == 0 {
    return Opened { file: none, source: Source { stream: plain.into_reader() } }
  }

  Opened { file: plain, source: Source { stream: none, file_size } }
}

// Returns at least `size` bytes, up to the end of a line, or else all that's left.
pub fn Source.next(edit self, file: io.File?, size: Size) -> Chunk? {
  if edit @stream is some(stream) {
    var text = List<u8>()
    while text.size < size and stream.fill(1) > 0 {
      count = min(stream.buffered().size, size - text.size)
      text.extend(stream.buffered()[..count])
      stream.skip(count)
    }

    while not text.ends_with("\n") and stream.fill(1) > 0 {
      count = min(stream.buffered().find_or_end('\n') + 1, stream.buffered().size)
      text.extend(stream.buffered()[..count])
      stream.skip(count)
    }

    return if text.is_empty() { none } else { :text(text) }
  }

  start = @at
  if start == @file_size { return none }
  @at = min(start + size - 1, @file_size)
  while @at < @file_size {
    ahead = text_of(:range(@at, min(@file_size - @at, 4096)), file)
    @at += min(ahead.find_or_end('\n') + 1, ahead.size)
    if ahead.has('\n') { break }
  }

  :range(start, @at - start)
}

pub fn text_of(take chunk: Chunk, file: io.File?) -> List<u8> {
  match take chunk {
    :text(text) => text
    :range(at, size) => {
      plain = file else panic("only a file has ranges")
      plain.read_exact(at, size) else fail plain.error(:busy)  // It has been cut short.
    }
  }
}
