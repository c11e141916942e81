// Cuts a batch's file or pipe into chunks of whole lines.
import io
import ./input { Input }

// A chunk of a file is only a range, so that cores can read their own side by side.
pub type Chunk = text(List<u8>) | range(at: Size, size: Size)

pub fn Chunk.size(self) -> Size {
  match self {
    :text(text) => text.size
    :range(_, size) => size
  }
}

// A plain file can be read anywhere, and anything else only in order.
pub type Opened = plain(io.File) | in_order(Source)

// A `stream` is a named pipe or a device. Standard input is quicker to read without a Reader.
pub type Source = file(at: Size) | stream(io.Reader) | stdin(Input)

// Opens standard input if there's no path. A chunk has about `chunk_size` bytes.
pub fn open(path: Path?, chunk_size: Size) -> Opened {
  file = match path {
    some(named) if io.stat(named)?.kind == :file => io.open(named)
    some(named) => return :in_order(:stream(io.reader(named)))
    none => io.open_stdin() else return :in_order(:stdin(Input.new(chunk_size)))
  }

  // Some special files say that they're empty, and aren't.
  if file.size() == 0 { :in_order(:stream(file.into_reader())) } else { :plain(file) }
}

// Returns the next chunk. Only the last can end in an unfinished line.
pub fn Source.next(edit self, file: read io.File?, chunk_size: Size) -> Chunk? {
  chunk: Chunk = match edit self {
    :file(at) => {
      plain = file else panic("this source has a file")
      (start, size) = (at, plain.size())
      if start >= size { return none }
      at = end_of_line(file, min(start + chunk_size - 1, size), size)
      :range(start, at - start)
    }
    :stream(reader) => :text(read_lines(edit reader, chunk_size))
    :stdin(input) => {
      while not input.is_piece_full() {
        if not input.read_more() { fail io.Error { path: "standard input", reason: :canceled } }
      }

      :text(input.take_piece())
    }
  }

  if chunk.size() == 0 { none } else { chunk }
}

fn end_of_line(file: read io.File?, from: Size, file_size: Size) -> Size {
  var at = from
  while at < file_size {
    ahead = text_of(:range(at, min(file_size - at, 4096)), file)
    if ahead.find('\n') is some(ending) { return at + ending + 1 }
    at += ahead.size
  }

  file_size
}

// Reads at least `size` bytes, up to the end of a line, or else all that's left.
fn read_lines(edit reader: io.Reader, size: Size) -> List<u8> {
  var text = List<u8>()
  while (text.size < size or not text.ends_with("\n")) and reader.fill(1) > 0 {
    ready = reader.buffered()
    count = ready.find_last('\n').map(at => at + 1) else ready.size
    text.extend(ready[..count])
    reader.skip(count)
  }

  text
}

pub fn text_of(take chunk: Chunk, file: read io.File?) -> List<u8> {
  match take chunk {
    :text(text) => text
    :range(at, size) => {
      plain = file else panic("only a file has ranges")
      plain.read_exact(at, size) else fail plain.error(:changed)  // It has been cut short.
    }
  }
}
