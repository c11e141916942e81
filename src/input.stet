// Cuts standard input into pieces of whole lines, so that cores can work on them side by side.
import io
import masks

// `buffer[..filled]` has been read and not passed on, and its whole lines end at `lines_end`.
pub type Input {
  piece_size: Size,
  buffer: List<u8> = [],
  filled: Size = 0,
  lines_end: Size = 0,
  pub readonly has_ended: Bool = false,
}

pub fn Input.new(piece_size: Size) -> Input { Input { piece_size } }

// How many bytes `take_piece` would return.
pub fn Input.ready_size(self) -> Size {
  if @has_ended { @filled } else { @lines_end }
}

pub fn Input.is_piece_full(self) -> Bool {
  @has_ended or (@filled >= @piece_size and @lines_end > 0)
}

// Waits for more input, and returns false if a time limit came first.
pub fn Input.read_more(edit self) -> Bool {
  // The buffer starts small, for the sake of small inputs, and a long line may outgrow a piece.
  if @filled == @buffer.size {
    wanted = max(4 * @filled, 16_384)
    @buffer.grow_to(if @filled < @piece_size { min(wanted, @piece_size) } else { 2 * @filled }, 0)
  }

  match Stdin.read_into(edit @buffer[@filled..]) {
    :ok(count) => {
      if @buffer[@filled..][..count].find_last('\n') is some(at) { @lines_end = @filled + at + 1 }
      @filled += count
    }
    :closed => @has_ended = true
    :failed(reason) => fail io.Error { path: "standard input", reason }
    :malformed => fail io.Error { path: "standard input", reason: :other }
    :timed_out | :canceled => return false
  }

  true
}

// Returns the whole lines that have been read. At the end, the last line needn't have an ending.
pub fn Input.take_piece(edit self) -> List<u8> {
  size = @ready_size()
  @filled -= size
  @lines_end = 0
  if size < @buffer.size / 2 {
    piece = copy @buffer[..size]
    @buffer.copy_items(size, 0, @filled)
    return piece
  }

  var piece = replace(edit @buffer, List.filled(max(min(@buffer.size, @piece_size), @filled), 0))
  @buffer[..@filled].copy_from(piece[size..][..@filled])
  piece.truncate(size)
  piece
}

// Returns the lines of a text, each without its LF or CR LF. The last needn't have an ending.
pub simd fn lines_in(text: [u8]) -> List<[u8]> {
  var lines = List<[u8]>(), start: Size = 0, at: Size = 0
  while at + 64 <= text.size {
    block = text[at..][..64]
    var endings = masks.bitmask_x64(k => block[k] == '\n')
    while endings != 0 {
      end = at + masks.first_set_bit(endings)
      lines.push(without_return(text[start..end]))
      start = end + 1
      endings = masks.clear_first_set_bit(endings)
    }

    at += 64
  }

  while start < text.size {
    size = text[start..].find_or_end('\n')
    lines.push(without_return(text[start..][..size]))
    start += size + 1
  }

  lines
}

fn without_return(line: [u8]) -> [u8] { line.strip_suffix("\r") else line }
