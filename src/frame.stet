// A batch may be framed by the lines "begin" and "end", which show that none of it is missing. Its
// chunks are parsed side by side, so whether those lines are in the right places is decided later.
import ./batch { BadLine, Change }

// One chunk's lines: any "begin" that starts it, any "end" that finishes it, and all the others.
pub data Outline { begins: Bool, body: Body, ends: Bool }

// A bad line's number counts from the start of the body.
pub type Body = changes(Size) | bad(BadLine)

// Returns a chunk's outline, and its changes unless it has a bad line.
pub fn parse(chunk: [u8]) -> (Outline, List<Change>) {
  after_begin = chunk.strip_prefix("begin\n") else chunk.strip_prefix("begin\r\n")
  rest = after_begin else chunk
  before_end = strip_end(rest)
  (begins, ends) = (after_begin is not none, before_end is not none)
  changes = batch.parse(before_end else rest) catch bad {
    return (Outline { begins, body: :bad(bad), ends }, [])
  }

  (Outline { begins, body: :changes(changes.size), ends }, changes)
}

fn strip_end(text: [u8]) -> [u8]? {
  before = try (text.strip_suffix("end\n") else text.strip_suffix("end\r\n"))
  if before.is_empty() or before.ends_with("\n") { before } else { none }
}

// No line is bad, and there's either no frame or one around the whole batch.
pub spec fn is_whole(chunks: [Outline]) -> Bool {
  every i, chunk in chunks {
    chunk.body is :changes(_)
      and (if chunk.begins { i == 0 })
      and chunk.ends == (chunks[0].begins and i == chunks.size - 1)
  }
}

// However few chunks are lost from the end of a framed batch, what's left is refused.
pub proof fn no_start_is_whole(chunks: [Outline], count: Int) {
  require is_whole(chunks), 0 < count < chunks.size, chunks[0].begins
  claim not is_whole(chunks[..count])
}

// Fails with the first bad line of a batch, or else if it has been cut short.
pub fn check(chunks: [Outline]) {
  claim succeeds == is_whole(chunks)

  is_framed = chunks.first()?.begins == true
  var line_count = 0
  for i, chunk in chunks {
    if chunk.begins {
      line_count += 1
      if i > 0 { fail BadLine { number: line_count, problem: :not_a_change } }
    }

    match chunk.body {
      :changes(count) => line_count += count
      :bad(bad) => fail BadLine { ..bad, number: line_count + bad.number }
    }

    if chunk.ends {
      line_count += 1
      if is_framed and i == chunks.size - 1 { return }
      fail BadLine { number: line_count, problem: :not_a_change }
    }
  }

  if is_framed { fail BadLine { number: line_count + 1, problem: :no_end } }
}
