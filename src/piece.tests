import io
import system { FakeDisk }

with Fs, Disk, FileInfo, FileControl = FakeDisk.new()

fn loaded(made: Piece, part: Size, spill: Spill) -> List<List<u8>> {
  var lists = [List<u8>()].list(), buffer = List<u8>()
  made.load(Span.only(part), spill, edit buffer, edit lists)
  lists
}

test "each part has its own changes, in the order that they were given" (
  steps: List<(u8, u8?)>,
  extra_parts: u8,
) {
  hasher = Hasher.new(1)
  part_count = 1 + Int(extra_parts % 8)
  text = List<u8>.filled_by(255, at => 'a' + u8(at % 26))
  changes =
    steps.map(((key, value)) => Change { key: text[..key], value: value.map(n => text[..n]) })
  made = Piece.of(changes, hasher, part_count)
  for part in 0..part_count {
    expected = changes.filter(change => part_of(hasher.route(change.key), part_count) == part)
    expect changes_in(loaded(made, part, Spill.nowhere())) == expected
    expect made.marks[part + 1].count - made.marks[part].count == expected.size
  }

  expect made.marks[part_count].count == changes.size
}

test "a piece comes back from a spill as it was, or fails if it was damaged there" {
  spill = Spill.in_folder(io.Folder.open_or_create("t")) else panic("the folder is there")
  text = List.filled_by(20, n => "put\tk{n}\tvalue\n").join("")
  held = Piece.of(batch.parse(text), Hasher.new(1), 2)
  var space = spill.free_space(), moved = copy held
  place = space.reserve(text.size) else panic("there's no spill")
  moved.move_to(spill, place)
  expect moved.bytes is :spilled(..)
  for part in 0..2 {
    expect loaded(moved, part, spill) == loaded(held, part, spill)
  }

  expect spill.write(place, "x")
  expect loaded(moved, 0, spill) fails io.Error { .. }
}

test "a piece stays in memory if it can't be spilled" {
  spill = Spill.in_folder(io.Folder.open_or_create("t")) else panic("the folder is there")
  var space = spill.free_space()
  var made = Piece.of(batch.parse("put\tkey\tvalue\n"), Hasher.new(1), 1)
  is_full = each(false, true)
  place = space.reserve(if is_full { 99 } else { 1 }) else panic("there's no spill")
  if is_full { Disk.write_at.answer_next(:failed(:full)) }
  made.move_to(spill, place)
  expect made.bytes is :held(_)
}
