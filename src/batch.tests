// Keys of one length tie, which real routes almost never do.
fn route_by_size(key: [u8]) -> Route { key.size }

fn parse(text: Str) -> Batch { Batch.parse(text, route_by_size) }

fn as_text(entries: [Entry]) -> Text {
  var out = List<u8>()
  for entry in entries { write_put(edit out, entry.record) }
  out.utf8_lossy()
}

fn applied_to_nothing(text: Str) -> Text {
  batch = parse(text)
  as_text(batch.merge(Span { start: 0, end: batch.size() }, []).entries)
}

test applied_to_nothing {
  ""                                => ""
  "put\ta\t1\r\n"                   => "put\ta\t1\n"
  "put\t\t\n"                       => "put\t\t\n"
  "put\ta b\t1\t2 \n"               => "put\ta b\t1\t2 \n"
  "put\ta\t1\nput\ta\t2\n"          => "put\ta\t2\n"
  "put\ta\t1\ndel\ta\r\n"           => ""
  "del\ta\nput\tbb\t1\nput\ta\t2\n" => "put\ta\t2\nput\tbb\t1\n"
}

test "a bad line is refused, with its number" {
  line = each("", "put", "put\ta", "del", "del\ta\t1", "set\ta\t1", "put a 1")
  expect parse("del\tx\n{line}\n") fails BadLine { number: 2, problem: :not_a_change }
  expect parse("put\ta\t1\r\r\n") fails BadLine { number: 1, problem: :carriage_return }
  expect parse("del\tx\nput\ta\t1") fails BadLine { number: 2, problem: :unfinished }
}

table Word | text: Str {
  blank    | ""
  a        | "a"
  b        | "b"
  c        | "c"
  aa       | "aa"
  ab       | "ab"
}

test "a merge agrees with a Map" (before: Map<Word, Word>, changes: List<(Word, Word?)>) {
  var after = copy before, text = "", stored = List<Entry>()
  for (key, change) in changes {
    if change is some(value) {
      after[key] = value
      text.add("put\t{key.text}\t{value.text}\n")
    } else {
      _ = after.swap_remove(key)
      text.add("del\t{key.text}\n")
    }
  }

  for key, value in before {
    record = Record { key: key.text.bytes, value: value.text.bytes }
    stored.push(Entry { route: route_by_size(record.key), record })
  }

  batch = parse(text)
  merged = batch.merge(Span { start: 0, end: batch.size() }, stored)
  lines = Word.all.filter_map(key => after.get(key).map(value => "put\t{key.text}\t{value.text}\n"))
  expect as_text(merged.entries) == lines.join("")
  expect merged.tally == Tally {
    added: after.count((key, _) => not before.has(key)),
    replaced: after.count((key, value) => before.has(key) and before.get(key) != value),
    deleted: before.count((key, _) => not after.has(key)),
  }
}
