// Keys of one length tie, which real routes almost never do.
fn route_by_size(key: [u8]) -> Route { key.size }

fn batch_of(text: Str) -> Batch {
  changes = parse(text)
  Batch.of(changes, changes.map(change => route_by_size(change.key)))
}

fn as_text(entries: [Entry]) -> Text {
  var out = List<u8>()
  for entry in entries { write_put(edit out, entry.record) }
  out.utf8_lossy()
}

fn applied_to_nothing(text: Str) -> Text {
  batch = batch_of(text)
  as_text(batch.merge(Span { start: 0, end: batch.size() }, [], :update).entries)
}

test applied_to_nothing {
  ""                                => ""
  "put\ta\t1\r\n"                   => "put\ta\t1\n"
  "put\t\t\n"                       => "put\t\t\n"
  "put\ta b\t1\t2 \n"               => "put\ta b\t1\t2 \n"
  "put\ta\t1\nput\ta\t2\n"          => "put\ta\t2\n"
  "put\ta\t1\ndel\ta\r\n"           => ""
  "del\ta\nput\tbb\t1\nput\ta\t2\n" => "put\ta\t2\nput\tbb\t1\n"
}

test "a bad line is refused, with its number" {
  line = each("", "put", "put\ta", "del", "del\ta\t1", "set\ta\t1", "put a 1")
  expect parse("del\tx\n{line}\n") fails BadLine { number: 2, problem: :not_a_change }
  expect parse("put\ta\t1\r\r\n") fails BadLine { number: 1, problem: :carriage_return }
  expect parse("del\tx\nput\ta\t1") fails BadLine { number: 2, problem: :unfinished }
}

fn plain_parse(text: [u8]) -> List<Change> {
  var changes = List<Change>()
  for ended in text.split_inclusive('\n') {
    number = changes.size + 1
    with_return = ended.strip_suffix("\n") else fail BadLine { number, problem: :unfinished }
    line = with_return.strip_suffix("\r") else with_return
    if line.has('\r') { fail BadLine { number, problem: :carriage_return } }
    changes.push(match line.split('\t').list() {
      ["put", key, _, ..] => Change { key, value: line[5 + key.size..] }
      ["del", key] => Change { key, value: none }
      else => fail BadLine { number, problem: :not_a_change }
    })
  }

  changes
}

const scraps = [
  "put\tkey\t", "\ndel\t", "\nput\t\t", "\r\nput\t", "\t", "\r", "\n", "0123456789abc",
]

test "a text is parsed as a plain loop would parse it" (good_count: u8, choices: List<u8>) {
  text = "put\t0123456789abc\tvalue\n".repeat(good_count % 8)
    + choices.map(choice => scraps[choice % 8]).join("")
    + each("", "\n")
  expected = plain_parse(text) catch bad {
    _ = parse(text) catch e {
      expect e == bad
      return
    }

    panic("a bad line was accepted")
  }

  expect parse(text) == expected
}

table Word | text: Str {
  blank    | ""
  a        | "a"
  b        | "b"
  c        | "c"
  aa       | "aa"
  ab       | "ab"
}

test "a merge agrees with a Map" (before: Map<Word, Word>, changes: List<(Word, Word?)>) {
  mode = each(Mode.all)
  var after = copy before, text = "", stored = List<Entry>()
  if mode == :replace { after.clear() }
  for (key, change) in changes {
    if change is some(value) {
      after[key] = value
      text.add("put\t{key.text}\t{value.text}\n")
    } else {
      _ = after.swap_remove(key)
      text.add("del\t{key.text}\n")
    }
  }

  for key, value in before {
    record = Record { key: key.text.bytes, value: value.text.bytes }
    stored.push(Entry { route: route_by_size(record.key), record })
  }

  batch = batch_of(text)
  merged = batch.merge(Span { start: 0, end: batch.size() }, stored, mode)
  lines = Word.all.filter_map(key => after.get(key).map(value => "put\t{key.text}\t{value.text}\n"))
  expect as_text(merged.entries) == lines.join("")
  expect merged.tally == Tally {
    added: after.count((key, _) => not before.has(key)),
    replaced: after.count((key, value) => before.has(key) and before.get(key) != value),
    deleted: before.count((key, _) => not after.has(key)),
  }
}

test "routes are sorted as a plain stable sort would" (seeds: List<u64>, shift: u8, copies: u8) {
  distinct = seeds.map(seed => Route((seed *% 0x9e37_79b9_7f4a_7c15) >> 1 >> (shift % 64)))
  routes = distinct.repeat(each(1, 2, 1 + copies % 40))
  expect sort_routes(routes)
    == List
      .filled_by(routes.size, index => Line { route: routes[index], index })
      .sorted_by(line => line.route)
}
