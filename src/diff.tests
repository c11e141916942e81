import ./bucket { Record }

// Keys of one length tie, which real routes almost never do.
const keys: List<Text> = ["", "a", "b", "c", "aa", "ab", "abc"]

// Each key's value, or none if it's absent.
type Values = [Bool?; 7]

fn value_of(choice: Bool) -> [u8] {
  if choice { "yes" } else { "" }
}

fn entries_of(values: Values) -> List<Entry> {
  var entries = List<Entry>()
  for i, key in keys {
    choice = values[i] else continue
    entries.push(Entry { route: key.size, record: Record { key, value: value_of(choice) } })
  }

  entries
}

test "there's a change for just the keys that differ, even if their routes tie" (
  before: Values,
  after: Values,
) {
  var expected = List<Change>()
  for i, key in keys {
    if before[i] != after[i] {
      expected.push(Change { key, value: after[i].map(choice => value_of(choice)) })
    }
  }

  expect changes_between(entries_of(before), entries_of(after)) == expected
}
