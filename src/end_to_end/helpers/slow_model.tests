// A slow model of a table's records, and the lines of batches. It shares no code with the program.

// The slow model of a table's records. The key k7 is the number 7.
pub type Records = Map<Int, Text>

// A key's new value, or none if it's deleted.
pub data Change { key: Int, value: Text? }

// The same change to each of the keys from k`first` up to k`end`.
pub fn changes_to(first: Int, end: Int, value: Text?) -> List<Change> {
  List.filled_by(end - first, n => Change { key: first + n, value })
}

fn Change.line(self) -> Text {
  if @value is some(value) { "put\tk{@key}\t{value}\n" } else { "del\tk{@key}\n" }
}

pub fn lines_for(changes: [Change]) -> List<Text> { changes.map(change => change.line()) }

pub fn puts(first: Int, end: Int, value: Str = "v") -> List<Text> {
  lines_for(changes_to(first, end, value))
}

pub fn dels(first: Int, end: Int) -> List<Text> { lines_for(changes_to(first, end, none)) }

// Makes changes to a model, and returns the lines that make them to a table.
pub fn follow(edit model: Records, changes: [Change]) -> List<Text> {
  for change in changes {
    if change.value is some(value) {
      model[change.key] = value
    } else {
      _ = model.swap_remove(change.key)
    }
  }

  lines_for(changes)
}

// The lines that turn one set of records into another.
pub fn lines_between(before: Records, after: Records) -> List<Text> {
  keys =
    Set.of(after.keys() + before.keys()).keys().filter(key => before.get(key) != after.get(key))
  lines_for(keys.map(key => Change { key, value: after.get(key) }))
}

// The lines that `dump` should print.
pub fn lines_of(records: Records) -> List<Text> { lines_between(Records(), records) }

// The input that asks `lookup` for the keys from k0 up to k`end`.
pub fn keys_up_to(end: Int) -> Text { List.filled_by(end, key => "k{key}\n").join("") }

// What it should answer.
pub fn answers_up_to(end: Int, records: Records) -> Text {
  List
    .filled_by(end, key => records.get(key).map(value => "found\t{value}\n") else "absent\n")
    .join("")
}

pub type KeyNumber = Int where 0 <= it < 24

pub type WideKey = Int where 0 <= it < 200

// A change to some neighboring keys: the first, how many, and a choice of value.
pub type Run = put(WideKey, WideKey, u8) | del(WideKey, WideKey)
pub type FewRuns = List<Run> where it.size <= 3

// The values are shorter than `size_limit`. With a low one, a key often gets the value that it has.
pub fn changes_in(runs: [Run], size_limit: u8 = 3) -> List<Change> {
  runs.flat_map(run => match run {
    :put(first, count, size) => changes_to(first, first + count, "x".repeat(size % size_limit))
    :del(first, count) => changes_to(first, first + count, none)
  })
}

// The start of the report for a batch that takes a table from one Map to another.
pub fn plain_report(edition: Int, before: Records, after: Records) -> List<Text> {
  if before == after { return ["edition {edition} is unchanged"] }
  added = after.count((key, _) => not before.has(key))
  replaced = after.count((key, value) => before.has(key) and before.get(key) != value)
  deleted = before.count((key, _) => not after.has(key))
  ["published edition {edition + 1}", "keys: {added} added, {replaced} replaced, {deleted} deleted"]
}
