// A batch of changes, as text. Each line is "put", a key and a value, or "del" and a key, with tabs
// between them.
import parallel
import ./bucket { Record }
import ./hashing { Route }

pub table Problem | message: Str {
  not_a_change    | "expected put<TAB>KEY<TAB>VALUE or del<TAB>KEY"
  carriage_return | "a key or a value can't contain a carriage return"
  unfinished      | "the line has no ending, so the batch may have been cut short"
}

pub data BadLine { number: Int, problem: Problem }

// A key's new value, or none if it's deleted.
pub data Change { key: [u8], value: [u8]? }

// A line is kept as its offset, which is much smaller than a Change, since a first batch has a line
// for every key in the table.
data Line { route: Route, at: Size }

// The last change to each key, in order of route, and then of key.
pub type Batch { text: [u8], lines: List<Line> }

// Some neighboring changes in a batch.
pub data Span { start: Size, end: Size } where start <= end

pub data Entry { route: Route, record: Record }

// What a batch did. A change that left its key as it was isn't counted.
pub data Tally { added: Int = 0, replaced: Int = 0, deleted: Int = 0 }

pub data Merged { entries: List<Entry>, tally: Tally }

pub fn Tally.plus(self, other: Tally) -> Tally {
  Tally {
    added: @added + other.added,
    replaced: @replaced + other.replaced,
    deleted: @deleted + other.deleted,
  }
}

// Counts a change from one value to another, where none is an absent key.
pub fn Tally.count(edit self, before: [u8]?, after: [u8]?) {
  if before is none and after is not none { @added += 1 }
  if before is not none and after is none { @deleted += 1 }
  if before is some(old_value) and after is some(value) and old_value != value { @replaced += 1 }
}

pub fn Batch.parse(text: [u8], route_of: fn([u8]) -> Route) -> Batch {
  from text

  var lines = List<Line>(), at: Size = 0
  while at < text.size {
    number = lines.size + 1
    size = text[at..].find('\n') else fail BadLine { number, problem: :unfinished }
    line = without_ending(text[at..][..size])
    if line.has('\r') { fail BadLine { number, problem: :carriage_return } }
    change = parse_change(line) else fail BadLine { number, problem: :not_a_change }
    lines.push(Line { route: route_of(change.key), at })
    at += size + 1
  }

  // Of the changes to one key, the latest comes first, which is the one that's kept.
  parallel.sort_with(edit lines, (a, b) => {
    if a.route != b.route { return a.route < b.route }
    (change_at(text, a.at).key, b.at) < (change_at(text, b.at).key, a.at)
  })

  var kept = 0
  for i in 0..lines.size {
    if kept > 0 and is_same_key(text, lines[kept - 1], lines[i]) { continue }
    lines[kept] = lines[i]
    kept += 1
  }

  lines.truncate(kept)
  Batch { text, lines }
}

fn is_same_key(text: [u8], a: Line, b: Line) -> Bool {
  a.route == b.route and change_at(text, a.at).key == change_at(text, b.at).key
}

// Takes the CR of a CR LF off a line that has lost its LF.
pub fn without_ending(line: [u8]) -> [u8] { line.strip_suffix("\r") else line }

fn parse_change(line: [u8]) -> Change? {
  if line.strip_prefix("put\t") is some(fields) {
    (key, some(value)) = fields.cut('\t') else return none
    return Change { key, value }
  }

  key = try line.strip_prefix("del\t")
  if key.has('\t') { none } else { Change { key, value: none } }
}

fn change_at(text: [u8], at: Size) -> Change {
  parse_change(without_ending(text[at..].cut('\n').0)) else panic("the line was checked")
}

// Appends the line that stores a record.
pub fn write_put(edit out: List<u8>, record: Record) {
  out.extend("put\t")
  out.extend(record.key)
  out.push('\t')
  out.extend(record.value)
  out.push('\n')
}

pub fn Batch.size(self) -> Size { @lines.size }

// Returns how many changes have a lower route than this.
pub fn Batch.count_before(self, route: Route) -> Size {
  @lines.partition_point(line => line.route < route)
}

pub fn Batch.changes(self, span: Span) -> List<Change> {
  @lines[span.start..span.end].map(line => change_at(@text, line.at))
}

// Applies some of the changes to the entries of a shard, which may be in any order. The entries
// that it returns are in order of route.
pub fn Batch.merge(self, span: Span, take stored: List<Entry>) -> Merged {
  claim result.entries.size == (old stored).size + result.tally.added - result.tally.deleted

  stored.sort_by_int(entry => entry.route)
  sort_ties_by_key(edit stored)

  var entries = List<Entry>(), tally = Tally {}, next = 0
  entries.reserve(stored.size + span.end - span.start)
  for line in @lines[span.start..span.end] {
    change = change_at(@text, line.at)
    while next < stored.size
        and (stored[next].route, stored[next].record.key) < (line.route, change.key) {
      entries.push(stored[next])
      next += 1
    }

    is_stored = next < stored.size and stored[next].record.key == change.key
    if change.value is some(value) {
      entries.push(Entry { route: line.route, record: Record { key: change.key, value } })
      if not is_stored { tally.added += 1 }
      if is_stored and stored[next].record.value != value { tally.replaced += 1 }
    } else if is_stored {
      tally.deleted += 1
    }

    if is_stored { next += 1 }
  }

  entries.extend(stored[next..])
  Merged { entries, tally }
}

// Ties are very rare, so it's quicker to sort by route alone first.
fn sort_ties_by_key(edit entries: [Entry]) {
  if (every i in 1..entries.size { entries[i - 1].route != entries[i].route }) { return }
  entries.sort_by(entry => (entry.route, entry.record.key))
}
