// A batch of changes, as text. Each line is "put", a key and a value, or "del" and a key, with tabs
// between them.
import ./bucket { Record }
import ./hashing { Route }
import ./input
import ./meaning { Pair }

// More routes than this in one place would be slow to sort by insertion.
const max_crowd = 32

pub table Problem | message: Str {
  not_a_change    | "expected put<TAB>KEY<TAB>VALUE or del<TAB>KEY"
  carriage_return | "a key or a value can't contain a carriage return"
  unfinished      | "the line has no ending, so the batch may have been cut short"
}

pub data BadLine { number: Int, problem: Problem }

// A key's new value, or none if it's deleted.
pub data Change { key: [u8], value: [u8]? }

pub spec fn keys_differ(changes: [Change]) -> Bool { changes.all_distinct(change => change.key) }

// Whether a key has this value after some changes whose keys all differ.
pub spec fn leaves(changes: [Change], pair: Pair, was_stored: Bool) -> Bool {
  (any change in changes { change.key == pair.key and change.value == pair.value })
    or (was_stored and every change in changes { change.key != pair.key })
}

data Line { route: Route, index: Size }

// `lines` has the index in `changes` of the last change to each key, in order of route, and then of
// key. A large batch is only ever in this form a few routes at a time (see intake.stet).
pub type Batch { changes: List<Change>, lines: List<Line> }

// Some neighboring changes, entries, parts or shards.
pub data Span { start: Size, end: Size } where start <= end

pub fn Span.only(at: Size) -> Span { Span { start: at, end: at + 1 } }

pub fn Span.size(self) -> Size { @end - @start }

pub data Entry { route: Route, record: Record }

// What a batch did. A change that left its key as it was isn't counted.
pub data Tally { added: Int = 0, replaced: Int = 0, deleted: Int = 0 }

pub data Merged { entries: List<Entry>, tally: Tally }

pub fn Tally.plus(self, other: Tally) -> Tally {
  Tally {
    added: @added + other.added,
    replaced: @replaced + other.replaced,
    deleted: @deleted + other.deleted,
  }
}

// Counts a change from one value to another, where none is an absent key.
pub fn Tally.count(edit self, before: [u8]?, after: [u8]?) {
  if before is none and after is not none { @added += 1 }
  if before is not none and after is none { @deleted += 1 }
  if before is some(old_value) and after is some(value) and old_value != value { @replaced += 1 }
}

// Returns each line's change.
pub simd fn parse(text: [u8]) -> List<Change> {
  whole = text[..text.find_last('\n').map(at => at + 1) else 0]
  has_returns = whole.has('\r')
  lines = input.lines_in(whole)
  var changes = List<Change>()
  changes.reserve_exact(lines.size)
  for i, line in lines {
    if has_returns and line.has('\r') { fail BadLine { number: i + 1, problem: :carriage_return } }
    changes.push(parse_change(line) else fail BadLine { number: i + 1, problem: :not_a_change })
  }

  if whole.size < text.size {
    fail BadLine { number: changes.size + 1, problem: :unfinished }
  }

  changes
}

// Takes changes in the order that they were given, and each one's route.
pub fn Batch.of(take changes: List<Change>, routes: [Route]) -> Batch {
  require routes.size == changes.size

  var lines = sort_routes(routes)

  // Of the changes to one key, the latest comes last, which is the one that's kept.
  var kept = 0, start = 0
  while start < lines.size {
    var end = start + 1
    while end < lines.size and lines[end].route == lines[start].route { end += 1 }
    if end > start + 1 { lines[start..end].sort_by(line => changes[line.index].key) }
    for i in start..end {
      if i + 1 < end and changes[lines[i].index].key == changes[lines[i + 1].index].key { continue }
      lines[kept] = lines[i]
      kept += 1
    }

    start = end
  }

  lines.truncate(kept)
  Batch { changes, lines }
}

// A stable sort. Routes are spread evenly, so one pass puts each very near its place, unless many
// are the same.
fn sort_routes(routes: [Route]) -> List<Line> {
  var lowest = Int.max_value(), highest = 0
  for route in routes {
    (lowest, highest) = (min(lowest, route), max(highest, route))
  }

  if routes.is_empty() { return [] }

  shift = max(u64(highest - lowest).bit_width() - u64(routes.size).bit_width() - 1, 0)
  var starts = List<u32>.filled(((highest - lowest) >> shift) + 2, 0)
  var is_crowded = u32.of(routes.size) is none
  for route in routes {
    if is_crowded { break }
    edit count = starts[((route - lowest) >> shift) + 1]
    count += 1
    is_crowded = count > max_crowd
  }

  if is_crowded {
    var lines = List.filled_by(routes.size, index => Line { route: routes[index], index })
    lines.sort_by_int(line => line.route)
    return lines
  }

  var total: u32 = 0
  for edit start in starts {
    total += start
    start = total
  }

  var lines = List.filled(routes.size, Line { route: 0, index: 0 })
  for index, route in routes {
    edit start = starts[(route - lowest) >> shift]
    lines[start] = Line { route, index }
    start += 1
  }

  for i in 1..lines.size {
    var at = i
    while at > 0 and lines[at - 1].route > lines[at].route {
      lines.swap(at - 1, at)
      at -= 1
    }
  }

  lines
}

inline fn parse_change(line: [u8]) -> Change? {
  if line.strip_prefix("put\t") is some(fields) {
    (key, some(value)) = fields.cut('\t') else return none
    return Change { key, value }
  }

  key = try line.strip_prefix("del\t")
  if key.has('\t') { none } else { Change { key, value: none } }
}

// Appends the line that stores a record.
pub fn write_put(edit out: List<u8>, record: Record) {
  out.extend("put\t")
  out.extend(record.key)
  out.push('\t')
  out.extend(record.value)
  out.push('\n')
}

pub fn Batch.size(self) -> Size { @lines.size }

// Returns how many changes have a lower route than this.
pub fn Batch.count_before(self, route: Route) -> Size {
  @lines.partition_point(line => line.route < route)
}

pub fn Batch.changes_in(self, span: Span) -> List<Change> {
  @lines[span.start..span.end].map(line => @changes[line.index])
}

// Applies some of the changes to the entries of a shard, which may be in any order. The entries
// that it returns are in order of route.
pub fn Batch.merge(self, span: Span, take stored: List<Entry>) -> Merged {
  claim result.entries.size == (old stored).size + result.tally.added - result.tally.deleted

  stored.sort_by_int(entry => entry.route)
  sort_ties_by_key(edit stored)

  var entries = List<Entry>(), tally = Tally {}, next = 0
  entries.reserve(stored.size + span.end - span.start)
  for line in @lines[span.start..span.end] {
    change = @changes[line.index]
    while next < stored.size
        and (stored[next].route, stored[next].record.key) < (line.route, change.key) {
      entries.push(stored[next])
      next += 1
    }

    is_stored = next < stored.size and stored[next].record.key == change.key
    if change.value is some(value) {
      entries.push(Entry { route: line.route, record: Record { key: change.key, value } })
      if not is_stored { tally.added += 1 }
      if is_stored and stored[next].record.value != value { tally.replaced += 1 }
    } else if is_stored {
      tally.deleted += 1
    }

    if is_stored { next += 1 }
  }

  entries.extend(stored[next..])
  Merged { entries, tally }
}

// Ties are very rare, so it's quicker to sort by route alone first.
fn sort_ties_by_key(edit entries: [Entry]) {
  if (every i in 1..entries.size { entries[i - 1].route != entries[i].route }) { return }
  entries.sort_by(entry => (entry.route, entry.record.key))
}
