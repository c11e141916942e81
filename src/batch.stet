// A batch of changes, as text. Each line is "put", a key and a value, or "del" and a key, with tabs
// between them. The lines that may frame it are left to frame.stet.
part proofs/batch

import ./bucket { Record }
import ./hashing { Hasher, Route }
import ./input
import ./meaning { Pair }
import ./proofs/counting

// More routes than this in one place would be slow to sort by insertion.
const max_crowd = 32

pub table Problem | message: Str {
  not_a_change    | "expected put<TAB>KEY<TAB>VALUE or del<TAB>KEY"
  carriage_return | "a key or a value can't contain a carriage return"
  unfinished      | "the line has no ending, so the batch may have been cut short"
  no_end          | "expected end, so the batch may have been cut short"
  no_lines        | "expected begin or a change, so the batch may have been cut short"
}

pub data BadLine { number: Int, problem: Problem }

// A key's new value, or none if it's deleted.
pub data Change { key: [u8], value: [u8]? }

pub spec fn keys_differ(changes: [Change]) -> Bool { changes.all_distinct(change => change.key) }

// Whether a key has this value after some changes whose keys all differ.
pub spec fn leaves(changes: [Change], pair: Pair, was_stored: Bool) -> Bool {
  (any change in changes { change.key == pair.key and change.value == pair.value })
    or (was_stored and every change in changes { change.key != pair.key })
}

// `after` has just the pairs that the changes leave of `before`.
pub spec fn are_left(after: [Pair], before: [Pair], changes: [Change]) -> Bool {
  every pair: Pair { after.has(pair) == leaves(changes, pair, before.has(pair)) }
}

// What a batch does to the keys that it doesn't mention: an update keeps them, and a replacement
// deletes them.
pub type Mode = update | replace

// What a batch's changes are applied to.
pub spec fn base<T: Exact>(stored: [T], mode: Mode) -> List<T> {
  if mode == :replace { [] } else { stored }
}

data Line { route: Route, index: Size }

// `lines` has the index in `changes` of the last change to each key, in order of route, and then of
// key. A large batch is only ever in this form a few routes at a time (see intake.stet).
pub type Batch { changes: List<Change>, lines: List<Line> }
  claim every line in @lines { line.index < @changes.size }
  claim are_distinct(@lines, @changes)

pub spec fn Batch.all(self) -> List<Change> { @lines.map(line => @changes[line.index]) }

pub spec fn Batch.is_routed(self, hasher: Hasher) -> Bool {
  lines_are_routed(@lines, @changes, hasher)
}

pub spec fn routes_follow_keys(changes: [Change], routes: [Route]) -> Bool {
  routes.size == changes.size and every i, change in changes {
    every j, other in changes { change.key != other.key or routes[i] == routes[j] }
  }
}

// No later change is to the same key.
pub spec fn is_latest(changes: [Change], index: Int) -> Bool {
  0 <= index < changes.size
    and every later in index + 1..changes.size { changes[later].key != changes[index].key }
}

pub spec fn are_latest(kept: [Change], given: [Change]) -> Bool {
  keys_differ(kept)
    and (every change in kept {
      any i in 0..given.size { is_latest(given, i) and given[i] == change }
    })
    and every i, change in given {
      if is_latest(given, i) { kept.has(change) }
    }
}

// Some neighboring changes, entries, parts or shards.
pub data Span { start: Size, end: Size } where start <= end

pub fn Span.only(at: Size) -> Span { Span { start: at, end: at + 1 } }

pub fn Span.size(self) -> Size { @end - @start }

pub data Entry { route: Route, record: Record }

pub spec fn pairs(entries: [Entry]) -> List<Pair> { entries.map(entry => entry.record.pair()) }

// No key comes twice, and each has its own route.
pub spec fn are_sound(entries: [Entry], hasher: Hasher) -> Bool {
  entries.all_distinct(entry => entry.record.key)
    and every entry in entries { entry.route == hasher.route_of(entry.record.key) }
}

pub spec fn are_in_order(entries: [Entry]) -> Bool { entries.sorted((a, b) => a.route < b.route) }

// What a batch did. A change that left its key as it was isn't counted.
pub data Tally { added: Int = 0, replaced: Int = 0, deleted: Int = 0 }

pub data Merged { entries: List<Entry>, tally: Tally }

pub fn Tally.plus(self, other: Tally) -> Tally {
  Tally {
    added: @added + other.added,
    replaced: @replaced + other.replaced,
    deleted: @deleted + other.deleted,
  }
}

// Counts a change from one value to another, where none is an absent key.
pub fn Tally.count(edit self, before: [u8]?, after: [u8]?) {
  if before is none and after is not none { @added += 1 }
  if before is not none and after is none { @deleted += 1 }
  if before is some(old_value) and after is some(value) and old_value != value { @replaced += 1 }
}

// Returns each line's change.
pub simd fn parse(text: [u8]) -> List<Change> {
  whole = text[..text.find_last('\n').map(at => at + 1) else 0]
  has_returns = whole.has('\r')
  lines = input.lines_in(whole)
  var changes = List<Change>()
  changes.reserve_exact(lines.size)
  for i, line in lines {
    if has_returns and line.has('\r') { fail BadLine { number: i + 1, problem: :carriage_return } }
    changes.push(parse_change(line) else fail BadLine { number: i + 1, problem: :not_a_change })
  }

  if whole.size < text.size {
    fail BadLine { number: changes.size + 1, problem: :unfinished }
  }

  changes
}

// Takes changes in the order that they were given, and each one's route.
pub fn Batch.of(take changes: List<Change>, routes: [Route]) -> Batch {
  require routes.size == changes.size
  claim every line in result.lines { routes.get(line.index) == line.route }
  claim result.changes == old changes

  // It has the last change that was given for each key, and no others.
  claim if routes_follow_keys(old changes, routes) { are_latest(result.all(), old changes) }

  var lines = sort_routes(routes)
  sort_ties(edit lines, changes, routes)
  keep_latest(edit lines, changes, routes)
  Batch { changes, lines }
}

// Puts lines that have the same route in order of key.
inline fn sort_ties(edit lines: [Line], changes: [Change], routes: [Route]) {
  proved require changes.size == routes.size, are_numbered(lines, routes), are_by_route(lines)
  claim every line in lines { routes.get(line.index) == line.route }
  claim are_by_key(lines, changes)

  var start = 0
  while start < lines.size {
    invariant 0 <= start <= lines.size and lines[start..] == (old lines)[start..]
    invariant every i, line in lines {
      line.route == (old lines)[i].route and routes.get(line.index) == line.route
    }

    invariant start == 0 or start == lines.size or lines[start - 1].route < lines[start].route

    // The runs before this one are in order.
    invariant are_by_key(lines[..start], changes)

    var end = start + 1
    while end < lines.size and lines[end].route == lines[start].route { end += 1 }
    if end > start + 1 { sort_by_key(edit lines[start..end], changes) }
    start = end
  }
}

fn sort_by_key(edit lines: [Line], changes: [Change]) {
  proved require every line in lines { line.index < changes.size and line.route == lines[0].route }
  proved require lines.sorted((a, b) => a.index <= b.index)
  claim every line in lines { (old lines).has(line) }
  claim are_by_key(lines, changes)

  lines.sort_by(line => changes[line.index].key)
}

// Of the changes to one key, the latest comes last, which is the one that's kept.
inline fn keep_latest(edit lines: List<Line>, changes: [Change], routes: [Route]) {
  proved require lines.size == changes.size == routes.size, are_by_key(lines, changes)
  proved require every line in lines { routes.get(line.index) == line.route }
  claim every line in lines { routes.get(line.index) == line.route }
  claim are_distinct(lines, changes)
  claim if routes_follow_keys(changes, routes) {
    (every line in lines { is_latest(changes, line.index) }) and every index in 0..changes.size {
      if is_latest(changes, index) {
        any line in lines { line.index == index }
      }
    }
  }

  spec all = lines
  var kept = 0
  for i in 0..lines.size {
    invariant 0 <= kept <= i and lines.size == all.size and lines[i..] == all[i..]
    invariant lines[..kept] == last_lines(all, changes, i)

    line = lines[i]
    if lines.get(i + 1) is some(next)
        and next.route == line.route
        and changes[next.index].key == changes[line.index].key {
      continue
    }

    lines[kept] = line
    kept += 1
  }

  lines.truncate(kept)
  proof last_lines_are_distinct(all, changes, all.size)
  prove every i, line in all {
    if routes_follow_keys(changes, routes) {
      ends_run(all, changes, i) == is_latest(changes, line.index)
    }
  } by {
    if routes_follow_keys(changes, routes) { latest_ends_run(all, changes, routes, i) }
  }

  prove every index in 0..changes.size {
    any line in all { line.index == index }
  } by {
    every_index_has_line(all, changes, routes, index)
  }
}

// A stable sort. Routes are spread evenly, so one pass puts each very near its place, unless many
// are the same.
fn sort_routes(routes: [Route]) -> List<Line> {
  claim are_numbered(result, routes) and are_by_route(result)

  var lines = roughly_sorted(routes) else {
    var all = List.filled_by(routes.size, index => Line { route: routes[index], index })
    all.sort_by_int(line => line.route)
    return all
  }

  for i in 1..lines.size {
    var at = i
    while at > 0 and lines[at - 1].route > lines[at].route {
      invariant every later in 0..i + 1 {
        every earlier in 0..later { later == at or lines[earlier].route <= lines[later].route }
      }

      lines.swap(at - 1, at)
      at -= 1
    }
  }

  lines
}

// Sorts routes into equal ranges, or returns none if one of those is crowded.
inline fn roughly_sorted(routes: [Route]) -> List<Line>? {
  claim if result is some(lines) { are_numbered(lines, routes) }

  var lowest = Int.max_value(), highest = 0
  for route in routes {
    (lowest, highest) = (min(lowest, route), max(highest, route))
  }

  if routes.is_empty() or u32.of(routes.size) is none { return none }

  shift = max(u64(highest - lowest).bit_width() - u64(routes.size).bit_width() - 1, 0)
  spec ranges = ranges_of(routes, lowest, shift)
  var starts = try range_starts(routes, lowest, shift, ((highest - lowest) >> shift) + 1)
  var lines = List.filled(routes.size, Line { route: 0, index: 0 })
  for index, route in routes {
    invariant every range, start in starts {
      start == counting.start_of(ranges, range) + counting.seen_in(ranges, index, range)
    }

    invariant are_placed(lines, routes, ranges, index)

    edit start = starts[(route - lowest) >> shift]
    prove every earlier in 0..index { counting.stable_place(ranges, earlier) != start } by {
      counting.stable_places_differ(ranges, earlier, index)
    }

    lines[start] = Line { route, index }
    start += 1
  }

  proof placed_are_numbered(lines, routes, ranges)
  lines
}

// Returns how many routes are before each range, or none if one of those is crowded.
inline fn range_starts(routes: [Route], lowest: Route, shift: Size, count: Size) -> List<u32>? {
  proved require every route in routes { lowest <= route }
  spec ranges = ranges_of(routes, lowest, shift)
  claim if result is some(starts) {
    every range, start in starts { start == counting.start_of(ranges, range) }
  }

  var starts = List<u32>.filled(count + 1, 0)
  for i, route in routes {
    invariant every range, seen in starts { seen == counting.seen_in(ranges, i, range - 1) }

    edit seen = starts[((route - lowest) >> shift) + 1]
    seen += 1
    if seen > max_crowd { return none }
  }

  var total: u32 = 0
  for range, edit start in starts {
    invariant total == counting.start_of(ranges, range - 1)
    invariant every other in 0..starts.size {
      starts[other]
        == if other < range {
          counting.start_of(ranges, other)
        } else {
          counting.seen_in(ranges, ranges.size, other - 1)
        }
    }

    total += start
    start = total
  }

  starts
}

inline fn parse_change(line: [u8]) -> Change? {
  if line.strip_prefix("put\t") is some(fields) {
    (key, some(value)) = fields.cut('\t') else return none
    return Change { key, value }
  }

  key = try line.strip_prefix("del\t")
  if key.has('\t') { none } else { Change { key, value: none } }
}

// Appends the line that stores a record.
pub fn write_put(edit out: List<u8>, record: Record) {
  out.extend("put\t")
  out.extend(record.key)
  out.push('\t')
  out.extend(record.value)
  out.push('\n')
}

pub fn write_change(edit out: List<u8>, change: Change) {
  if change.value is some(value) {
    return write_put(edit out, Record { key: change.key, value })
  }

  out.extend("del\t")
  out.extend(change.key)
  out.push('\n')
}

pub fn Batch.size(self) -> Size { @lines.size }

pub spec fn Batch.routes(self) -> List<Route> { @lines.map(line => line.route) }

// Returns how many changes have a lower route than this.
pub fn Batch.count_before(self, route: Route) -> Size {
  claim result <= @size()
  claim every i, other in @routes() { (i < result) == (other < route) }

  @lines.partition_point(line => line.route < route)
}

pub fn Batch.changes_in(self, span: Span) -> List<Change> {
  claim span.end <= @size() and result == @all()[span.start..span.end]
  claim every hasher: Hasher {
    if @is_routed(hasher) { keys_differ(result) }
  }

  @lines[span.start..span.end].map(line => @changes[line.index])
}

// Applies some of the changes to the entries of a shard, which may be in any order. The entries
// that it returns are in order of route.
pub fn Batch.merge(self, span: Span, take stored: List<Entry>, mode: Mode) -> Merged {
  require span.end <= @lines.size
  claim result.entries.size == (old stored).size + result.tally.added - result.tally.deleted

  // Each key that's changed has its new value or is gone. Every other key is as it was after an
  // update, and is gone after a replacement.
  claim every hasher: Hasher {
    if @is_routed(hasher) and are_sound(old stored, hasher) {
      are_sound(result.entries, hasher)
        and are_in_order(result.entries)
        and are_left(
          pairs(result.entries),
          base(pairs(old stored), mode),
          @all()[span.start..span.end],
        )
    }
  }

  // Callers keep the shard as it is if nothing was counted.
  claim if result.tally == Tally {} { are_left(pairs(result.entries), pairs(old stored), []) }

  spec given = stored
  sort_entries(edit stored)
  lines = @lines[span.start..span.end]
  done = merge_sorted(stored, lines, @changes, mode)
  proof same_pairs(stored, given)
  prove @all()[span.start..span.end] == changes_of(lines, @changes)
  prove every hasher: Hasher {
    if @is_routed(hasher) and are_sound(given, hasher) {
      are_sound(done.entries, hasher)
        and are_in_order(done.entries)
        and are_left(pairs(done.entries), base(pairs(stored), mode), changes_of(lines, @changes))
    }
  } by {
    merge_is_right(base(stored, mode), lines, @changes, hasher)
  }

  done
}

// Whatever a shard had, a replacement leaves just what the same changes would in a new table.
pub proof fn replacement_is_as_new(
  changes: Batch,
  span: Span,
  stored: List<Entry>,
  hasher: Hasher,
) {
  require span.end <= changes.size(), changes.is_routed(hasher), are_sound(stored, hasher)
  claim every pair: Pair {
    pairs(changes.merge(span, stored, :replace).entries).has(pair)
      == pairs(changes.merge(span, [], :update).entries).has(pair)
  }
}

inline fn merge_sorted(stored: [Entry], lines: [Line], changes: [Change], mode: Mode) -> Merged {
  from stored, changes
  claim result.entries == merged(base(stored, mode), lines, changes)
  claim result.entries.size == stored.size + result.tally.added - result.tally.deleted
  claim if result.tally == Tally {} { pairs(result.entries) == pairs(stored) }

  var entries = List<Entry>(), tally = Tally {}, next = 0
  entries.reserve(stored.size + lines.size)
  for i, line in lines {
    // What's done and what's left make up the whole merge.
    invariant entries + merged(base(stored[next..], mode), lines[i..], changes)
      == merged(base(stored, mode), lines, changes)
    invariant if tally == Tally {} { pairs(entries) == pairs(stored)[..next] }

    change = changes[line.index]
    while next < stored.size
        and (stored[next].route, stored[next].record.key) < (line.route, change.key) {
      invariant 0 <= next <= stored.size and entries.size == next + tally.added - tally.deleted
      invariant entries + merged(base(stored[next..], mode), lines[i..], changes)
        == merged(base(stored, mode), lines, changes)
      invariant if tally == Tally {} { pairs(entries) == pairs(stored)[..next] }

      if mode == :update { entries.push(stored[next]) } else { tally.deleted += 1 }
      next += 1
    }

    is_stored = next < stored.size and stored[next].record.key == change.key
    if change.value is some(value) {
      entries.push(Entry { route: line.route, record: Record { key: change.key, value } })
      if not is_stored { tally.added += 1 }
      if is_stored and stored[next].record.value != value { tally.replaced += 1 }
    } else if is_stored {
      tally.deleted += 1
    }

    if is_stored { next += 1 }
  }

  if mode == :update { entries.extend(stored[next..]) } else { tally.deleted += stored.size - next }
  Merged { entries, tally }
}

// Sorts by route and then by key. Ties are very rare, so it's quicker to try route alone first.
pub fn sort_entries(edit entries: [Entry]) {
  claim is_permutation(entries, old entries) and entries_are_by_key(entries)

  entries.sort_by_int(entry => entry.route)
  if (every i in 1..entries.size { entries[i - 1].route != entries[i].route }) { return }

  entries.sort_by(entry => (entry.route, entry.record.key))
}
