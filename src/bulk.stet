// Rebuilds a shard that has too many changes to hold at once, as a first batch does. A census finds
// how many entries each part will have, which tells where `splitting.split_to_size` would make its
// first cuts. The stretches between those are then merged and built side by side.
import cores
import sorted
import ./batch { Entry, Merged, Span, Tally }
import ./hashing { Route }
import ./intake { Intake }
import ./piece
import ./sizes { Sizes }

const parts_per_job = 4

// With more cuts than this, it's quicker to sort a part than to select each one.
const max_cuts_per_part = 4

// The most that a part spends on the sizes of one key and its value.
const max_bytes_of_sizes = 16

// A shard's entries, in order of route, and the routes whose changes are its own.
pub data Bulk { stored: [Entry], lowest: Route, highest: Route, changes: read Intake }

// `starts` has the number of entries before each of the shard's parts, and in all. `byte_starts`
// sums the bytes of their keys and values in the same way, and may fall short for any part.
pub type Census {
  first_part: Size,
  starts: List<Size>,
  byte_starts: List<Int>,
  kinds: List<Kind>,
  pub readonly tally: Tally,
}

// In a plain part, each line adds a key to the shard, with a route of its own. The others have to
// be merged, after which some entries' routes may tie.
type Kind = plain | merged | tied

// The bytes of a part, and what it takes to get its entries in an order that can be cut into runs.
type LoadedPart =
  | unsorted(List<u8>)                    // Each line is an entry, in any order.
  | sorted(List<u8>)                      // Each line is an entry, in order of route.
  | unmerged(part: Size, List<List<u8>>)  // It has to be merged, which sorts it too.

data PartCount { count: Size, min_bytes: Int, kind: Kind }

pub fn Bulk.census(self) -> Census {
  (first, end) = (@changes.part_of(@lowest), @changes.part_of(@highest) + 1)
  jobs = List.filled_by((end - first).ceil_div(parts_per_job), job => {
    start = first + job * parts_per_job
    Span { start, end: min(start + parts_per_job, end) }
  })

  var census = Census {
    first_part: first,
    starts: [0],
    byte_starts: [0],
    kinds: [],
    tally: Tally {},
  }

  for (counts, tally) in cores.map(jobs, parts => @count(parts)) {
    census.tally = census.tally.plus(tally)
    for part in counts {
      census.starts.push(census.size() + part.count)
      census.byte_starts.push(census.byte_starts[census.kinds.size] + part.min_bytes)
      census.kinds.push(part.kind)
    }
  }

  census
}

// Only the parts that aren't plain, and any between them, have to be merged to be counted.
fn Bulk.count(self, parts: Span) -> (List<PartCount>, Tally) {
  is_plain = List.filled_by(parts.size(), i => @is_plain(parts.start + i))
  to_merge = Span {
    start: parts.start + (is_plain.find(false) else parts.size()),
    end: parts.start + (is_plain.find_last(false).map(i => i + 1) else parts.size()),
  }

  loaded = @changes.load(to_merge)
  var counts = List<PartCount>(), tally = Tally {}
  for part in parts.start..parts.end {
    if to_merge.start <= part < to_merge.end {
      Merged { entries, tally: more } = @merge(part, loaded[part - to_merge.start..][..1])
      has_ties = any i in 1..entries.size { entries[i - 1].route == entries[i].route }
      min_bytes = entries.sum(entry => entry.record.size())
      counts.push(PartCount {
        count: entries.size,
        min_bytes,
        kind: if has_ties { :tied } else { :merged },
      })

      tally = tally.plus(more)
    } else {
      count = @changes.count_in(Span.only(part))
      min_bytes = max(@changes.bytes_in(Span.only(part)) - count * max_bytes_of_sizes, 0)
      counts.push(PartCount { count, min_bytes, kind: :plain })
      tally.added += count
    }
  }

  (counts, tally)
}

fn Bulk.is_plain(self, part: Size) -> Bool {
  @changes.part_of(@lowest) < part < @changes.part_of(@highest)
    and @stored_in(part).is_empty()
    and @changes.has_only_distinct_puts(part)
}

fn Bulk.stored_in(self, part: Size) -> [Entry] {
  start = @stored.partition_point(entry => @changes.part_of(entry.route) < part)
  end = @stored.partition_point(entry => @changes.part_of(entry.route) <= part)
  @stored[start..end]
}

fn Bulk.merge(self, part: Size, loaded: [List<u8>]) -> Merged {
  changes = @changes.batch_of(loaded)
  own = Span {
    start: changes.count_before(@lowest),
    end: @highest.checked_add(1).map(route => changes.count_before(route)) else changes.size(),
  }

  changes.merge(own, copy @stored_in(part), @changes.mode)
}

// Passes on a stretch's entries in runs, which are its halves, or theirs, until they're within
// `limit`. A run's entries are in any order. Each part is decoded just before it's needed, so that
// it's still in the core's cache.
pub fn Bulk.each_run<E>(
  self,
  census: Census,
  stretch: Span,
  limit: Size,
  sizes: Sizes,
  use: fn(edit [Entry]) fails E,
) {
  runs = census.halve(stretch, limit, Int.max_value())
  edges = [stretch.start] + runs.map(run => run.end)
  (first, last) = (census.position_of(stretch.start), census.position_of(stretch.end - 1))
  loaded = @load(census, first, last, limit, sizes)

  // These are the entries from `start` on, of the parts before `next`.
  var entries = List<Entry>(), start = census.starts[first], next = first
  for run in runs {
    while start + entries.size < run.end {
      passed = min(run.start - start, entries.size)
      entries.remove_range(0, passed)
      start += passed

      @append_entries(loaded[next - first], census.starts[next], edges, edit entries)
      next += 1
      if start + entries.size != census.starts[next] { panic("the census is wrong") }
    }

    use(edit entries[run.start - start..run.end - start])
  }
}

// Appends a part's entries, whose numbers begin at `start`. At each of `edges`, those before it
// have lower routes than those after.
fn Bulk.append_entries(
  self,
  loaded: LoadedPart,
  start: Size,
  edges: [Size],
  edit entries: List<Entry>,
) {
  from self, loaded

  match loaded {
    :unsorted(lines) => {
      earlier_count = entries.size
      @changes.append_puts(lines, edit entries)
      cut_at(edges, edit entries[earlier_count..], start)
    }
    :sorted(lines) => @changes.append_puts(lines, edit entries)
    :unmerged(part, lines) => entries.append(@merge(part, lines).entries)
  }
}

// Loads the shard's parts from one position through another, for runs of up to `limit` entries.
fn Bulk.load(
  self,
  census: Census,
  first: Size,
  last: Size,
  limit: Size,
  sizes: Sizes,
) -> List<LoadedPart> {
  parts = Span { start: census.first_part + first, end: census.first_part + last + 1 }

  // A stretch is cut to size by its entries, but in a log any number of lines may have led to
  // those. If most of the lines leave nothing, they may not all fit in memory at once.
  if @changes.bytes_in(parts) > 2 * census.max_bytes_in(first, last) {
    return @load_merged(parts, sizes)
  }

  var loaded = List<LoadedPart>()
  for i, lines in take @changes.load(parts) {
    loaded.push(
      if census.is_quick_to_cut(first + i, limit) {
        :unsorted(lines)
      } else {
        :unmerged(parts.start + i, [lines])
      }
    )
  }

  loaded
}

// Merges some parts a few at a time. An entry borrows from its line, and would keep all of its
// part's lines in memory. So the entries are copied out, in order, as lines of their own.
fn Bulk.load_merged(self, parts: Span, sizes: Sizes) -> List<LoadedPart> {
  var merged = List<LoadedPart>()
  for few in @changes.divide(parts, sizes) {
    loaded = @changes.load(few)
    for i in 0..few.size() {
      merged.push(:sorted(piece.part_with(@merge(few.start + i, loaded[i..][..1]).entries)))
    }
  }

  merged
}

// Moves the entries that have lower routes ahead of each edge that falls among them, which is
// quicker than sorting them. Their numbers begin at `start`.
fn cut_at(edges: [Size], edit entries: [Entry], start: Size) {
  var done = 0
  for edge in edges[edges.partition_point(edge => edge <= start)..] {
    at = edge - start
    if at >= entries.size { return }
    sorted.select_nth(edit entries[done..], at - done, (a, b) => a.route < b.route)
    done = at
  }
}

fn Census.size(self) -> Size { @starts[@starts.size - 1] }

// Whether one of the shard's parts needs neither merging nor sorting, for runs of up to `limit`.
fn Census.is_quick_to_cut(self, position: Size, limit: Size) -> Bool {
  @kinds[position] == :plain
    and @starts[position + 1] - @starts[position] <= max_cuts_per_part * limit
}

// Which of the shard's parts has an entry.
fn Census.position_of(self, entry: Size) -> Size {
  @starts.partition_point(start => start <= entry) - 1
}

// The bytes of the parts that are wholly in a stretch, which has at least that many.
fn Census.min_bytes_in(self, stretch: Span) -> Int {
  first = @starts.partition_point(start => start < stretch.start)
  max(@byte_starts[@position_of(stretch.end)] - @byte_starts[first], 0)
}

// The most that the entries would take up as lines, from one of the shard's parts through another.
fn Census.max_bytes_in(self, first: Size, last: Size) -> Int {
  count = @starts[last + 1] - @starts[first]
  @byte_starts[last + 1] - @byte_starts[first] + count * max_bytes_of_sizes
}

// Halves the entries until each stretch has at most `limit`, and isn't known to have more bytes
// than `byte_limit`. Neither is less than a shard may have.
pub fn Census.stretches(self, limit: Size, byte_limit: Int) -> List<Span> {
  if @size() == 0 { [] } else { @halve(Span { start: 0, end: @size() }, limit, byte_limit) }
}

// A cut can't part keys whose routes tie, so one that might is left to `split_to_size`.
fn Census.halve(self, stretch: Span, limit: Size, byte_limit: Int) -> List<Span> {
  fits = stretch.size() <= limit and @min_bytes_in(stretch) <= byte_limit
  middle = stretch.start + stretch.size() / 2
  if fits or stretch.size() == 1 or @kinds[@position_of(middle)] == :tied { return [stretch] }
  @halve(Span { ..stretch, end: middle }, limit, byte_limit)
    + @halve(Span { ..stretch, start: middle }, limit, byte_limit)
}
