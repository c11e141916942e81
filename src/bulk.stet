// Rebuilds a shard that has too many changes to hold at once, as a first batch does. A census finds
// how many entries each part will have, which tells where `splitting.split_to_size` would make its
// first cuts. The stretches between those are then merged and built side by side.
import cores
import sorted
import ./batch { Entry, Merged, Span, Tally }
import ./hashing { Route }
import ./intake { Intake }
import ./piece
import ./sizes { Sizes }

const parts_per_job = 4

// With more cuts than this, it's quicker to sort a part than to select each one.
const max_cuts_per_part = 4

// The most that a part spends on the sizes of one key and its value.
const max_bytes_of_sizes = 16

// A shard's entries, in order of route, and the routes whose changes are its own.
pub data Bulk { stored: [Entry], lowest: Route, highest: Route, changes: read Intake }

// `starts` has the number of entries before each of the shard's parts, and in all. `byte_starts`
// sums the bytes of their keys and values in the same way, and may fall short for any part.
pub type Census {
  first_part: Size,
  starts: List<Size>,
  byte_starts: List<Int>,
  kinds: List<Kind>,
  pub readonly tally: Tally,
}

// In a plain part, each line adds a key to the shard, with a route of its own. The others have to
// be merged, after which some entries' routes may tie.
type Kind = plain | merged | tied

data PartCount { count: Size, min_bytes: Int, kind: Kind }

pub fn Bulk.census(self) -> Census {
  (first, end) = (@changes.part_of(@lowest), @changes.part_of(@highest) + 1)
  jobs = List.filled_by((end - first).ceil_div(parts_per_job), job => {
    start = first + job * parts_per_job
    Span { start, end: min(start + parts_per_job, end) }
  })

  var census = Census {
    first_part: first,
    starts: [0],
    byte_starts: [0],
    kinds: [],
    tally: Tally {},
  }

  for (counts, tally) in cores.map(jobs, parts => @count(parts)) {
    census.tally = census.tally.plus(tally)
    for part in counts {
      census.starts.push(census.size() + part.count)
      census.byte_starts.push(census.byte_starts[census.kinds.size] + part.min_bytes)
      census.kinds.push(part.kind)
    }
  }

  census
}

// Only the parts that aren't plain, and any between them, have to be merged to be counted.
fn Bulk.count(self, parts: Span) -> (List<PartCount>, Tally) {
  is_plain = List.filled_by(parts.size(), i => @is_plain(parts.start + i))
  to_merge = Span {
    start: parts.start + (is_plain.find(false) else parts.size()),
    end: parts.start + (is_plain.find_last(false).map(i => i + 1) else parts.size()),
  }

  loaded = @changes.load(to_merge)
  var counts = List<PartCount>(), tally = Tally {}
  for part in parts.start..parts.end {
    if to_merge.start <= part < to_merge.end {
      Merged { entries, tally: more } = @merge(part, loaded[part - to_merge.start..][..1])
      has_ties = any i in 1..entries.size { entries[i - 1].route == entries[i].route }
      min_bytes = entries.sum(entry => entry.record.size())
      counts.push(PartCount {
        count: entries.size,
        min_bytes,
        kind: if has_ties { :tied } else { :merged },
      })

      tally = tally.plus(more)
    } else {
      count = @changes.count_in(Span.only(part))
      min_bytes = max(@changes.bytes_in(Span.only(part)) - count * max_bytes_of_sizes, 0)
      counts.push(PartCount { count, min_bytes, kind: :plain })
      tally.added += count
    }
  }

  (counts, tally)
}

fn Bulk.is_plain(self, part: Size) -> Bool {
  @changes.part_of(@lowest) < part < @changes.part_of(@highest)
    and @stored_in(part).is_empty()
    and @changes.has_only_distinct_puts(part)
}

fn Bulk.stored_in(self, part: Size) -> [Entry] {
  start = @stored.partition_point(entry => @changes.part_of(entry.route) < part)
  end = @stored.partition_point(entry => @changes.part_of(entry.route) <= part)
  @stored[start..end]
}

fn Bulk.merge(self, part: Size, loaded: [List<u8>]) -> Merged {
  changes = @changes.batch_of(loaded)
  own = Span {
    start: changes.count_before(@lowest),
    end: @highest.checked_add(1).map(route => changes.count_before(route)) else changes.size(),
  }

  changes.merge(own, copy @stored_in(part), @changes.mode)
}

// Passes on a stretch's entries in runs, which are its halves, or theirs, until they're within
// `limit`. A run's entries are in any order. Each part is decoded just before it's needed, so that
// it's still in the core's cache.
pub fn Bulk.each_run<E>(
  self,
  census: Census,
  stretch: Span,
  limit: Size,
  sizes: Sizes,
  use: fn(edit [Entry]) fails E,
) {
  (first, last) = (census.position_of(stretch.start), census.position_of(stretch.end - 1))
  parts = Span { start: census.first_part + first, end: census.first_part + last + 1 }

  // A stretch is cut to size by its entries, and any number of lines may have led to those.
  is_merged_first = @changes.bytes_in(parts) > 2 * census.max_bytes_in(first, last)
  loaded = if is_merged_first { @load_merged(parts, sizes) } else { @changes.load(parts) }

  // These are the entries from `start` on, of the parts before `next`.
  var entries = List<Entry>(), start = census.starts[first], next = first, is_sorted = true
  for run in census.halve(stretch, limit, Int.max_value()) {
    while start + entries.size < run.end {
      passed = min(run.start - start, entries.size)
      entries.remove_range(0, passed)
      start += passed

      is_sorted = is_merged_first
        or census.kinds[next] != :plain
        or census.starts[next + 1] - census.starts[next] > max_cuts_per_part * limit
      if is_merged_first {
        @changes.append_puts(loaded[next - first], edit entries)
      } else if is_sorted {
        entries.append(@merge(census.first_part + next, loaded[next - first..][..1]).entries)
      } else {
        @changes.append_puts(loaded[next - first], edit entries)
        if next == first { cut(edit entries, stretch.start - start) }
      }

      next += 1
      if start + entries.size != census.starts[next] { panic("the census is wrong") }
    }

    if not is_sorted {
      uncut = max(run.start, census.starts[next - 1])
      cut(edit entries[uncut - start..], run.end - uncut)
    }

    use(edit entries[run.start - start..run.end - start])
  }
}

// Merges some parts a few at a time. An entry borrows from its line, and would keep all of its
// part's lines in memory. So the entries are copied out, in order, as lines of their own.
fn Bulk.load_merged(self, parts: Span, sizes: Sizes) -> List<List<u8>> {
  var merged = List<List<u8>>()
  for few in @changes.divide(parts, sizes) {
    loaded = @changes.load(few)
    for i in 0..few.size() {
      merged.push(piece.part_with(@merge(few.start + i, loaded[i..][..1]).entries))
    }
  }

  merged
}

// Moves the `count` entries that have the lowest routes to the front.
fn cut(edit entries: [Entry], count: Size) {
  if 0 < count < entries.size {
    sorted.select_nth(edit entries, count, (a, b) => a.route < b.route)
  }
}

fn Census.size(self) -> Size { @starts[@starts.size - 1] }

// Which of the shard's parts has an entry.
fn Census.position_of(self, entry: Size) -> Size {
  @starts.partition_point(start => start <= entry) - 1
}

// The bytes of the parts that are wholly in a stretch, which has at least that many.
fn Census.min_bytes_in(self, stretch: Span) -> Int {
  first = @starts.partition_point(start => start < stretch.start)
  max(@byte_starts[@position_of(stretch.end)] - @byte_starts[first], 0)
}

// The most that the entries would take up as lines, from one of the shard's parts through another.
fn Census.max_bytes_in(self, first: Size, last: Size) -> Int {
  count = @starts[last + 1] - @starts[first]
  @byte_starts[last + 1] - @byte_starts[first] + count * max_bytes_of_sizes
}

// Halves the entries until each stretch has at most `limit`, and isn't known to have more bytes
// than `byte_limit`. Neither is less than a shard may have.
pub fn Census.stretches(self, limit: Size, byte_limit: Int) -> List<Span> {
  if @size() == 0 { [] } else { @halve(Span { start: 0, end: @size() }, limit, byte_limit) }
}

// A cut can't part keys whose routes tie, so one that might is left to `split_to_size`.
fn Census.halve(self, stretch: Span, limit: Size, byte_limit: Int) -> List<Span> {
  fits = stretch.size() <= limit and @min_bytes_in(stretch) <= byte_limit
  middle = stretch.start + stretch.size() / 2
  if fits or stretch.size() == 1 or @kinds[@position_of(middle)] == :tied { return [stretch] }
  @halve(Span { ..stretch, end: middle }, limit, byte_limit)
    + @halve(Span { ..stretch, start: middle }, limit, byte_limit)
}
