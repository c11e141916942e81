// Rebuilds a shard that has too many changes to hold at once, as a first batch does. A census finds
// how many entries each part will have, which tells where `splitting.split_to_size` would make its
// first cuts. The stretches between those are then merged and built side by side.
import cores
import ./batch { Entry, Merged, Span, Tally }
import ./hashing { Hasher, Route }
import ./intake { Intake }

const parts_per_job = 4

// A shard's entries, in order of route, and the routes whose changes are its own.
pub data Bulk {
  stored: [Entry],
  lowest: Route,
  highest: Route,
  changes: read Intake,
  hasher: Hasher,
}

// `starts` has the number of entries before each of the shard's parts, and in all.
pub type Census {
  first_part: Size,
  starts: List<Size>,
  has_ties: List<Bool>,
  pub readonly tally: Tally,
}

data PartCount { count: Size, has_ties: Bool }

pub fn Bulk.census(self) -> Census {
  (first, end) = (@changes.part_of(@lowest), @changes.part_of(@highest) + 1)
  jobs = List.filled_by((end - first).ceil_div(parts_per_job), job => {
    start = first + job * parts_per_job
    Span { start, end: min(start + parts_per_job, end) }
  })

  var census = Census { first_part: first, starts: [0], has_ties: [], tally: Tally {} }
  for (counts, tally) in cores.map(jobs, parts => @count(parts)) {
    census.tally = census.tally.plus(tally)
    for part in counts {
      census.starts.push(census.size() + part.count)
      census.has_ties.push(part.has_ties)
    }
  }

  census
}

// Only the parts that aren't plain, and any between them, have to be merged to be counted.
fn Bulk.count(self, parts: Span) -> (List<PartCount>, Tally) {
  is_plain = List.filled_by(parts.size(), i => @is_plain(parts.start + i))
  to_merge = Span {
    start: parts.start + (is_plain.find(false) else parts.size()),
    end: parts.start + (is_plain.find_last(false).map(i => i + 1) else parts.size()),
  }

  loaded = @changes.load(to_merge)
  var counts = List<PartCount>(), tally = Tally {}
  for part in parts.start..parts.end {
    if to_merge.start <= part < to_merge.end {
      Merged { entries, tally: more } = @merge(part, loaded[part - to_merge.start..][..1])
      has_ties = any i in 1..entries.size { entries[i - 1].route == entries[i].route }
      counts.push(PartCount { count: entries.size, has_ties })
      tally = tally.plus(more)
    } else {
      count = @changes.count_in(Span.only(part))
      counts.push(PartCount { count, has_ties: false })
      tally.added += count
    }
  }

  (counts, tally)
}

// Returns true only if each line in a part adds a key to this shard, with a route of its own.
fn Bulk.is_plain(self, part: Size) -> Bool {
  @changes.part_of(@lowest) < part < @changes.part_of(@highest)
    and @stored_in(part).is_empty()
    and @changes.has_only_distinct_puts(part)
}

fn Bulk.stored_in(self, part: Size) -> [Entry] {
  start = @stored.partition_point(entry => @changes.part_of(entry.route) < part)
  end = @stored.partition_point(entry => @changes.part_of(entry.route) <= part)
  @stored[start..end]
}

fn Bulk.merge(self, part: Size, loaded: [List<u8>]) -> Merged {
  changes = @changes.batch_of(loaded)
  own = Span {
    start: changes.count_before(@lowest),
    end: @highest.checked_add(1).map(route => changes.count_before(route)) else changes.size(),
  }

  changes.merge(own, copy @stored_in(part))
}

// Passes on a stretch's entries in runs, which are its halves, or theirs, until they're within
// `limit`. Each part is merged just before it's needed, so that it's still in the core's cache.
pub fn Bulk.each_run<E>(
  self,
  census: Census,
  stretch: Span,
  limit: Size,
  use: fn([Entry]) fails E,
) {
  (first, last) = (census.position_of(stretch.start), census.position_of(stretch.end - 1))
  loaded =
    @changes.load(Span { start: census.first_part + first, end: census.first_part + last + 1 })

  // These are the entries from `start` on, of the parts before `next`.
  var entries = List<Entry>(), start = census.starts[first], next = first
  for run in census.halve(stretch, limit) {
    while start + entries.size < run.end {
      passed = min(run.start - start, entries.size)
      entries.remove_range(0, passed)
      start += passed
      entries.append(@merge(census.first_part + next, loaded[next - first..][..1]).entries)
      next += 1
      if start + entries.size != census.starts[next] { panic("the census is wrong") }
    }

    use(entries[run.start - start..run.end - start])
  }
}

fn Census.size(self) -> Size { @starts[@starts.size - 1] }

// Which of the shard's parts has an entry.
fn Census.position_of(self, entry: Size) -> Size {
  @starts.partition_point(start => start <= entry) - 1
}

// Halves the entries until each stretch has at most `limit`, which is no less than a shard may
// have.
pub fn Census.stretches(self, limit: Size) -> List<Span> {
  if @size() == 0 { [] } else { @halve(Span { start: 0, end: @size() }, limit) }
}

// A cut can't part keys whose routes tie, so one that might is left to `split_to_size`.
fn Census.halve(self, stretch: Span, limit: Size) -> List<Span> {
  middle = stretch.start + stretch.size() / 2
  if stretch.size() <= limit or @has_ties[@position_of(middle)] { return [stretch] }
  @halve(Span { ..stretch, end: middle }, limit) + @halve(Span { ..stretch, start: middle }, limit)
}
