// A whole batch, held as pieces. Its changes can be loaded a few parts at a time, with no need to
// sort them all. All but the first few pieces wait in temporary files.
//
// This file holds the batch and loads it back. intake/reading.stet takes it in, and
// intake/condensing.stet keeps a log of changes small as it arrives.
part intake/reading, intake/condensing

import cores
import io
import ./batch { Batch, Change, Entry, Mode, Span }
import ./frame { Outline }
import ./hashing { Hasher, Route }
import ./piece { Mark, Piece }
import ./sizes { Sizes }
import ./source { Source, Stage }
import ./spill { Place, Spill }

// `totals` has the sums of the pieces' marks. A bad line is kept in `outlines` and not reported at
// once, since a table that has gone or been damaged meanwhile is reported first.
pub type Intake {
  pub readonly mode: Mode,
  seed: u64,
  pieces: List<Piece> = [],
  spill: Spill = Spill.nowhere(),
  totals: List<Mark>,
  outlines: List<Outline> = [],
  has_tags: Bool = true,
  condensed_size: Size = 0,  // its size when it was last condensed
}

fn Intake.new(mode: Mode, seed: u64, part_count: Size) -> Intake {
  Intake { mode, seed, totals: List.filled(part_count + 1, Mark {}) }
}

// Makes a piece for this batch, and moves it to its place in a spill, if it has one.
fn Intake.piece_of(self, changes: [Change], spill: Spill, place: Place?) -> Piece {
  var made = Piece.of(changes, @hasher(), @part_count())
  if place is some(reserved) { made.move_to(spill, reserved) }
  if not @has_tags { made.drop_tags() }
  made
}

fn Intake.add_piece(edit self, take made: Piece) {
  for part, mark in made.marks { @totals[part].add(mark) }
  @pieces.push(made)
}

pub spec fn Intake.is_whole(self) -> Bool { frame.is_whole(@outlines) }

// Whether it had no bytes at all, not even a frame.
pub fn Intake.is_blank(self) -> Bool { @outlines.is_empty() }

// Refuses a batch that's bad or cut short.
pub fn Intake.check(self) {
  claim if succeeds { @is_whole() }

  frame.check(@outlines)
}

pub fn Intake.hasher(self) -> Hasher { Hasher.new(@seed) }

pub fn Intake.part_count(self) -> Size { @totals.size - 1 }

fn Intake.all_parts(self) -> Span { Span { start: 0, end: @part_count() } }

fn Intake.size(self) -> Size { @bytes_in(@all_parts()) }

pub fn Intake.part_of(self, route: Route) -> Size { piece.part_of(route, @part_count()) }

// How many lines are in some parts, counting any that a later line overrides.
pub fn Intake.count_in(self, parts: Span) -> Size {
  @totals[parts.end].count - @totals[parts.start].count
}

// The bytes that `load` would return for them.
pub fn Intake.bytes_in(self, parts: Span) -> Size {
  @totals[parts.end].at - @totals[parts.start].at
}

// Divides some parts into spans that are each a small job to load and sort, or else a single part.
// A span gets only a share of a job's limits, since what's left of its lines is copied while
// they're still loaded.
pub fn Intake.divide(self, parts: Span, sizes: Sizes) -> List<Span> {
  var spans = List<Span>(), start = parts.start
  for end in parts.start + 1..parts.end {
    longer = Span { start, end: end + 1 }
    if 2 * @count_in(longer) > sizes.job_changes or 4 * @bytes_in(longer) > sizes.job_bytes {
      spans.push(Span { start, end })
      start = end
    }
  }

  spans + [Span { start, end: parts.end }]
}

// Returns true only if a part has no deletions, and no two lines with the same route. Tags are
// short, so it's sometimes false when it needn't be.
pub fn Intake.has_only_distinct_puts(self, part: Size) -> Bool {
  if not @has_tags { return false }
  var seen = List.filled(4 * @count_in(Span.only(part)), piece.no_tag)
  for i, one in @pieces {
    if @pieces.get(i + 8) is some(later) { later.marks.prefetch(part) }
    if @pieces.get(i + 4) is some(soon) {
      soon.tags_in(part).prefetch(0)
      soon.tags_in(part).prefetch(16)
    }

    for tag in one.tags_in(part) {
      var at = Int((u64(tag) << 32).mul_high(u64(seen.size)))
      while seen[at] != piece.no_tag and seen[at] != tag {
        at = if at + 1 == seen.size { 0 } else { at + 1 }
      }

      if seen[at] == tag { return false }
      seen[at] = tag
    }
  }

  true
}

// Returns the bytes of each of some parts, for `batch_of`.
pub fn Intake.load(self, parts: Span) -> List<List<u8>> {
  var loaded = List.filled_by(parts.size(), i => {
    var bytes = List<u8>()
    bytes.reserve_exact(@bytes_in(Span.only(parts.start + i)))
    bytes
  })

  var buffer = List<u8>()
  for one in @pieces { one.load(parts, @spill, edit buffer, edit loaded) }
  loaded
}

pub fn Intake.batch_of(self, loaded: [List<u8>]) -> Batch {
  from loaded

  // It has the last change to each key in those parts.
  claim result.is_routed(@hasher())
  claim any piece.changes_in(bytes) returned given {
    bytes == loaded and batch.are_latest(result.all(), given)
  }

  changes = piece.changes_in(loaded)
  routes = @hasher().routes(changes.size, i => changes[i].key)
  Batch.of(changes, routes)
}

// Appends an entry for each line of a part that has no deletions.
pub fn Intake.append_puts(self, bytes: [u8], edit entries: List<Entry>) {
  from bytes

  start = entries.size
  var at = 0
  while at < bytes.size {
    entries.push(Entry { route: 0, record: piece.read_record(bytes, edit at) })
  }

  routes = @hasher().routes(entries.size - start, i => entries[start + i].record.key)
  for i, edit entry in entries[start..] { entry.route = routes[i] }
}
