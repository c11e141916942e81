// Takes in a whole batch, on every core, as pieces. Its changes can then be loaded a few parts at a
// time, with no need to sort them all.
import cores
import ./batch { BadLine, Batch, Span }
import ./hashing { Hasher, Route }
import ./layout
import ./piece { Piece }
import ./sizes { Sizes }
import ./source { Chunk, Opened }

// `counts` has the number of changes before each part, and in all. A bad line is kept and not
// reported at once, since a missing or damaged table is reported first.
pub type Intake {
  seed: u64,
  pieces: List<Piece> = [],
  counts: List<Size>,
  bad_line: BadLine? = none,
}

type Parsed = piece(Piece) | bad(BadLine)

fn Intake.new(seed: u64, part_count: Size) -> Intake {
  Intake { seed, counts: List.filled(part_count + 1, 0) }
}

// Reads a batch from a file or standard input, for the table in `folder`, which isn't locked yet.
pub fn Intake.read(path: Path?, folder: Path, sizes: Sizes) -> Intake {
  Opened { file, source: chunks } = source.open(path)
  seed = likely_seed(folder) else 0
  hasher = Hasher.new(seed)
  (intake, _) = cores.fold_stream(
    chunks,
    (edit rest) => rest.next(file, sizes.batch_piece),
    :in_order,
    Intake.new(seed, sizes.part_count),
    (take chunk) => parse(source.text_of(chunk, file), hasher, sizes.part_count),
    (edit all, take parsed) => all.add(parsed),
  )

  intake
}

// A table's seed never changes, so this is only wrong if the table is being made or replaced. Any
// failure is met again under the lock.
fn likely_seed(folder: Path) -> u64? {
  {
    edition = layout.published_edition(folder)
    layout.read_manifest(layout.open(folder, layout.manifest_name(edition)), edition).settings.seed
  } catch _ {
    none
  }
}

fn parse(text: [u8], hasher: Hasher, part_count: Size) -> Parsed {
  changes = batch.parse(text) catch bad_line { return :bad(bad_line) }
  :piece(Piece.of(changes, hasher, part_count))
}

fn Intake.add(edit self, take parsed: Parsed) {
  if @bad_line is not none { return }
  match take parsed {
    :bad(bad) => @bad_line = BadLine { ..bad, number: @count_in(@all_parts()) + bad.number }
    :piece(made) => {
      for part, mark in made.marks { @counts[part] += mark.count }
      @pieces.push(made)
    }
  }
}

// Refuses a batch that has a bad line, and sorts it again if it was read for another seed.
pub fn Intake.prepare_for(edit self, seed: u64) {
  if @bad_line is some(bad) { fail bad }
  if seed == @seed { return }

  var again = Intake.new(seed, @part_count())
  while not @pieces.is_empty() {
    changes = @pieces.remove(0)
    again.add(:piece(Piece.of(piece.changes_in(changes.bytes), Hasher.new(seed), @part_count())))
  }

  self = again
}

fn Intake.part_count(self) -> Size { @counts.size - 1 }

fn Intake.all_parts(self) -> Span { Span { start: 0, end: @part_count() } }

pub fn Intake.part_of(self, route: Route) -> Size { piece.part_of(route, @part_count()) }

// How many lines are in some parts, counting any that a later line overrides.
pub fn Intake.count_in(self, parts: Span) -> Size { @counts[parts.end] - @counts[parts.start] }

// Returns true only if a part has no deletions, and no two lines with the same route. Tags are
// short, so it's sometimes false when it needn't be.
pub fn Intake.has_only_distinct_puts(self, part: Size) -> Bool {
  var seen = List.filled(4 * @count_in(Span { start: part, end: part + 1 }), piece.no_tag)
  for one in @pieces {
    for tag in one.tags_in(part) {
      var at = Int((u64(tag) << 32).mul_high(u64(seen.size)))
      while seen[at] != piece.no_tag and seen[at] != tag {
        at = if at + 1 == seen.size { 0 } else { at + 1 }
      }

      if seen[at] == tag { return false }
      seen[at] = tag
    }
  }

  true
}

// Returns the changes in some parts, for `batch_of`.
pub fn Intake.load(self, parts: Span) -> List<u8> {
  var bytes = List<u8>()
  bytes.reserve_exact(@pieces.sum(one => one.bytes_in(parts).size))
  for one in @pieces { bytes.extend(one.bytes_in(parts)) }
  bytes
}

pub fn batch_of(loaded: [u8], hasher: Hasher) -> Batch {
  from loaded

  changes = piece.changes_in(loaded)
  routes = hasher.routes(changes.size, i => changes[i].key)
  Batch.of(changes, routes)
}
