// Takes in a whole batch, on every core, as pieces. Its changes can then be loaded a few parts at a
// time, with no need to sort them all. All but the first few pieces wait in temporary files.
//
// Each piece also costs a little memory, and the lines for one key can't be loaded apart. So a
// batch that has many lines for each key is condensed as it arrives, to the last line for each.
import cores
import io
import ./batch { Batch, Change, Entry, Mode, Span }
import ./frame { Outline }
import ./hashing { Hasher, Route }
import ./piece { Mark, Piece }
import ./sizes { Sizes }
import ./source { Source, Stage }
import ./spill { Place, Spill }

// A batch is condensed once it has about this many lines for each key.
const max_lines_per_key = 3

// `totals` has the sums of the pieces' marks. A bad line is kept in `outlines` and not reported at
// once, since a table that has gone or been damaged meanwhile is reported first.
pub type Intake {
  pub readonly mode: Mode,
  seed: u64,
  pieces: List<Piece> = [],
  spill: Spill = Spill.nowhere(),
  totals: List<Mark>,
  outlines: List<Outline> = [],
  has_tags: Bool = true,
}

// A batch can't be published, since its table's folder has been removed.
pub data FolderRemoved {}

type Parsed { outline: Outline, piece: Piece }

fn Intake.new(mode: Mode, seed: u64, part_count: Size) -> Intake {
  Intake { mode, seed, totals: List.filled(part_count + 1, Mark {}) }
}

// Reads a batch from a file or standard input, for the table in `folder`, which isn't locked yet.
pub fn Intake.read(path: Path?, mode: Mode, folder: io.Folder, seed: u64, sizes: Sizes) -> Intake {
  source.with_open(path, sizes.batch_piece, (take chunks) => {
    var all = Intake.new(mode, seed, sizes.part_count)
    all.read_chunks(chunks, folder, sizes)
    all
  })
}

fn Intake.read_chunks(edit self, take chunks: Source, folder: io.Folder, sizes: Sizes) {
  var rest = @read_stage(chunks, sizes.batch_memory, sizes) else return

  cores.use_huge_pages()
  @spill = Spill.in_folder(folder) else return give_up(rest, sizes)
  var condensed_size = 0
  loop {
    rest = @read_stage(rest, max(sizes.batch_stage, @size() / 4), sizes) else return

    (line_count, key_count) = @sample()
    if line_count - key_count > line_count / 16 { @drop_tags() }

    // It has to double in between, so that it can't take long to copy what's left each time.
    most_keys = (key_count + 1) * @part_count()
    if @count_in(@all_parts()) >= max_lines_per_key * most_keys and @size() >= 2 * condensed_size {
      @condense(Spill.in_folder(folder) else return give_up(rest, sizes), sizes)
      condensed_size = @size()
    }
  }
}

// The folder has been removed. What's reported depends on what has its path when the batch ends.
fn give_up(take rest: Source, sizes: Sizes) {
  rest.skip_rest(sizes.batch_piece)
  fail FolderRemoved {}
}

// Takes in about `size` more bytes. Returns what's left of the source, unless it has ended.
fn Intake.read_stage(edit self, take chunks: Source, size: Size, sizes: Sizes) -> Source? {
  stage = Stage { room: size, space: @spill.free_space() }
  (all_parsed, rest) = chunks.map_chunks(stage, sizes.batch_piece, (text, place) => {
    (outline, changes) = frame.parse(text)
    Parsed { outline, piece: @piece_of(changes, @spill, place) }
  })

  for parsed in take all_parsed { @add(parsed) }
  rest
}

// Makes a piece for this batch, and moves it to its place in a spill, if it has one.
fn Intake.piece_of(self, changes: [Change], spill: Spill, place: Place?) -> Piece {
  var made = Piece.of(changes, @hasher(), @part_count())
  if place is some(reserved) { made.move_to(spill, reserved) }
  if not @has_tags { made.drop_tags() }
  made
}

// Counts the lines and the keys in a part of middling size. Each part has about as many keys as any
// other, however many lines those have.
fn Intake.sample(self) -> (Size, Size) {
  var parts = List.filled_by(@part_count(), part => Span.only(part))
  parts.sort_by_int(part => @count_in(part))
  middling = parts[parts.size / 2]
  (@count_in(middling), @batch_of(@load(middling)).size())
}

// Tags take most of a piece's memory, and are no use once most parts have a key that comes twice.
fn Intake.drop_tags(edit self) {
  @has_tags = false
  for edit one in @pieces { one.drop_tags() }
}

// Leaves just the last line for each key, in a new spill.
fn Intake.condense(edit self, take spill: Spill, sizes: Sizes) {
  var space = spill.free_space()
  jobs = @divide(@all_parts(), sizes).map(parts => (parts, space.reserve(@bytes_in(parts))))
  pieces = cores.map(jobs, ((parts, place)) => {
    loaded = @load(parts)
    latest = @batch_of(loaded)
    @piece_of(latest.changes_in(Span { start: 0, end: latest.size() }), spill, place)
  })

  @spill = spill
  @pieces.clear()
  for edit total in @totals { total = Mark {} }
  for made in take pieces { @add_piece(made) }
}

fn Intake.add(edit self, take parsed: Parsed) {
  if @outlines.last()?.body is some(:bad(_)) { return }  // Nothing after a bad line is needed.
  @outlines.push(parsed.outline)
  @add_piece(take parsed.piece)
}

fn Intake.add_piece(edit self, take made: Piece) {
  for part, mark in made.marks { @totals[part].add(mark) }
  @pieces.push(made)
}

pub spec fn Intake.is_whole(self) -> Bool { frame.is_whole(@outlines) }

// Whether it had no bytes at all, not even a frame.
pub fn Intake.is_blank(self) -> Bool { @outlines.is_empty() }

// Refuses a batch that's bad or cut short.
pub fn Intake.check(self) {
  claim if succeeds { @is_whole() }

  frame.check(@outlines)
}

pub fn Intake.hasher(self) -> Hasher { Hasher.new(@seed) }

pub fn Intake.part_count(self) -> Size { @totals.size - 1 }

fn Intake.all_parts(self) -> Span { Span { start: 0, end: @part_count() } }

fn Intake.size(self) -> Size { @bytes_in(@all_parts()) }

pub fn Intake.part_of(self, route: Route) -> Size { piece.part_of(route, @part_count()) }

// How many lines are in some parts, counting any that a later line overrides.
pub fn Intake.count_in(self, parts: Span) -> Size {
  @totals[parts.end].count - @totals[parts.start].count
}

// The bytes that `load` would return for them.
pub fn Intake.bytes_in(self, parts: Span) -> Size {
  @totals[parts.end].at - @totals[parts.start].at
}

// Divides some parts into spans that are each a small job to load and sort, or else a single part.
pub fn Intake.divide(self, parts: Span, sizes: Sizes) -> List<Span> {
  var spans = List<Span>(), start = parts.start
  for end in parts.start + 1..parts.end {
    longer = Span { start, end: end + 1 }
    if 2 * @count_in(longer) > sizes.job_changes or 4 * @bytes_in(longer) > sizes.job_bytes {
      spans.push(Span { start, end })
      start = end
    }
  }

  spans + [Span { start, end: parts.end }]
}

// Returns true only if a part has no deletions, and no two lines with the same route. Tags are
// short, so it's sometimes false when it needn't be.
pub fn Intake.has_only_distinct_puts(self, part: Size) -> Bool {
  if not @has_tags { return false }
  var seen = List.filled(4 * @count_in(Span.only(part)), piece.no_tag)
  for i, one in @pieces {
    if @pieces.get(i + 8) is some(later) { later.marks.prefetch(part) }
    if @pieces.get(i + 4) is some(soon) {
      soon.tags_in(part).prefetch(0)
      soon.tags_in(part).prefetch(16)
    }

    for tag in one.tags_in(part) {
      var at = Int((u64(tag) << 32).mul_high(u64(seen.size)))
      while seen[at] != piece.no_tag and seen[at] != tag {
        at = if at + 1 == seen.size { 0 } else { at + 1 }
      }

      if seen[at] == tag { return false }
      seen[at] = tag
    }
  }

  true
}

// Returns the bytes of each of some parts, for `batch_of`.
pub fn Intake.load(self, parts: Span) -> List<List<u8>> {
  var loaded = List.filled_by(parts.size(), i => {
    var bytes = List<u8>()
    bytes.reserve_exact(@bytes_in(Span.only(parts.start + i)))
    bytes
  })

  var buffer = List<u8>()
  for one in @pieces { one.load(parts, @spill, edit buffer, edit loaded) }
  loaded
}

pub fn Intake.batch_of(self, loaded: [List<u8>]) -> Batch {
  from loaded

  // It has the last change to each key in those parts.
  claim result.is_routed(@hasher())
  claim any piece.changes_in(bytes) returned given {
    bytes == loaded and batch.are_latest(result.all(), given)
  }

  changes = piece.changes_in(loaded)
  routes = @hasher().routes(changes.size, i => changes[i].key)
  Batch.of(changes, routes)
}

// Appends an entry for each line of a part that has no deletions.
pub fn Intake.append_puts(self, bytes: [u8], edit entries: List<Entry>) {
  from bytes

  start = entries.size
  var at = 0
  while at < bytes.size {
    entries.push(Entry { route: 0, record: piece.read_record(bytes, edit at) })
  }

  routes = @hasher().routes(entries.size - start, i => entries[start + i].record.key)
  for i, edit entry in entries[start..] { entry.route = routes[i] }
}
