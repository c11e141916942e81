// Takes in a batch on every core, a stage at a time. The first stage stays in memory, and the
// others go to a spill. After each of those, the cores wait while the batch is looked at for
// repeats.
part of intake

// A stage is at least this part of all that came before it. So a long batch has few of those waits,
// and a log can't grow much beyond the size at which it should have been condensed.
const stage_divisor = 4

// A batch can't be published, since its table's folder has been removed.
pub data FolderRemoved {}

type Parsed { outline: Outline, piece: Piece }

// Reads a batch from a file or standard input, for the table in `folder`, which isn't locked yet.
pub fn Intake.read(path: Path?, mode: Mode, folder: io.Folder, seed: u64, sizes: Sizes) -> Intake {
  source.with_open(path, sizes.batch_piece, (take chunks) => {
    var all = Intake.new(mode, seed, sizes.part_count)
    all.read_stages(chunks, folder, sizes)
    all
  })
}

fn Intake.read_stages(edit self, take chunks: Source, folder: io.Folder, sizes: Sizes) {
  var rest = @read_stage(chunks, sizes.batch_memory, sizes) else return

  cores.use_huge_pages()
  @spill = Spill.in_folder(folder) else return give_up(rest, sizes)
  loop {
    rest = @read_stage(rest, max(sizes.batch_stage, @size() / stage_divisor), sizes) else return

    sample = @sample()
    if sample.has_many_repeats() { @drop_tags() }
    if @is_worth_condensing(sample) {
      new_spill = Spill.in_folder(folder) else return give_up(rest, sizes)
      @condense(new_spill, sizes)
    }
  }
}

// Takes in about `size` more bytes. Returns what's left of the source, unless it has ended.
fn Intake.read_stage(edit self, take chunks: Source, size: Size, sizes: Sizes) -> Source? {
  stage = Stage { room: size, space: @spill.free_space() }
  (all_parsed, rest) = chunks.map_chunks(stage, sizes.batch_piece, (text, place) => {
    (outline, changes) = frame.parse(text)
    Parsed { outline, piece: @piece_of(changes, @spill, place) }
  })

  for parsed in take all_parsed { @add(parsed) }
  rest
}

fn Intake.add(edit self, take parsed: Parsed) {
  if @outlines.last()?.body is some(:bad(_)) { return }  // Nothing after a bad line is needed.
  @outlines.push(parsed.outline)
  @add_piece(take parsed.piece)
}

// The folder has been removed. What's reported depends on what has its path when the batch ends.
fn give_up(take rest: Source, sizes: Sizes) {
  rest.skip_rest(sizes.batch_piece)
  fail FolderRemoved {}
}
