// Each piece of a batch costs a little memory, and the lines for one key can't be loaded apart. So
// a log, which has many lines for each key, is condensed as it arrives, to the last line for each.
part of intake

// A batch is condensed once it has about this many lines for each key.
const max_lines_per_key = 3

// Tags are dropped once more than one line in this many repeats a key. A stray repeat in the sample
// says little about the other parts, but at this rate nearly every part has one.
const lines_per_repeat = 16

// The counts for one part of middling size. Each part has about as many keys as any other, however
// many lines those have.
data Sample { line_count: Size, key_count: Size }

fn Intake.sample(self) -> Sample {
  var parts = List.filled_by(@part_count(), part => Span.only(part))
  parts.sort_by_int(part => @count_in(part))
  middling = parts[parts.size / 2]
  Sample { line_count: @count_in(middling), key_count: @batch_of(@load(middling)).size() }
}

fn Sample.has_many_repeats(self) -> Bool {
  @line_count - @key_count > @line_count / lines_per_repeat
}

// Tags take most of a piece's memory, and are no use once most parts have a key that comes twice.
fn Intake.drop_tags(edit self) {
  @has_tags = false
  for edit one in @pieces { one.drop_tags() }
}

// The batch has to double in between, so that it can't take long to copy what's left each time.
fn Intake.is_worth_condensing(self, sample: Sample) -> Bool {
  most_keys = (sample.key_count + 1) * @part_count()
  @count_in(@all_parts()) >= max_lines_per_key * most_keys and @size() >= 2 * @condensed_size
}

// Leaves just the last line for each key, in a new spill.
fn Intake.condense(edit self, take spill: Spill, sizes: Sizes) {
  var space = spill.free_space()
  jobs = @divide(@all_parts(), sizes).map(parts => (parts, space.reserve(@bytes_in(parts))))
  pieces = cores.map(jobs, ((parts, place)) => {
    loaded = @load(parts)
    latest = @batch_of(loaded)
    @piece_of(latest.changes_in(Span { start: 0, end: latest.size() }), spill, place)
  })

  @spill = spill
  @pieces.clear()
  for edit total in @totals { total = Mark {} }
  for made in take pieces { @add_piece(made) }
  @condensed_size = @size()
}
