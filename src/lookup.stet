// Answers a stream of keys. Those that arrive in a flood are gathered into a round, which is far
// quicker (see rounds.stet). Whenever the input pauses, every key so far is answered, so another
// program can ask for one key at a time.
import cores
import io
import tasks
import unix { Process }
import ./input { Input }
import ./probe { Probe }
import ./reader { Reader }
import ./rounds { Questions, Reply, Router }
import ./sizes { Sizes }

// Waiting for more keys is only worth about the time that answering these one at a time would take.
const min_bytes_to_wait = 4096
const bytes_per_microsecond = 10
const max_gathering = 1s
const max_pause = 20ms

// The keys that have been read and not answered. `memory` is what their round is expected to need.
type Backlog {
  input: Input,
  since: MonotonicTime,
  size: Size = 0,
  memory: Int = 0,
  has_paused: Bool = false,
}

pub fn answer_all(edition: Reader, sizes: Sizes) {
  shards = edition.manifest.shards

  // A piece has a little overhead for each shard.
  var keys = Input.new(max(sizes.keys_piece, sizes.keys_piece / 4096 * shards.size))
  var probe = Probe.new(max_open_files())
  while not keys.has_ended or keys.ready_size() > 0 {
    while keys.ready_size() == 0 and not keys.has_ended { _ = keys.read_more() }
    var backlog = Backlog { input: keys, since: Clock.monotonic() }
    backlog.fill_piece()
    if shards.is_empty() or backlog.input.ready_size() < sizes.min_round {
      keys = take backlog.input
      answer_singly(edition, edit probe, keys.take_piece())
    } else {
      (keys, probe) = answer_round(edition, backlog, probe, sizes)
    }
  }
}

// Half of what the process may have. The rest are for rounds, whose cores each need a few, and stop
// the program if they can't get them.
fn max_open_files() -> Int {
  :ok(limit, _) = Process.resource_limit(:files) else return 128
  limit / 2
}

// Reads until there's a full piece, or the input pauses.
fn Backlog.fill_piece(edit self) {
  while not @input.is_piece_full() and not @has_paused {
    size = @size + @input.ready_size()
    allowed = min(1us * (size / bytes_per_microsecond), max_gathering)
    patience = min(min(allowed / 4, max_pause), @since + allowed - Clock.monotonic())
    @has_paused = size < min_bytes_to_wait
      or patience <= 0s
      or not tasks.limit_waits(patience, () => @input.read_more())
  }
}

fn answer_singly(edition: Reader, edit probe: Probe, piece: [u8]) {
  var line = List<u8>()
  io.with_stdout(
    add => for key in input.lines_in(piece) {
      line.clear()
      rounds.write_line(edit line, probe.get(edition, key))
      add(line)
    }
  )
}

fn answer_round(
  edition: Reader,
  take backlog: Backlog,
  take probe: Probe,
  sizes: Sizes,
) -> (Input, Probe) {
  cores.use_huge_pages()
  shards = edition.manifest.shards
  router = Router.of(edition.manifest)

  // A round may read the whole table, so a larger table needs larger rounds for the same speed.
  table_bytes = shards.sum(listing => listing.summary.file_size)
  memory_limit = (table_bytes * 6 / 10).clamp(sizes.min_round_memory, sizes.max_round_memory)
  bytes_per_key = table_bytes / edition.manifest.key_count()

  var (pieces, rest) = cores.fold_stream(
    backlog,
    (edit source) => source.next_piece(memory_limit, bytes_per_key),
    :in_order,
    List<Questions>(),
    piece => Questions.of(piece, edition.hasher, router),
    (edit all, take questions) => all.push(questions),
  )

  answers = rounds.answer(edition, edit probe, edit pieces, memory_limit)
  finished = cores.fold(
    List.filled_by(pieces.size, piece => piece),
    :in_order,
    probe,
    piece => rounds.reply(pieces[piece], piece, answers),
    (edit prober, take reply) => print(edition, edit prober, reply),
  )

  (take rest.input, finished)
}

fn Backlog.next_piece(edit self, memory_limit: Size, bytes_per_key: Size) -> List<u8>? {
  if @memory >= memory_limit { return none }
  @fill_piece()
  piece = @input.take_piece()
  if piece.is_empty() { return none }

  @size += piece.size
  @memory += max(piece.size, count_lines(piece) * bytes_per_key)
  piece
}

simd fn count_lines(text: [u8]) -> Size { text.count(byte => byte == '\n') }

// A failure comes after the answers to all the keys before it, as it would with no round.
fn print(edition: Reader, edit probe: Probe, reply: Reply) {
  var line = List<u8>(), printed: Size = 0
  io.with_stdout(add => {
    for (at, key) in reply.deferred {
      add(reply.text[printed..at])
      printed = at
      line.clear()
      rounds.write_line(edit line, probe.get(edition, key))
      add(line)
    }

    add(reply.text[printed..])
  })
}
