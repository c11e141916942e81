// The `sealed` command: its options, what it prints and its exit codes.
import cli
import file_changes
import io
import system
import ./batch { Mode }
import ./builder { Applied }
import ./destination { Destination, Replaced }
import ./diff
import ./hashing { Attempt }
import ./layout { Snapshot }
import ./lookup
import ./manifest { KeepCount, Settings, ShardBytes }
import ./perfect_hash { SlotCount, Tries }
import ./presence
import ./probe { Probe }
import ./reader { Reader, TwoEditions }
import ./shard { Effort }
import ./sizes { Sizes }
import ./splitting { Search }
import ./turns

// A file that's already there may be in a hard-linked copy too, so none is ever written to. Of
// these ways to reach a file, only `has_readers` opens such a one for writing, and just to try a
// lock.
claim never uses files except [
  files.read,
  file_changes.remove_temps,
  io.File.close,
  io.File.lock,
  io.File.resize,
  io.File.write_at,
  io.Folder.create_new,
  io.Folder.lock,
  io.Folder.open_or_create,
  io.Folder.open_to_edit,
  io.Folder.remove,
  io.Folder.save,
  io.Folder.sync,
  io.Folder.sync_all,
  presence.has_readers,
  presence.mark,
]

// Builds and reads immutable lookup tables. Each table is a folder.
type Command =
  | init(folder: cli.File, InitOptions)  // make an empty table
  | apply(folder: cli.File, batch: cli.File?, ApplyOptions)  // publish a batch of changes
  | get(folder: cli.File, key: Text, ReadOptions)  // print a key's value
  | lookup(folder: cli.File, ReadOptions)  // answer each key on standard input
  | dump(folder: cli.File, DumpOptions)  // print the whole table, as a batch
  | stat(folder: cli.File, StatOptions)  // describe an edition
  | verify(folder: cli.File, ReadOptions)  // check every file of an edition
  | clean(folder: cli.File)  // remove the editions that aren't kept and that no reader has open
  | keep(folder: cli.File, count: KeepCount)  // set how many of the latest editions are kept
  | editions(folder: cli.File)  // list the kept editions
  | diff(folder: cli.File, a: Int, b: Int)  // print the batch that turns edition A into B
  | rollback(folder: cli.File, edition: Int)  // publish a kept edition's records again

data InitOptions {
  shard_keys: SlotCount = 16_384,        // split a shard that has more keys than this
  shard_bytes: ShardBytes = 16_777_216,  // or whose keys and values have more bytes than this
  seed: u64?,                            // the hashes' seed, which is random by default
}

data ApplyOptions {
  attempts: Attempt = 8,  // how many times to start the search for a shard's hash
  tries: Tries = 32_768,  // how many placements an attempt may try for each few keys
  no_split: Bool,         // fail if a shard's hash isn't found, and don't split the shard
  replace: Bool,          // delete every key that the batch doesn't mention
}

data ReadOptions {
  edition: Int?,  // read this kept edition, in place of the published one
}

data DumpOptions {
  edition: Int?,  // read this kept edition, in place of the published one
  framed: Bool,   // start with the line "begin", and finish with "end" if nothing is missing
}

data StatOptions {
  edition: Int?,  // read this kept edition, in place of the published one
  shards: Bool,   // list the shards too
}

Command is cli.Cli

table Exit    | code: u8 {
  done        | 0
  absent      | 1
  bad_request | 2
  no_hash     | 3
  damaged     | 4
  io_failed   | 5
}

fn init(folder: Path, options: InitOptions) {
  seed = options.seed else Random.bytes(8).load_le64(0)
  builder.create(folder, Settings {
    seed,
    max_shard_keys: options.shard_keys,
    max_shard_bytes: options.shard_bytes,
  })
}

// The batch is read before the table is locked, so that a slow pipe holds up no other builder.
fn apply(folder: Path, batch_file: Path?, options: ApplyOptions, sizes: Sizes) {
  effort = Effort { attempts: options.attempts, tries: options.tries }
  search = Search { effort, splits_on_failure: not options.no_split }
  mode: Mode = if options.replace { :replace } else { :update }
  destination = Destination.open(folder)
  changes = destination.read_batch(batch_file, mode, sizes)
  Console.print(describe(builder.apply(destination, changes, search, sizes)))
}

fn describe(applied: Applied) -> Text {
  match applied {
    :unchanged(edition) => "edition {edition} is unchanged"
    :published(edition, keys, shards) => """
      published edition {edition}
      keys: {keys.added} added, {keys.replaced} replaced, {keys.deleted} deleted
      shards: {shards.kept} kept, {shards.retired} retired, {shards.built} built
      """
  }
}

fn get(edition: Reader, key: [u8]) -> Exit {
  // It prints the value that the edition's files have for the key, or says that they have none.
  claim every disk: Snapshot {
    if succeeds and disk.was_read() {
      io.printed() is some(out) and match result {
        :absent => out.size == 0 and edition.is_answer(disk, key, none)
        :done => out.last() == '\n' and edition.is_answer(disk, key, out[..out.size - 1])
        else => false
      }
    }
  }

  var probe = Probe.new()
  value = probe.get(edition, key) else return :absent
  io.with_stdout(add => add(concat([value, "\n"])))
  :done
}

fn dump(folder: Path, options: DumpOptions) {
  edition = Reader.open(folder, options.edition)
  var lines = List<u8>(), has_printed = options.framed
  io.with_stdout(add => {
    if options.framed { add("begin\n") }
    edition.each_shard(records => {
      lines.clear()
      for record in records { batch.write_put(edit lines, record) }
      add(lines)
      has_printed = true
    })

    if options.framed { add("end\n") }
  }) catch e {
    if has_printed { mark_incomplete() }
    fail e
  }
}

fn print_diff(opened: TwoEditions) {
  var lines = List<u8>()
  io.with_stdout(add => {
    add("begin\n")
    diff.each_change(opened.folder, opened.source, opened.target, changes => {
      lines.clear()
      for change in changes { batch.write_change(edit lines, change) }
      add(lines)
    })

    add("end\n")
  }) catch e {
    mark_incomplete()
    fail e
  }
}

// A pipe doesn't pass on an exit code, so output that fails ends with a line that `apply` refuses.
fn mark_incomplete() {
  // Lost output may have left half a record, which the mark would turn into a whole one.
  if Stdout.flush() is not :done { return }

  // Unlike a print, this doesn't end the program if the reader has gone.
  io.write_stdout("incomplete\n") catch _ {}
}

fn stat(folder: Path, options: StatOptions) {
  opened = Reader.open(folder, options.edition)
  edition = opened.manifest
  io.with_stdout(add => {
    add("edition {edition.edition}\nkeys {edition.key_count()}\nshards {edition.shards.size}\n")
    if options.shards {
      for listing in edition.shards {
        name = layout.shard_name(listing)
        add("{name} keys {listing.summary.key_count} bytes {listing.size()}\n")
      }
    }
  })
}

fn verify(folder: Path, options: ReadOptions) -> Exit {
  opened = Reader.open(folder, options.edition)
  damage = opened.find_damage()
  for file in damage { Log.line("sealed: {file}") }
  if not damage.is_empty() { return :damaged }

  Console.print("edition {opened.manifest.edition} is sound")
  :done
}

fn clean(folder: Path) {
  swept = builder.clean(folder)
  Console.print("removed {swept.removed_count.with_noun("file", "files")}")
  for edition in swept.editions_in_use.sorted() {
    Console.print("edition {edition} is still in use")
  }
}

fn editions(folder: Path) {
  kept = reader.list_kept(folder)
  io.with_stdout(add => {
    add("keep {kept.keep_count}\n")
    for (edition, key_count) in kept.editions { add("edition {edition} keys {key_count}\n") }
  })
}

fn rollback(folder: Path, target: Int) {
  match builder.roll_back(folder, target) {
    :unchanged(edition) => Console.print("edition {edition} is unchanged")
    :published(edition) => Console.print("published edition {edition}")
  }
}

fn run(command: Command, sizes: Sizes) -> Exit {
  match command {
    :init(folder, options) => init(folder.path(), options)
    :apply(folder, file, options) => apply(folder.path(), file?.path(), options, sizes)
    :get(folder, key, options) =>
      return get(Reader.open(folder.path(), options.edition), system.raw_name_bytes(key))
    :lookup(folder, options) =>
      lookup.answer_all(Reader.open(folder.path(), options.edition), sizes)
    :dump(folder, options) => dump(folder.path(), options)
    :stat(folder, options) => stat(folder.path(), options)
    :verify(folder, options) => return verify(folder.path(), options)
    :clean(folder) => clean(folder.path())
    :keep(folder, count) => builder.keep(folder.path(), count)
    :editions(folder) => editions(folder.path())
    :diff(folder, a, b) => print_diff(TwoEditions.open(folder.path(), a, b))
    :rollback(folder, edition) => rollback(folder.path(), edition)
  }

  :done
}

fn report(exit: Exit, message: Str) -> u8 {
  io.report(exit.code, "sealed: {system.unquoted_line(message)}")
}

fn main() -> u8 { main_with(Sizes {}) }

fn main_with(sizes: Sizes) -> u8 {
  command = cli.read<Command>("sealed") catch e { return cli.report(e) }
  exit = run(command, sizes) catch failure {
    return match failure {
      builder.FolderInUse(_) => report(:bad_request, "a new table needs an empty folder")
      layout.NotATable(_) => report(:bad_request, "there's no table in that folder")
      manifest.NotKept(e) => report(:bad_request, "edition {e.edition} isn't kept")
      batch.BadLine(e) => report(:bad_request, "line {e.number}: {e.problem.message}")
      splitting.NoHashFound(e) =>
        report(:no_hash, "no hash was found for a shard of {e.key_count} keys")
      Replaced(_) => report(:io_failed, "the table was replaced while the batch was being read")
      turns.StillInUse(e) => report(
        :io_failed,
        "edition {e.edition} is still in use, and is later than the published one",
      )
      turns.Unconfirmed(e) =>
        report(:io_failed, "edition {e.edition} may not be published: {e.cause}")
      builder.CountUnconfirmed(e) => report(:io_failed, "the count may not be set: {e.cause}")
      layout.Damaged(e) => report(:damaged, "{e}")
      io.Error(e) => report(:io_failed, "{e}")
    }
  }

  exit.code
}
