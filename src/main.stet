// The `sealed` command: its options, what it prints and its exit codes.
import cli
import io
import system
import ./builder
import ./layout
import ./manifest { Settings, ShardBytes }
import ./perfect_hash { SlotCount }
import ./reader { Reader }

// Builds and reads immutable lookup tables. Each table is a folder.
type Command =
  | init(folder: cli.File, InitOptions)  // make an empty table
  | stat(folder: cli.File, StatOptions)  // describe the published edition

data InitOptions {
  shard_keys: SlotCount = 16_384,        // split a shard that has more keys than this
  shard_bytes: ShardBytes = 16_777_216,  // or whose keys and values have more bytes than this
  seed: u64?,                            // the hashes' seed, which is random by default
}

data StatOptions {
  shards: Bool,  // list the shards too
}

Command is cli.Cli

table Exit    | code: u8 {
  done        | 0
  bad_request | 2
  damaged     | 4
  io_failed   | 5
}

fn init(folder: Path, options: InitOptions) {
  seed = options.seed else Random.bytes(8).load_le64(0)
  builder.create(folder, Settings {
    seed,
    max_shard_keys: options.shard_keys,
    max_shard_bytes: options.shard_bytes,
  })
}

fn stat(folder: Path, options: StatOptions) {
  edition = Reader.open(folder).manifest
  io.with_stdout(add => {
    add("edition {edition.edition}\nkeys {edition.key_count()}\nshards {edition.shards.size}\n")
    if options.shards {
      for listing in edition.shards {
        summary = listing.summary
        add("{layout.shard_name(listing)} keys {summary.key_count} bytes {summary.file_size}\n")
      }
    }
  })
}

fn run(command: Command) -> Exit {
  match command {
    :init(folder, options) => init(folder.path(), options)
    :stat(folder, options) => stat(folder.path(), options)
  }

  :done
}

fn report(exit: Exit, message: Str) -> u8 {
  io.report(exit.code, "sealed: {system.unquoted_line(message)}")
}

fn main() -> u8 {
  command = cli.read<Command>("sealed") catch e { return cli.report(e) }
  exit = run(command) catch failure {
    return match failure {
      builder.FolderInUse(_) => report(:bad_request, "a new table needs an empty folder")
      layout.NotATable(_) => report(:bad_request, "there's no table in that folder")
      layout.Damaged(e) => report(:damaged, "the file {e.name} is damaged or missing")
      io.Error(e) => report(:io_failed, "{e}")
    }
  }

  exit.code
}
