import system { FakeDisk }
import tasks
import ./manifest { Settings }
import ./shard { Effort }

with Fs, Disk, FileInfo, FileControl = FakeDisk.new()

// The real sizes, divided by 256.
const small_sizes = Sizes {
  batch_piece: 1 << 13,
  batch_memory: 1 << 15,
  batch_stage: 1 << 17,
  part_count: 256,
  job_changes: 1 << 9,
  job_bytes: 1 << 16,
}

const settings = Settings { seed: 1, max_shard_keys: 64, max_shard_bytes: 1 << 16 }
const batch_bytes = 8 << 20

// Drafts a batch of 8 MB, whose values have this size and letter, with only 2 MB of memory.
fn draft_in_little_memory(
  published: Manifest,
  value_size: Size,
  letter: Str,
  mode: Mode = :update,
) -> Draft {
  value = letter.repeat(value_size)
  lines = List.filled_by(batch_bytes / value_size, n => "put\tk{n}\t{value}\n")
  draft_text_in_little_memory(published, lines.join(""), mode)
}

fn draft_text_in_little_memory(published: Manifest, take text: Text, mode: Mode) -> Draft {
  folder = io.Folder.open_or_create("t")
  Fs.files["batch"] = text.into_bytes()
  changes = Intake.read("batch", mode, folder, settings.seed, small_sizes)
  changes.check()

  search = Search { effort: Effort { attempts: 8, tries: 32_768 }, splits_on_failure: true }
  tasks.isolated(
    limits: tasks.Limits { memory: 2 << 20 },
    () => draft(folder, published, changes, search, small_sizes),
  )
}

test "a batch of a few long values needn't fit in memory" {
  empty = Manifest { edition: 0, settings, shards: [] }
  expect draft_in_little_memory(empty, 8192, "a").keys == Tally { added: 1024 }
}

test "no batch need fit in memory, whatever its values' size and whatever the table has already" {
  set_time_limit(120s)
  value_size = each(128, 512, 2048, 32_768)
  count = batch_bytes / value_size
  empty = Manifest { edition: 0, settings, shards: [] }
  first = draft_in_little_memory(empty, value_size, "a")
  expect first.keys == Tally { added: count }
  second = draft_in_little_memory(first.next, value_size, "b")
  expect second.keys == Tally { replaced: count }
  expect draft_in_little_memory(second.next, value_size / 2, "c").keys
    == Tally { added: count, replaced: count }
}

test "a replacement needn't fit in memory, and nor need the table that it replaces" {
  set_time_limit(120s)
  first = draft_in_little_memory(Manifest { edition: 0, settings, shards: [] }, 512, "a")
  value_size = each(256, 1024, 32_768)
  (before, after) = (batch_bytes / 512, batch_bytes / value_size)
  expect draft_in_little_memory(first.next, value_size, "b", :replace).keys == Tally {
    added: max(after - before, 0),
    replaced: min(before, after),
    deleted: max(before - after, 0),
  }
}

test "a log of changes needn't fit in memory" {
  lines = List.filled_by(batch_bytes / 128, n => "put\tk{n % 400}\t{n.zero_pad(120)}\n")
  empty = Manifest { edition: 0, settings, shards: [] }
  expect draft_text_in_little_memory(empty, lines.join(""), :update).keys == Tally { added: 400 }
}

// Few of a log's bytes are left in the table. Its keys may take turns or come in runs, its values
// may get shorter at the end, and its keys may be deleted as it goes, or be absent all along.
type LogShape = turns | runs | shrinking | queue | deletions

// Returns a log of about 4 MB, and the records that it leaves of some others.
fn log_of(shape: LogShape, key_count: Int, take records: Map<Int, Text>) -> (Text, Map<Int, Text>) {
  count = batch_bytes / 512
  var text = ""
  for n in 0..count {
    (key, size) = match shape {
      :turns => (n % key_count, 250)
      :runs => (n * key_count / count, 250)
      :shrinking => (n % key_count, if n < count - key_count { 250 } else { 1 })
      :queue => (n, 250)
      :deletions => (n % key_count, 1)
    }

    records[key] = n.zero_pad(size)
    text.add("put\tk{key}\t{n.zero_pad(size)}\n")
    if shape == :deletions { text.add("del\t{n.zero_pad(250)}\n") }
    if shape == :queue and n >= key_count {
      _ = records.swap_remove(n - key_count)
      text.add("del\tk{n - key_count}\n")
    }
  }

  (text, records)
}

test "no log need fit in memory, whatever its lines leave and whatever the table has already" {
  set_time_limit(120s)
  (shape, key_count) = (each(LogShape.all), each(3, 400))
  (stored_count, mode) = each((0, Mode.update), (50, :update), (50, :replace), (900, :update))
  stored = Map.of_pairs(List.filled_by(stored_count, key => (key, copy "stored")))
  empty = Manifest { edition: 0, settings, shards: [] }
  text = stored.map((key, value) => "put\tk{key}\t{value}\n").join("")
  published = draft_text_in_little_memory(empty, text, :update).next

  (log, expected) = log_of(shape, key_count, if mode == :update { copy stored } else { Map() })
  var found = Map<Int, Text>(), buffer = List<u8>()
  for listing in draft_text_in_little_memory(published, log, mode).next.shards {
    size = layout.read_shard(io.Folder.open_to_read("t"), listing, edit buffer)
    for record in layout.records_in(buffer[..size], listing) {
      found[record.key[1..].to_int() else panic("it's a number")] = record.value.utf8_lossy()
    }
  }

  expect found == expected
}
