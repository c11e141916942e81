import system { FakeDisk }

with Fs, Disk, FileInfo, FileControl = FakeDisk.new()

const small_sizes = Sizes { batch_piece: 200, batch_memory: 400, batch_stage: 800, part_count: 8 }

// Reads a batch of 4,000 lines, which go round this many keys.
fn read_log(key_count: Size) -> Intake {
  Fs.files["batch"] =
    List.filled_by(4000, n => "put\tk{n % key_count}\t{n}\n").join("").into_bytes()
  Intake.read("batch", :update, io.Folder.open_or_create("t"), 1, small_sizes)
}

test "what's held of a log depends on its keys, and not on its lines" {
  key_count = each(1, 7, 200)
  log = read_log(key_count)
  expect log.count_in(log.all_parts()) <= 5 * key_count + 100

  loaded = log.load(log.all_parts())
  latest = log.batch_of(loaded)
  values = latest.changes_in(Span { start: 0, end: latest.size() }).map(it => it.value?.to_int())
  expect values.map(value => value else -1).sorted()
    == List.filled_by(key_count, n => 4000 - key_count + n)
}

test "a batch whose keys all differ isn't copied" {
  batch = read_log(4000)
  expect batch.pieces.size == batch.outlines.size
  expect batch.has_only_distinct_puts(0)
}

test "a log that isn't worth condensing holds no tags, and none of its parts is taken for plain" {
  log = read_log(2000)
  expect log.pieces.size == log.outlines.size and not log.has_tags
  expect every part in 0..log.part_count() { not log.has_only_distinct_puts(part) }
}
