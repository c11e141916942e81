import system { FakeDisk, FakeStdin, FakeStdout }
import unix { FakeProcess }
import ./builder
import ./destination { Destination }
import ./manifest { Settings }
import ./shard { Effort }
import ./splitting { Search }

with Fs, Disk, FileInfo, FileControl = FakeDisk.new()
with Stdin = FakeStdin.new(""), Stdout, Console = FakeStdout.new()
with Process = FakeProcess.new()

fn create(max_shard_bytes: Int) {
  builder.create("t", Settings { seed: 1, max_shard_keys: 1000, max_shard_bytes })
}

fn store(records: [(Int, Text)]) {
  Fs.files["batch"] = records.map(((key, value)) => "put\tk{key}\t{value}\n").join("").into_bytes()
  destination = Destination.open("t")
  changes = destination.read_batch("batch", :update, Sizes {})
  search = Search { effort: Effort { attempts: 8, tries: 32_768 }, splits_on_failure: true }
  _ = builder.apply(destination, changes, search, Sizes {})
}

fn bytes_read() -> Int {
  Disk.read_at.calls.sum(call => if call.result is some(:ok(count)) { count } else { 0 })
}

// Looks up some keys, and returns what that printed and how many bytes it read.
fn look_up(keys: [Int], sizes: Sizes) -> (Text, Int) {
  Stdin.input = keys.map(key => "k{key}\n").join("").into_bytes()
  before = bytes_read()
  answer_all(Reader.open("t"), sizes)
  (Stdout.out.utf8_lossy(), bytes_read() - before)
}

test "absent keys don't read a long value again and again" {
  create(1)
  store([(0, "x".repeat(2_000_000))])
  (printed, size) = look_up(List.filled_by(200, n => n + 1), Sizes { min_round: 1 })
  expect printed == "absent\n".repeat(200)
  expect size < 3_000_000
}

type ValueSizes = List<u8> where it.size <= 24

// Keys are answered singly, in many small rounds, or in one.
const ways_to_ask = [
  Sizes {},
  Sizes { keys_piece: 100, min_round: 1, min_round_memory: 1, max_round_memory: 1 },
  Sizes { min_round: 1 },
]

// Makes a table whose values have these sizes in KB, and returns its records. A second batch adds a
// key, often by a patch.
fn make_table(sizes: ValueSizes, is_one_shard: Bool) -> Map<Int, Text> {
  create(if is_one_shard { 1 << 24 } else { 300_000 })
  records = List.filled_by(sizes.size, key => (key, "{key % 10}".repeat(1000 * Int(sizes[key]))))
  store(records)
  store([(24, "new".repeat(9000))])
  Map.of_pairs(records + [(24, "new".repeat(9000))])
}

test "however they're asked for, absent keys cost one read of the table and a little each" (
  sizes: ValueSizes,
  is_one_shard: Bool,
  way: u8,
) {
  set_time_limit(120s)
  records = make_table(sizes, is_one_shard)
  (printed, size) = look_up(List.filled_by(500, n => 100 + n), ways_to_ask[way % 3])
  expect printed == "absent\n".repeat(500)
  expect size <= records.values().sum(value => value.size) + 500 * 8000
}

test "the keys that are there are still found after many absent ones" (
  sizes: ValueSizes,
  is_one_shard: Bool,
  way: u8,
) {
  set_time_limit(120s)
  records = make_table(sizes, is_one_shard)
  keys = List.filled_by(300, n => 299 - n)
  expect look_up(keys, ways_to_ask[way % 3]).0
    == keys.map(key => records.get(key).map(value => "found\t{value}\n") else "absent\n").join("")
}
