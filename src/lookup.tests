import system { FakeDisk, FakeStdin, FakeStdout }
import unix { FakeProcess }
import ./builder
import ./destination { Destination }
import ./intake { Intake }
import ./manifest { Settings }
import ./shard { Effort }
import ./splitting { Search }

with Fs, Disk, FileInfo, FileControl = FakeDisk.new()
with Stdin = FakeStdin.new(""), Stdout, Console = FakeStdout.new()
with Process = FakeProcess.new()

fn create(max_shard_bytes: Int) {
  builder.create("t", Settings { seed: 1, max_shard_keys: 1000, max_shard_bytes })
}

fn store(records: [(Int, Text)]) {
  Fs.files["batch"] = records.map(((key, value)) => "put\tk{key}\t{value}\n").join("").into_bytes()
  destination = Destination.open("t")
  changes = Intake.read("batch", :update, destination.folder, destination.seed, Sizes {})
  search = Search { effort: Effort { attempts: 8, tries: 32_768 }, splits_on_failure: true }
  _ = builder.apply(destination, "t", changes, search, Sizes {})
}

fn bytes_read() -> Int {
  Disk.read_at.calls.sum(call => if call.result is some(:ok(count)) { count } else { 0 })
}

// Looks up some keys, and returns what that printed and how many bytes it read.
fn look_up(keys: [Int], sizes: Sizes) -> (Text, Int) {
  Stdin.input = keys.map(key => "k{key}\n").join("").into_bytes()
  before = bytes_read()
  answer_all(Reader.open("t"), sizes)
  (Stdout.out.utf8_lossy(), bytes_read() - before)
}

test "absent keys don't read a long value again and again" {
  create(1)
  store([(0, "x".repeat(2_000_000))])
  (printed, size) = look_up(List.filled_by(200, n => n + 1), Sizes { min_round: 1 })
  expect printed == "absent\n".repeat(200)
  expect size < 3_000_000
}
