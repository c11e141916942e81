// Keeping past editions, and reading them.
import server/scenarios {
  CommandResult, check_all_or_nothing, remove_file, run_command, write_file,
}
import /src/layout
import /src/main { Pieces }
import /src/manifest { Manifest }
import ./helpers/commands {
  apply_lines, expect_contents, expect_diff, expect_files_of, expect_kept, finish_reader,
  keep_latest, publish_days, readings, roll_back, start_reader,
}
import ./helpers/disk { patch_names, saved_manifest }
import ./helpers/results { damaged, no_table, not_kept, printed }
import ./helpers/slow_model {
  Change, KeyNumber, Records, changes_to, follow, lines_between, lines_of, puts,
}
import ./helpers/tables { with_table, with_table_in }

test "a table keeps one edition until it's told to keep more, and edition 0 counts" with scenarios {
  with_table(() => {
    expect_kept(1, [0])
    keep_latest(3)
    expect_kept(3, [0])
    publish_days(1, 2)
    expect_kept(3, [0, 1, 2])
    publish_days(3, 4)
    expect apply_lines([]) == ["edition 4 is unchanged"]
    expect_kept(3, [2, 3, 4])
    expect_files_of([2, 3, 4])
  })
}

test "`keep` takes a count from 1 to 1,000, and needs a table" with scenarios {
  with_table(() => {
    keep_latest(1000)
    for count in ["0", "1001", "-1", "x", ""] {
      expect run_command("keep t {count}").exit_code == 2
    }

    expect_kept(1000, [0])
    for command in ["keep u 2", "editions u"] { expect run_command(command) == no_table() }
  })
}

test "a lower count pushes editions out at once and for good, and their files go later"
    with scenarios {
  with_table(() => {
    keep_latest(4)
    publish_days(1, 4)
    keep_latest(2)
    expect_kept(2, [3, 4])
    keep_latest(4)
    expect_kept(4, [3, 4])
    expect_files_of([1, 2, 3, 4])

    expect run_command("clean t") == printed("removed 10 files\n")
    publish_days(5, 5)
    expect_kept(4, [3, 4, 5])
    expect_files_of([3, 4, 5])
  })
}

test "whatever fails, the count is set whole or not at all" with scenarios {
  set_time_limit(120s)
  with_table(() => {
    keep_latest(3)
    publish_days(1, 2)
    check_all_or_nothing("keep t {each(1, 2, 3, 5)}", reads: ["editions t", "dump t"])
  })
}

test "a past edition reads just as it did when it was published" with scenarios {
  with_table_in(each(Pieces.all), "--shard-keys 402", () => {
    keep_latest(9)
    var first_readings = List<List<CommandResult>>()
    for lines in [puts(0, 400), puts(0, 1, "new"), ["del\tk3\n"], puts(0, 500, "last")] {
      first_readings.push(readings())
      _ = apply_lines(lines)
    }

    first_readings.push(readings())
    expect patch_names().size == 2
    for edition, expected in first_readings { expect readings("--edition {edition}") == expected }
  })
}

test "an edition that isn't kept can't be read, even if its files are there" with scenarios {
  with_table(() => {
    keep_latest(3)
    publish_days(1, 1)
    reader = start_reader()
    publish_days(2, 4)
    keep_latest(2)
    write_file("t/edition-5", manifest.encode(Manifest { ..saved_manifest(4), edition: 5 }))

    // These are swept away, open, waiting for a sweep, a draft, and far from any that was
    // published.
    for edition in [0, 1, 2, 5, 6, -1, Int.max_value()] {
      for result in readings("--edition {edition}") { expect result == not_kept(edition) }
      for command in ["rollback t {edition}", "diff t {edition} 4", "diff t 3 {edition}"] {
        expect run_command(command) == not_kept(edition)
      }
    }

    finish_reader(reader, "day 1")
  })
}

test "a kept edition with a missing file is damaged" with scenarios {
  with_table(() => {
    keep_latest(2)
    publish_days(1, 2)
    name = each(copy "edition-1", layout.shard_name(saved_manifest(1).shards[0]))
    remove_file("t/{name}")
    complaint = damaged(name)
    for command in ["verify", "dump"] { expect run_command("{command} t --edition 1") == complaint }
    if name == "edition-1" { expect run_command("editions t") == complaint }
    expect run_command("verify t") == printed("edition 2 is sound\n")
  })
}

// A slow model of a table, which has a whole copy of each kept edition's records, oldest first.
type History { keep_count: Int = 1, kept: List<(Int, Records)> }

fn History.latest(self) -> (Int, Records) { @kept[@kept.size - 1] }

fn History.publish(edit self, records: Records) {
  @kept.push((@latest().0 + 1, records))
  @set_count(@keep_count)
}

fn History.set_count(edit self, count: Int) {
  @keep_count = count
  while @kept.size > count { _ = @kept.remove(0) }
}

fn History.expect_in_table(self) {
  lines = @kept.map(((edition, records)) => "edition {edition} keys {records.size}\n")
  expect run_command("editions t") == printed("keep {@keep_count}\n" + lines.join(""))
  for (edition, records) in @kept { expect_contents(lines_of(records), "t --edition {edition}") }
  for edition in [@kept[0].0 - 1, @latest().0 + 1] {
    expect run_command("stat t --edition {edition}") == not_kept(edition)
  }
}

// A batch changes a run of keys, and a rollback counts through the kept editions from the oldest.
type Event = put(KeyNumber, u8) | del(KeyNumber, u8) | roll_back(u8) | keep(u8) | clean
type Events = List<Event> where it.size <= 16

fn History.apply(edit self, changes: [Change]) {
  records = copy @latest().1
  var next = copy records
  _ = follow(edit next, changes)
  _ = apply_lines(lines_between(records, next))
  if next != records { @publish(next) }
}

// Does something to both the table and its model. A run has at most `longest` keys.
fn History.follow(edit self, event: Event, longest: Int) {
  (edition, records) = copy @latest()
  match event {
    :put(first, count) => @apply(changes_to(first, first + count % longest + 1, "{edition % 3}"))
    :del(first, count) => @apply(changes_to(first, first + count % longest + 1, none))
    :roll_back(choice) => {
      (target, restored) = copy @kept[Int(choice) % @kept.size]
      if saved_manifest(target).shards == saved_manifest(edition).shards {
        expect run_command("rollback t {target}") == printed("edition {edition} is unchanged\n")
        expect restored == records
      } else {
        roll_back(target, edition + 1)
        @publish(restored)
      }
    }
    :keep(choice) => {
      keep_latest(choice % 6 + 1)
      return @set_count(choice % 6 + 1)
    }
    :clean => expect run_command("clean t").exit_code == 0
  }

  expect_files_of(@kept.map(((number, _)) => number))
}

test "after any batches, rollbacks and counts, a table is as a list of Maps would be" (
  events: Events,
  is_patched: Bool,
) with scenarios {
  set_time_limit(120s)
  (shard_keys, key_count, longest) = if is_patched { (210, 400, 3) } else { (4, 20, 12) }
  with_table_in(:usual, "--shard-keys {shard_keys}", () => {
    var model = History { kept: [(0, Map())] }
    model.follow(:keep(3), longest)
    model.apply(changes_to(0, key_count, "v"))
    for event in events {
      model.follow(event, longest)
      model.expect_in_table()
    }

    // Another table, whose seed and shards differ, follows the diffs from each edition to another.
    (latest, latest_records) = model.latest()
    _ = run_command("init u --seed 2")
    _ = run_command("apply u", input: lines_of(latest_records).join(""))
    var source = latest, held = copy latest_records
    for (target, records) in model.kept {
      difference = expect_diff(source, target, lines_between(held, records))
      expect run_command("apply u", input: difference).exit_code == 0
      expect_contents(lines_of(records), "u")
      (source, held) = (target, records)
    }
  })
}
