// Batches that wait in temporary files, are rebuilt in bulk, or are logs that get condensed.
import server/scenarios { check_all_or_nothing, run_command, write_file }
import /src/main { Pieces, on_machine_with, tiny_sizes }
import /src/sizes { Sizes }
import ./helpers/commands { apply_lines, expect_contents, listed_shards, replace_with }
import ./helpers/results { no_end, no_lines, printed, refused }
import ./helpers/slow_model {
  FewRuns, KeyNumber, Records, Run, changes_in, changes_to, follow, lines_for, lines_of,
  plain_report, puts,
}
import ./helpers/tables { with_table_in }

type RunBatches = List<FewRuns> where it.size <= 3

// Returns all that's printed by applying each batch, and listing the shards and keys after it.
fn transcript(pieces: Pieces, options: Str, batches: RunBatches) -> List<Text> {
  var lines = List<Text>()
  with_table_in(pieces, options, () => {
    for runs in batches {
      lines += apply_lines(lines_for(changes_in(runs, size_limit: 8)))
      lines += listed_shards().map(listed => "{listed.name} {listed.key_count}")
      lines += run_command("dump t").stdout.lines().sorted().map(line => copy line)
    }
  })

  lines
}

test "a rebuild in bulk makes the same shards as a plain one" (batches: RunBatches, limit: u8)
    with scenarios {
  options = "--shard-keys {[7, 30, 100][limit % 3]} --shard-bytes {[150, 9999][limit % 2]}"
  expect transcript(:tiny, options, batches) == transcript(:usual, options, batches)
}

test "bulk makes the same shards for a first batch, or one that overrides, deletes or does nothing"
    with scenarios {
  batches: RunBatches = [
    [:put(0, 120, 1)],
    each([:put(0, 120, 1)], [:del(0, 199)], [:put(90, 199, 2), :del(100, 9), :put(105, 50, 3)]),
  ]

  options = "--shard-keys {each(1, 3, 7, 60)}"
  expect transcript(:tiny, options, batches) == transcript(:usual, options, batches)
}

test "bulk makes the same shards for values so long that their bytes divide the work"
    with scenarios {
  options = "--shard-keys {each(7, 999)} --shard-bytes {each(1, 700, 5000)}"
  batches = [
    puts(0, 90, "x".repeat(200)),
    puts(60, 120, "y".repeat(17)) + puts(7, 8, "z".repeat(6000)),
  ]
  var listings = List<Text>()
  for pieces in Pieces.all {
    with_table_in(
      pieces,
      options,
      () => for lines in batches {
        _ = apply_lines(lines)
        expect run_command("verify t").exit_code == 0
        listings.push(run_command("stat t --shards").stdout)
      },
    )
  }

  expect listings[..2] == listings[2..]
}

test "whatever fails, a batch that waits in temporary files is published whole or not at all"
    with scenarios {
  set_time_limit(120s)
  with_table_in(:tiny, "--shard-keys 12", () => {
    write_file("batch", puts(0, 16).join(""))
    check_all_or_nothing("apply t batch", reads: ["dump t", "stat t"])
  })
}

// Each turn goes round the same few keys.
type Turns = List<(KeyNumber, KeyNumber, u8?)> where it.size <= 12

test "a log that's condensed as it arrives leaves what a Map would" (
  turns: Turns,
  stored_count: KeyNumber,
  is_replacement: Bool,
) with scenarios {
  set_time_limit(120s)
  var runs = [Run.put(0, 24, 0), Run.del(3, 9)].repeat(3)
  for (first, count, size) in turns {
    runs.push(size.map(value => Run.put(first, count, value)) else :del(first, count))
  }

  var model = Records(), next = Records()
  with_table_in(:tiny, "--shard-keys 7", () => {
    _ = apply_lines(follow(edit model, changes_to(9, 9 + stored_count, "x")))
    if not is_replacement { next = copy model }
    lines = ["begin\n"] + follow(edit next, changes_in(runs.repeat(2)))
    options = if is_replacement { "--replace" } else { "" }
    expect run_command("apply t {options}", input: lines.join(""))
      == refused(2, "line {lines.size + 1}: {no_end}")
    expect apply_lines(lines + ["end\n"], options).first_items(2)
      == plain_report(min(stored_count, 1), model, next)
    expect_contents(lines_of(next))
  })
}

test "whatever fails, a log that's condensed is published whole or not at all" with scenarios {
  set_time_limit(120s)
  sizes = Sizes { ..tiny_sizes, batch_piece: 100, part_count: 2, job_changes: 99, job_bytes: 999 }
  on_machine_with(sizes, () => {
    _ = run_command("init t --seed 1")
    write_file("batch", List.filled_by(9, day => puts(0, 3, "{day}")).flatten().join(""))
    check_all_or_nothing("apply t batch", reads: ["dump t", "stat t"])
  })
}

test "a short log is applied, and a later edition that nobody has open goes without a word"
    with scenarios {
  with_table_in(each(Pieces.all), "", () => {
    turns = List.filled_by(5, i => {
      "put\tLHR\tlhr {i + 1}\nput\tTXL\ttxl {i + 1}\nput\tCDG\tcdg {i + 1}\n"
    })

    write_file("log", turns.join("") + "del\tTXL\ndel\tCDG\nput\tCDG\tRoissy\n")
    expect run_command("apply t log") == printed(
      "published edition 1\nkeys: 2 added, 0 replaced, 0 deleted\n"
        + "shards: 0 kept, 0 retired, 1 built\n"
    )
    expect run_command("lookup t", input: "no1\nno2\nLHR\nno3\nTXL\nCDG\nno1\n")
      == printed("absent\nabsent\nfound\tlhr 5\nabsent\nabsent\nfound\tRoissy\nabsent\n")

    write_file("t/edition-2", "left by a restore, with no reader\n")
    expect apply_lines(["put\tLHR\tHeathrow\n", "put\tCDG\tOrly\n", "put\tCDG\tRoissy\n"]) == [
      "published edition 2",
      "keys: 0 added, 1 replaced, 0 deleted",
      "shards: 0 kept, 1 retired, 1 built",
    ]

    expect run_command("apply t --replace") == refused(2, "line 1: {no_lines}")
    expect run_command("lookup t", input: "LHR\nCDG\n")
      == printed("found\tHeathrow\nfound\tRoissy\n")
    expect replace_with(["begin\n", "end\n"]) == [
      "published edition 3",
      "keys: 0 added, 0 replaced, 2 deleted",
      "shards: 0 kept, 1 retired, 0 built",
    ]

    expect replace_with([]) == ["edition 3 is unchanged"]
  })
}
