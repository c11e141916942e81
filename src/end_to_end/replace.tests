// `apply --replace`.
import server/scenarios {
  CommandResult, check_all_or_nothing, check_concurrent, run_command, start_command, write_file,
}
import /src/batch { Mode }
import /src/main { Pieces }
import ./helpers/commands {
  apply_lines, apply_text, expect_contents, expect_diff, expect_files_of, finish_reader,
  keep_latest, listed_shards, publish_days, replace_with, roll_back, start_reader,
}
import ./helpers/disk { file_names, fill_with_junk, patch_names }
import ./helpers/results {
  damaged, no_end, no_hash, no_lines, not_a_change, printed, refused, unfinished,
}
import ./helpers/slow_model {
  FewRuns, Records, changes_in, dels, follow, keys_up_to, lines_of, plain_report, puts,
}
import ./helpers/tables {
  with_batches, with_linked_tables, with_patched_table, with_table, with_table_in,
}

test "a table can be made to match a whole export" with scenarios {
  with_table_in(each(Pieces.all), "", () => {
    _ = apply_lines(["put\tLHR\tHeathrow\n", "put\tTXL\tTegel\n", "put\tCDG\tRoissy\n"])
    (lhr, cdg, ber) =
      ("put\tLHR\tHeathrow\n", "put\tCDG\tCharles de Gaulle\n", "put\tBER\tBrandenburg\n")
    expect replace_with([lhr, cdg, ber]) == [
      "published edition 2",
      "keys: 1 added, 1 replaced, 1 deleted",
      "shards: 0 kept, 1 retired, 1 built",
    ]

    expect run_command("lookup t", input: "LHR\nTXL\nCDG\nBER\n")
      == printed("found\tHeathrow\nabsent\nfound\tCharles de Gaulle\nfound\tBrandenburg\n")
    expect run_command("apply t --replace", input: "{lhr}put\tBER\n")
      == refused(2, "line 2: {not_a_change}")

    write_file("export", "begin\nput\tBER\tSchoenefeld\n{cdg}{lhr}{ber}end\n")
    expect run_command("apply t export --replace") == printed("edition 2 is unchanged\n")
    expect replace_with([ber, lhr, "del\tBER\n", "del\tSXF\n"]) == [
      "published edition 3",
      "keys: 0 added, 0 replaced, 2 deleted",
      "shards: 0 kept, 1 retired, 1 built",
    ]

    expect run_command("dump t") == printed(lhr)
  })
}

test "a replacement keeps the shards that stay the same, and drops those that it doesn't mention"
    with scenarios {
  with_table_in(each(Pieces.all), "--shard-keys 4", () => {
    _ = apply_lines(puts(0, 16))
    expect replace_with(puts(0, 16)) == ["edition 1 is unchanged"]

    // A dump has the four shards' records in turn.
    var lines = run_command("dump t").stdout.lines().map(line => "{line}\n")
    dropped = each(0..4)
    lines.remove_range(4 * dropped, 4 * dropped + 4)
    expect replace_with(lines)[1..]
      == ["keys: 0 added, 0 replaced, 4 deleted", "shards: 3 kept, 1 retired, 0 built"]
    expect replace_with(lines[1..])[1..]
      == ["keys: 0 added, 0 replaced, 1 deleted", "shards: 2 kept, 1 retired, 1 built"]
    expect_contents(lines[1..])

    expect replace_with(["begin\n", "end\n"])[1..]
      == ["keys: 0 added, 0 replaced, 11 deleted", "shards: 0 kept, 3 retired, 0 built"]
    expect_files_of([4])
  })
}

test "an export that's small enough to be a patch still deletes the other keys" with scenarios {
  with_patched_table(each(Pieces.all), () => {
    expect replace_with(puts(0, 1, "new") + puts(1, 400)) == ["edition 2 is unchanged"]
    expect replace_with(puts(0, 2, "new"))[1] == "keys: 0 added, 1 replaced, 398 deleted"
    expect_contents(puts(0, 2, "new"))
    expect patch_names().is_empty()
    expect_files_of([3])
  })
}

test "a framed export that's cut short at any byte, even its first, changes nothing"
    with scenarios {
  is_from_file = each(false, true)
  with_table_in(each(Pieces.all), "", () => {
    expect replace_with([]) == ["edition 0 is unchanged"]
    _ = apply_lines(puts(0, 3))
    text = "begin\nput\tk1\tnew\nend\n"
    for size in 0..text.size {
      start = text[..size]
      problem = if size == 0 {
        no_lines
      } else if start.ends_with("\n") {
        no_end
      } else {
        unfinished
      }

      expect apply_text(start, is_from_file, "--replace")
        == refused(2, "line {start.count("\n") + 1}: {problem}")
    }

    expect_contents(puts(0, 3))
    expect apply_text(text, is_from_file, "--replace").exit_code == 0
    expect_contents(puts(1, 2, "new"))

    // A line of any kind shows that the batch arrived.
    _ = replace_with(dels(9, 10))
    expect_contents([])
  })
}

test "whichever file is damaged, what `dump` printed replaces no table's records" with scenarios {
  with_linked_tables(:usual, () => {
    write_file("u/{each(file_names("u"))}", "junk\n")
    dumped = run_command(each("dump u", "dump u --framed"))
    expect dumped.exit_code == 4
    expect run_command("apply t --replace", input: dumped.stdout).exit_code == 2
    expect_contents(puts(0, 16, "monday"))
  })
}

test "an empty export is refused by a table that was filled while it was awaited" with scenarios {
  with_table(() => {
    builder = start_command("apply t --replace")
    expect builder.wait_for_exit(1s) is none
    _ = apply_lines(puts(0, 9))
    builder.close_input()
    expect builder.wait_for_exit(1s) == 2 and builder.stderr() == "sealed: line 1: {no_lines}\n"
    expect_contents(puts(0, 9))
  })
}

// Applies each batch, and checks the table against a Map. After a replacement, it also has to
// answer as a new table does that's given only that batch.
fn expect_like_new_tables(batches: [(FewRuns, Mode)], options: Str) {
  keys = keys_up_to(400)
  var model = Records(), edition = 0
  for i, (runs, mode) in batches {
    is_replacement = mode == :replace
    var next = if is_replacement { Records() } else { copy model }
    lines = ["begin\n"] + follow(edit next, changes_in(runs)) + ["end\n"]
    report = apply_lines(lines, if is_replacement { "--replace {options}" } else { options })
    expect report.first_items(2) == plain_report(edition, model, next)
    if next != model { edition += 1 }
    model = next
    expect_contents(lines_of(model))
    expect run_command("verify t") == printed("edition {edition} is sound\n")
    expect_files_of([edition])

    if is_replacement {
      expect run_command("init new{i} --seed 2") == CommandResult {}
      expect run_command("apply new{i}", input: lines.join("")).exit_code == 0
      expect run_command("lookup t", input: keys) == run_command("lookup new{i}", input: keys)
      expect replace_with(lines) == ["edition {edition} is unchanged"]
    }
  }
}

type MixedBatches = List<(FewRuns, Mode)> where it.size <= 4

test "after any batches, a replacement leaves what a new table would have, and counts as a Map does" (
  batches: MixedBatches,
  limit: u8,
  is_feeble: Bool,
  pieces: Pieces,
) with scenarios {
  set_time_limit(120s)
  with_table_in(pieces, "--shard-keys {[7, 30, 400][limit % 3]}", () => {
    expect_like_new_tables(batches, if is_feeble { "--attempts 1 --tries 1" } else { "" })
  })
}

test "a replacement in bulk leaves what a new table would, if it shrinks, shifts, grows or deletes"
    with scenarios {
  export: FewRuns = each(
    [:put(0, 149, 1)],
    [:put(75, 150, 1)],
    [:put(0, 199, 2), :put(199, 199, 1), :del(20, 9)],
    [:del(50, 199)],
    [:put(7, 1, 1)],
  )

  with_table_in(:tiny, "--shard-keys {each(3, 60, 400)}", () => {
    expect_like_new_tables([([:put(0, 150, 1)], :update), (export, :replace)], "")
  })
}

test "a damaged shard fails a replacement, even one that would leave none of its keys"
    with scenarios {
  with_table_in(each(Pieces.all), "--shard-keys 4", () => {
    _ = apply_lines(puts(0, 16))
    name = listed_shards()[each(0, 3)].name
    fill_with_junk(name)
    lines = each(dels(0, 1), puts(0, 16), puts(16, 400))
    expect run_command("apply t --replace", input: lines.join("")) == damaged(name)
    expect_files_of([1])
  })
}

test "a hash that isn't found fails a replacement, unless its shard may be split" with scenarios {
  with_table_in(:usual, "", () => {
    _ = apply_lines(puts(30, 50))
    feeble = "--replace --attempts 2 --tries 1"
    expect run_command("apply t {feeble} --no-split", input: puts(0, 40).join("")) == no_hash(40)
    expect_contents(puts(30, 50))
    expect_files_of([1])

    expect apply_lines(puts(0, 40), feeble)[1] == "keys: 30 added, 0 replaced, 10 deleted"
    expect_contents(puts(0, 40))
  })
}

test "whatever fails, a replacement is published whole or not at all" with scenarios {
  set_time_limit(120s)
  with_batches(() => check_all_or_nothing("apply t grow --replace", reads: ["dump t", "stat t"]))
}

test "a replacement takes turns with other commands" with scenarios {
  set_time_limit(120s)
  other = each("apply t renew", "apply t renew --replace", "dump t")
  with_batches(() => check_concurrent("apply t grow --replace", other, reads: ["dump t", "stat t"]))
}

test "a replacement spares open readers and kept editions, and can be undone" with scenarios {
  with_table(() => {
    keep_latest(2)
    publish_days(1, 1)
    reader = start_reader()
    _ = replace_with(puts(15, 17))
    _ = expect_diff(1, 2, dels(0, 15) + puts(15, 17))
    roll_back(1, 3)
    expect_contents(puts(0, 16, "day 1"))
    finish_reader(reader, "day 1")
  })
}
