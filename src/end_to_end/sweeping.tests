// Removing the files that nobody needs, and no others.
import server/scenarios { CommandResult, power_loss, run_command, write_file }
import /src/layout
import /src/manifest
import ./helpers/commands {
  apply_lines, expect_contents, expect_files_of, expect_kept, finish_reader, keep_latest,
  listed_shards, publish_days, readings, roll_back, start_reader,
}
import ./helpers/disk {
  bytes_of, file_names, fill_with_junk, remove_or_fill_with_junk, saved_manifest,
}
import ./helpers/results { damage_to, damaged, printed }
import ./helpers/slow_model { puts }
import ./helpers/tables { with_batches, with_patched_table, with_table }

test "each open reader finishes with the edition that it opened" with scenarios {
  with_table(() => {
    _ = apply_lines(puts(0, 16, "monday"))
    early = start_reader()
    _ = apply_lines(puts(0, 16, "tuesday"))
    late = start_reader()
    _ = apply_lines(puts(0, 16, "wednesday"))
    _ = apply_lines(puts(0, 16, "thursday"))
    expect run_command("get t k0") == printed("thursday\n")
    expect run_command("clean t")
      == printed("removed 0 files\nedition 1 is still in use\nedition 2 is still in use\n")

    finish_reader(late, "tuesday")
    expect run_command("clean t") == printed("removed 5 files\nedition 1 is still in use\n")
    finish_reader(early, "monday")
    _ = apply_lines([])
    expect_files_of([4])
  })
}

test "an open reader keeps its edition's patches" with scenarios {
  with_patched_table(:usual, () => {
    reader = start_reader()
    _ = apply_lines(puts(0, 400, "later"))
    reader.type_text("k0\n")
    reader.close_input()
    expect reader.wait_for_exit(1s) == 0 and reader.stdout() == "absent\nfound\tnew\n"
    expect run_command("clean t") == printed("removed 3 files\n")
  })
}

test "a reader that's killed holds nothing back" with scenarios {
  with_table(() => {
    _ = apply_lines(puts(0, 16))
    reader = start_reader()
    _ = apply_lines(puts(0, 1, "new"))
    reader.signal(:kill)
    _ = reader.wait_for_exit(1s)
    expect run_command("clean t") == printed("removed 2 files\n")
    expect_files_of([2])
  })
}

test "`clean` says that an edition is in use only once it isn't kept" with scenarios {
  with_table(() => {
    keep_latest(2)
    publish_days(1, 1)
    reader = start_reader()
    publish_days(2, 2)
    expect run_command("clean t") == printed("removed 0 files\n")
    publish_days(3, 3)
    expect run_command("clean t") == printed("removed 0 files\nedition 1 is still in use\n")
    expect_kept(2, [2, 3])
    finish_reader(reader, "day 1")
  })
}

test "a reader finishes with a past edition that stops being kept" with scenarios {
  with_table(() => {
    keep_latest(2)
    publish_days(1, 2)
    reader = start_reader("t --edition 1")
    if each(false, true) { keep_latest(1) } else { publish_days(3, 3) }
    expect run_command("clean t") == printed("removed 0 files\nedition 1 is still in use\n")
    finish_reader(reader, "day 1")
    expect run_command("clean t") == printed("removed 5 files\n")
  })
}

test "a sweep leaves other people's files alone" with scenarios {
  with_table(() => {
    for name in [
      "README", "7", "edition-07", "edition-1.bak", "shard-notes", "shard-1-2", "spill-1",
    ] {
      write_file("t/{name}", "mine")
    }

    expect run_command("clean t") == printed("removed 0 files\n")
  })
}

test "a sweep removes a temporary file that a killed batch has left" with scenarios {
  with_table(() => {
    write_file("t/{layout.spill_name(each(0, u64.max_value()))}", "")
    expect run_command("clean t") == printed("removed 1 file\n")
  })
}

test "a batch that fails partway leaves no files behind" with scenarios {
  with_table(() => {
    _ = apply_lines(puts(0, 16))
    last = listed_shards()[3].name
    write_file("t/{last}", "damaged")
    expect run_command("apply t", input: puts(0, 16, "new").join("")) == damaged(last)
    expect_files_of([1])
  })
}

test "whatever fails, the next builder removes what was left, and nothing else" with scenarios {
  with_batches(() => {
    _ = simulate(() => run_command("apply t renew"))
    expect run_command("clean t").exit_code == 0
    is_published = run_command("get t k0") == printed("new\n")
    expect_files_of([if is_published { 2 } else { 1 }])

    power_loss()
    expect_contents(if is_published { puts(0, 7, "new") } else { puts(0, 8) })
  })
}

test "damage to a file that only past editions need stops no batch, and costs them no other file"
    with scenarios {
  with_table(() => {
    keep_latest(5)
    publish_days(1, 4)
    roll_back(1, 5)
    publish_days(6, 6)
    (edition, day) = each((2, 2), (3, 3), (5, 1))
    name = each("edition-{edition}", layout.shard_name(saved_manifest(edition).shards[0]))
    sound = bytes_of(name)
    remove_or_fill_with_junk(name)

    keep_latest(6)
    expect run_command("apply t", input: puts(0, 16, "day 7").join("")).exit_code == 0
    expect readings().all(result => result.exit_code == 0 and result.stderr == "")
    expect_contents(puts(0, 16, "day 7"))
    _ = run_command("clean t")

    write_file("t/{name}", sound)
    expect run_command("verify t --edition {edition}") == printed("edition {edition} is sound\n")
    expect run_command("get t k0 --edition {edition}") == printed("day {day}\n")
    expect_files_of([2, 3, 4, 5, 6, 7])
  })
}

test "a batch doesn't read the manifests of editions whose bases are kept" with scenarios {
  with_table(() => {
    keep_latest(6)
    publish_days(1, 4)
    roll_back(3, 5)
    publish_days(6, 6)
    sound = [3, 4, 5].map(edition => (edition, manifest.encode(saved_manifest(edition))))
    for (edition, _) in sound { fill_with_junk("edition-{edition}") }
    publish_days(7, 7)

    for (edition, contents) in sound { write_file("t/edition-{edition}", contents) }
    expect_files_of([2, 3, 4, 5, 6, 7])
  })
}

test "a damaged manifest holds back old files until it's pushed out, but not a draft's"
    with scenarios {
  with_table(() => {
    keep_latest(2)
    publish_days(1, 2)
    fill_with_junk("edition-1")
    names = file_names()
    write_file("t/shard-3-0000000000000000", "left by a builder that was killed")
    expect run_command("apply t") == CommandResult {
      stdout: "edition 2 is unchanged\n",
      stderr: "sealed: old files weren't removed: {damage_to("edition-1")}\n",
    }

    expect run_command("clean t") == damaged("edition-1")
    expect file_names() == names
    expect run_command("apply t", input: puts(0, 16).join("")).exit_code == 0
    expect_files_of([2, 3])
  })
}
