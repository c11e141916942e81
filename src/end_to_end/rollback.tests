// `rollback`.
import server/scenarios { check_all_or_nothing, power_loss, run_command, write_file }
import /src/layout
import /src/manifest
import ./helpers/commands {
  apply_lines, expect_contents, expect_files_of, expect_kept, keep_latest, publish_days, roll_back,
}
import ./helpers/disk { file_names, remove_or_fill_with_junk, saved_manifest }
import ./helpers/results { damaged, printed }
import ./helpers/slow_model { puts }
import ./helpers/tables { with_batches, with_patched_table, with_table, with_table_in }

test "a bad batch can be seen and undone" with scenarios {
  with_table_in(:usual, "", () => {
    keep_latest(3)
    _ = apply_lines(["put\tLHR\tHeathrow\n", "put\tTXL\tTegel\n"])
    expect apply_lines(["put\tLHR\tHeathrow\n", "del\tTXL\n"]) == [
      "published edition 2",
      "keys: 0 added, 0 replaced, 1 deleted",
      "shards: 0 kept, 1 retired, 1 built",
    ]

    roll_back(1, 3)
    expect run_command("diff t 3 2") == printed("begin\ndel\tTXL\nend\n")
    expect run_command("editions t")
      == printed("keep 3\nedition 1 keys 2\nedition 2 keys 1\nedition 3 keys 2\n")
    expect run_command("lookup t --edition 2", input: "LHR\nTXL\n")
      == printed("found\tHeathrow\nabsent\n")
  })
}

test "a rollback writes only a manifest, and can be undone" with scenarios {
  with_table(() => {
    keep_latest(9)
    publish_days(1, 2)
    names = file_names()
    roll_back(1, 3)
    expect_contents(puts(0, 16, "day 1"))
    expect file_names() == (names + ["edition-3"]).sorted()

    roll_back(2, 4)
    expect_contents(puts(0, 16, "day 2"))
    expect_kept(9, [0, 1, 2, 3, 4])
    roll_back(0, 5)
    expect_contents([])
  })
}

test "a rollback may push out the edition that it goes back to, and removes old files"
    with scenarios {
  with_table(() => {
    keep_latest(2)
    publish_days(1, 2)
    roll_back(1, 3)
    expect_files_of([2, 3])
    publish_days(4, 4)
    expect_files_of([3, 4])
    expect run_command("get t k0 --edition 3") == printed("day 1\n")
    publish_days(5, 5)
    expect_files_of([4, 5])
  })
}

test "a rollback to just the published shards publishes nothing, but removes old files"
    with scenarios {
  with_table(() => {
    keep_latest(9)
    publish_days(1, 2)
    roll_back(1, 3)
    expect run_command("rollback t 1") == printed("edition 3 is unchanged\n")
    keep_latest(1)
    expect run_command("rollback t 3") == printed("edition 3 is unchanged\n")
    expect_files_of([3])
  })
}

test "a rollback brings back a shard's earlier patch, which the next batch builds on"
    with scenarios {
  with_patched_table(:usual, () => {
    keep_latest(2)
    _ = apply_lines(puts(1, 2, "bad"))
    roll_back(2, 4)
    expect apply_lines(puts(2, 3, "good"))[2] == "shards: 0 kept, 1 retired, 1 built"
    expect_contents(puts(0, 1, "new") + puts(1, 2) + puts(2, 3, "good") + puts(3, 400))
    expect_files_of([4, 5])
  })
}

test "a rollback is stopped by damage to just the shards that it would bring back" with scenarios {
  with_table(() => {
    keep_latest(2)
    publish_days(1, 1)
    _ = apply_lines(puts(0, 1, "bad"))
    (earlier, later) = (saved_manifest(1).shards, saved_manifest(2).shards)
    listing = each(earlier + later.filter(own => not earlier.has(own)))
    name = layout.shard_name(listing)
    remove_or_fill_with_junk(name)

    if later.has(listing) {
      roll_back(1, 3)
      expect run_command("verify t").exit_code == if earlier.has(listing) { 4 } else { 0 }
    } else {
      expect run_command("rollback t 1") == damaged(name)
      expect_kept(2, [1, 2])
    }
  })
}

test "a rollback checks more than the shards' checksums, as `verify` does" with scenarios {
  with_table(() => {
    keep_latest(2)
    publish_days(1, 2)
    var forged = saved_manifest(1)
    forged.settings.seed = 2
    write_file("t/edition-1", manifest.encode(forged))
    expect run_command("rollback t 1").exit_code == 4
    expect_kept(2, [1, 2])
  })
}

test "whatever fails, a rollback is published whole or not at all" with scenarios {
  set_time_limit(120s)
  with_batches(() => {
    keep_latest(3)
    for command in ["apply t grow", "apply t renew"] { expect run_command(command).exit_code == 0 }
    check_all_or_nothing("rollback t 2", reads: ["editions t", "dump t", "dump t --edition 3"])
  })
}

// `check_all_or_nothing` would run it again, which isn't the same once its edition has gone.
test "whatever fails, a rollback that pushes its own edition out happens whole or not at all"
    with scenarios {
  with_table(() => {
    keep_latest(2)
    publish_days(1, 2)
    result = simulate(() => run_command("rollback t 1"))
    if each(false, true) { power_loss() }
    expect run_command("clean t").exit_code == 0
    power_loss()

    is_published = result.exit_code == 0 or run_command("get t k0") == printed("day 1\n")
    kept: List<Int> = if is_published { [2, 3] } else { [1, 2] }
    expect_kept(2, kept)
    expect_files_of(kept)
    for edition in kept {
      day = if edition == 2 { 2 } else { 1 }
      expect run_command("get t k0 --edition {edition}") == printed("day {day}\n")
    }
  })
}
