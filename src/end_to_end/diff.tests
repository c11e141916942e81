// `diff`.
import server/scenarios { CommandResult, run_command }
import /src/layout
import ./helpers/commands { apply_lines, expect_diff, expect_whole_or_harmless, keep_latest }
import ./helpers/disk { for_each_disk_fault, remove_or_fill_with_junk, saved_manifest }
import ./helpers/results { damaged }
import ./helpers/slow_model { dels, puts }
import ./helpers/tables { with_table, with_table_in }

test "a diff has just the keys that differ, either way, however the shards were split or patched"
    with scenarios {
  with_table_in(:usual, "--shard-keys {each(1, 7, 402)}", () => {
    keep_latest(9)
    _ = apply_lines(puts(0, 400))
    _ = apply_lines(puts(0, 1, "new") + dels(1, 2))
    _ = apply_lines(puts(0, 1) + puts(400, 450))
    _ = expect_diff(0, 1, puts(0, 400))
    _ = expect_diff(1, 0, dels(0, 400))
    _ = expect_diff(1, 2, puts(0, 1, "new") + dels(1, 2))
    _ = expect_diff(2, 1, puts(0, 2))
    _ = expect_diff(1, 3, dels(1, 2) + puts(400, 450))
    _ = expect_diff(3, 2, puts(0, 1, "new") + dels(400, 450))
    _ = expect_diff(2, 2, [])
  })
}

test "a diff reads no shard that both editions have, and is marked if another is damaged"
    with scenarios {
  with_table(() => {
    keep_latest(2)
    _ = apply_lines(puts(0, 16))
    _ = apply_lines(puts(0, 1, "new"))
    (earlier, later) = (saved_manifest(1).shards, saved_manifest(2).shards)
    listing = each(earlier + later)
    name = layout.shard_name(listing)
    remove_or_fill_with_junk(name)

    if earlier.has(listing) and later.has(listing) {
      _ = expect_diff(1, 2, puts(0, 1, "new"))
    } else {
      complaint = damaged(name)
      expect run_command("diff t 1 2")
        == CommandResult { ..complaint, stdout: "begin\nincomplete\n" }
    }
  })
}

test "if the disk fails at any of its calls, what `diff` printed changes no table" with scenarios {
  for_each_disk_fault((edit fault) => with_table(() => {
    keep_latest(2)
    _ = apply_lines(puts(0, 8))
    _ = apply_lines(puts(0, 8, "new"))
    whole = expect_diff(1, 2, puts(0, 8, "new"))
    result = fault.run_command("diff t 1 2")
    expect result.exit_code == 0 or result.exit_code == 5
    expect_whole_or_harmless(result, whole)
  }))
}
