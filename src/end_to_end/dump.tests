// `dump`, and what another table makes of its output when it fails.
import server/scenarios { CommandResult, run_command }
import ./helpers/commands {
  apply_lines, apply_to_new_table, expect_whole_or_harmless, listed_shards,
}
import ./helpers/disk { file_names, fill_with_junk, for_each_disk_fault, remove_or_fill_with_junk }
import ./helpers/results { damaged, no_table, not_a_change, printed, refused }
import ./helpers/slow_model { puts }
import ./helpers/tables { with_table, with_table_in }

test "a framed dump has its `end` only if it has every record" with scenarios {
  with_table_in(:usual, "--shard-keys 1", () => {
    expect run_command("dump u --framed") == no_table()
    expect run_command("dump t --framed") == printed("begin\nend\n")
    _ = apply_lines(["put\tLHR\tHeathrow\n", "put\tTXL\tTegel\n"])
    whole = run_command("dump t --framed")
    expect whole == printed("begin\nput\tLHR\tHeathrow\nput\tTXL\tTegel\nend\n")
    expect apply_to_new_table(whole.stdout).1 == 2

    (at, start) = each((0, ""), (1, "put\tLHR\tHeathrow\n"))
    name = listed_shards()[at].name
    fill_with_junk(name)
    complaint = damaged(name)
    expect run_command("dump t --framed")
      == CommandResult { ..complaint, stdout: "begin\n{start}incomplete\n" }
    expect run_command("dump t")
      == CommandResult { ..complaint, stdout: if at == 0 { "" } else { "{start}incomplete\n" } }
  })
}

test "a table with a damaged shard isn't copied in part" with scenarios {
  with_table(() => {
    _ = apply_lines(puts(0, 16))
    fill_with_junk(listed_shards()[2].name)
    dumped = run_command("dump t")
    expect dumped.exit_code == 4
    expect apply_to_new_table(dumped.stdout) == (refused(2, "line 9: {not_a_change}"), 0)
  })
}

test "whichever file is damaged or missing, what `dump` printed changes no table" with scenarios {
  with_table(() => {
    _ = apply_lines(puts(0, 16))
    command = each("dump t", "dump t --framed")
    whole = run_command(command).stdout
    name = each(file_names())
    remove_or_fill_with_junk(name)
    dumped = run_command(command)
    expect CommandResult { ..dumped, stdout: "" } == damaged(name)
    expect_whole_or_harmless(dumped, whole)
  })
}

test "if the disk fails at any of its calls, what `dump` printed changes no table" with scenarios {
  command = each("dump t", "dump t --framed")
  for_each_disk_fault((edit fault) => with_table(() => {
    _ = apply_lines(puts(0, 12))
    whole = run_command(command).stdout
    dumped = fault.run_command(command)
    expect dumped.exit_code == 0 or dumped.exit_code == 5
    expect_whole_or_harmless(dumped, whole)
  }))
}
