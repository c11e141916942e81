// Making a table.
import server/scenarios {
  check_all_or_nothing, check_concurrent, read_file, run_command, write_file,
}
import /src/main { on_new_machine }
import ./helpers/results { no_table, printed, refused }
import ./helpers/tables { with_table }

test "a new table is empty" with scenarios {
  with_table(() => {
    expect run_command("stat t --shards") == printed("edition 0\nkeys 0\nshards 0\n")
  })
}

test "init leaves a folder alone if it has anything in it" with scenarios {
  with_table(() => {
    expect run_command("init t") == refused(2, "a new table needs an empty folder")
    write_file("other/letter", "dear")
    expect run_command("init other") == refused(2, "a new table needs an empty folder")
    expect read_file("other/letter") == "dear"
  })
}

test "an init that's interrupted can be run again" with scenarios {
  on_new_machine(() => check_all_or_nothing("init t --seed 1", reads: ["stat t"]))
}

test "options are checked" with scenarios {
  on_new_machine(() => {
    option = each("--shard-keys 0", "--shard-keys 32769", "--shard-bytes 0", "--seed x")
    expect run_command("init t {option}").exit_code == 2
    expect run_command("stat t") == no_table()
  })
}

test "of two inits at once, one makes the table" with scenarios {
  on_new_machine(() => check_concurrent("init t --seed 1", "init t --seed 2"))
}
