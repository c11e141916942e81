// These tests run the real main on a simulated machine. The table is in the folder t.
import server/scenarios {
  CommandResult, check_all_or_nothing, read_file, remove_file, run_command, write_file,
}

fn on_new_machine(scene: fn()) { scenarios.run(main, autostart: false, scene) }

// Runs a scene that starts with an empty table, whose shards hold up to four keys.
fn with_table(scene: fn()) {
  on_new_machine(() => {
    expect run_command("init t --seed 1 --shard-keys 4") == CommandResult {}
    scene()
  })
}

fn printed(stdout: Str) -> CommandResult { CommandResult { stdout } }

fn refused(exit_code: Int, message: Str) -> CommandResult {
  CommandResult { exit_code, stderr: "sealed: {message}\n" }
}

test "a new table is empty" with scenarios {
  with_table(() => {
    expect run_command("stat t --shards") == printed("edition 0\nkeys 0\nshards 0\n")
  })
}

test "init leaves a folder alone if it has anything in it" with scenarios {
  with_table(() => {
    expect run_command("init t") == refused(2, "a new table needs an empty folder")
    write_file("other/letter", "dear")
    expect run_command("init other") == refused(2, "a new table needs an empty folder")
    expect read_file("other/letter") == "dear"
  })
}

test "an init that's interrupted can be run again" with scenarios {
  on_new_machine(() => check_all_or_nothing("init t --seed 1", reads: ["stat t"]))
}

test "options are checked" with scenarios {
  on_new_machine(() => {
    option = each("--shard-keys 0", "--shard-keys 32769", "--shard-bytes 0", "--seed x")
    expect run_command("init t {option}").exit_code == 2
    expect run_command("stat t") == refused(2, "there's no table in that folder")
  })
}

test "a damaged or missing manifest is reported" with scenarios {
  with_table(() => {
    remove_file("t/edition-0")
    expect run_command("stat t") == refused(4, "the file edition-0 is damaged or missing")
    write_file("t/current", "0\n")
    expect run_command("stat t") == refused(4, "the file current is damaged or missing")
  })
}
