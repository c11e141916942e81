// `get` and `lookup`. In tiny pieces, `lookup` answers even a few keys in rounds.
import sim
import server/scenarios { CommandResult, becomes_true, run_command, start_command }
import /src/main { Pieces, on_new_machine }
import /src/sizes { Sizes }
import ./helpers/commands { apply_lines, listed_shards }
import ./helpers/disk { bytes_of, flip_bits, harm_each_part, install, patch_names }
import ./helpers/results { damaged, printed }
import ./helpers/slow_model { keys_up_to, puts }
import ./helpers/tables { golden_listed_table, golden_patched_table, with_table, with_table_in }

test "get prints a value, and exits with 1 for a key that's absent" with scenarios {
  with_table(() => {
    expect run_command("get t a") == CommandResult { exit_code: 1 }
    _ = apply_lines(["put\ta\tone\ttwo\n", "put\t-b\t\n", "put\té\tacute\n"])
    expect run_command("get t a") == printed("one\ttwo\n")
    expect run_command("get t -- -b") == printed("\n")
    expect run_command("get t é") == printed("acute\n")
    expect run_command("get t A") == CommandResult { exit_code: 1 }
  })
}

test "lookup answers each line, and takes its bytes as they are" with scenarios {
  with_table_in(each(Pieces.all), "--shard-keys 4", () => {
    _ = apply_lines(["put\ta\t1\n", "put\t\tblank\n"])
    expect run_command("lookup t", input: "\u{feff}a\na\r\n\na \na")
      == printed("absent\nfound\t1\nfound\tblank\nabsent\nfound\t1\n")
  })
}

test "a round has room for long keys, and for a long value that's asked for again and again"
    with scenarios {
  with_table_in(:tiny, "--shard-keys 4", () => {
    (key, value) = ("k".repeat(each(7, 8, 16, 17, 128, 200)), "x".repeat(500))
    _ = apply_lines(puts(0, 40) + ["put\t{key}\t{value}\n"])
    expect run_command("lookup t", input: "{key}\nk1\n{key}s\n".repeat(20))
      == printed("found\t{value}\nfound\tv\nabsent\n".repeat(20))
  })
}

test "lookup answers a flood of keys without waiting for more, even if it ends in half a line"
    with scenarios {
  with_table_in(each(Pieces.all), "", () => {
    _ = apply_lines(puts(0, 2))
    reader = start_command("lookup t")
    reader.type_text("k0\n".repeat(2000) + "k")
    expect becomes_true(1s, () => reader.stdout() == "found\tv\n".repeat(2000))
    reader.type_text("1\n")
    expect becomes_true(1s, () => reader.stdout() == "found\tv\n".repeat(2001))
  })
}

test "a round stops at damage just where single lookups do" (which: u8, position: u16)
    with scenarios {
  with_table_in(:tiny, "--shard-keys 30", () => {
    _ = apply_lines(puts(0, 50))
    name = listed_shards()[Int(which) % 2].name
    flip_bits(name, position)

    var expected = CommandResult {}
    for n in 0..50 {
      single = run_command("get t k{n}")
      if single != printed("v\n") {
        expected = CommandResult { ..single, stdout: expected.stdout }
        break
      }

      expected.stdout.add("found\tv\n")
    }

    expect expected.exit_code == 4 or expected.stdout.count("\n") == 50
    expect run_command("lookup t", input: keys_up_to(50)) == expected
  })
}

// Asks for the first 400 keys ten times over, in one round. That has to report a file, and to take
// fewer file operations than it would to ask for each key twice.
pub fn expect_prompt_complaint(name: Str) {
  keys = "x".repeat(Sizes {}.min_round) + "\n" + keys_up_to(400).repeat(10)
  (result, overran) =
    sim.pause_at_file_operation(800, 1m, () => run_command("lookup t", input: keys), _ => true)
  expect CommandResult { ..result, stdout: "" } == damaged(name)
  expect overran is none
}

test "wherever the damage is, a round stops reading a shard once it has failed" with scenarios {
  files = each(golden_patched_table, golden_listed_table)
  on_new_machine(() => {
    install(files)
    name = each(listed_shards()[0].name, patch_names()[0])
    harm_each_part(name, cut_size: bytes_of(name).size / 2)
    expect_prompt_complaint(name)
  })
}
