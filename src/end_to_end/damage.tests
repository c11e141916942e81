// A damaged or missing file is reported, and gives no wrong answer.
import server/scenarios { CommandResult, remove_file, run_command, write_file }
import /src/layout
import /src/main { Pieces }
import /src/manifest
import ./helpers/commands { apply_lines, listed_shards }
import ./helpers/disk {
  bytes_of, file_names, flip_bits, harm_each_part, patch_names, saved_manifest,
}
import ./helpers/results { damaged, printed }
import ./helpers/slow_model { keys_up_to, puts }
import ./helpers/tables { with_patched_table, with_table, with_table_in }

test "a damaged or missing manifest is reported" with scenarios {
  with_table(() => {
    remove_file("t/edition-0")
    expect run_command("stat t") == damaged("edition-0")
    write_file("t/current", "0\n")
    expect run_command("stat t") == damaged("current")
  })
}

test "a table that has lost the file `current` is damaged, and isn't taken for no table"
    with scenarios {
  with_table(() => {
    _ = apply_lines(puts(0, 1))
    remove_file("t/current")
    expect run_command("verify t") == damaged("current")
  })
}

test "whichever file is missing, each command that needs it says so, and removes no other"
    with scenarios {
  with_patched_table(:usual, () => {
    names = file_names()
    lost = each(names)
    remove_file("t/{lost}")
    complaint = damaged(lost)
    for command in ["verify t", "dump t", "get t k0"] { expect run_command(command) == complaint }
    expect run_command("lookup t", input: "k0\n") == complaint
    expect run_command("apply t", input: puts(0, 1)[0]) == complaint
    expect run_command("init t").exit_code == 2
    _ = run_command("clean t")
    expect file_names() == names.filter(name => name != lost)
  })
}

test "verify names each shard that's damaged or missing" with scenarios {
  with_table(() => {
    _ = apply_lines(puts(0, 16))
    expect run_command("verify t") == printed("edition 1 is sound\n")

    names = listed_shards().map(listed => listed.name)
    remove_file("t/{names[0]}")
    write_file("t/{names[2]}", bytes_of(names[3]))
    messages = [names[0], names[2]].map(name => damaged(name).stderr)
    expect run_command("verify t") == CommandResult { exit_code: 4, stderr: messages.join("") }
  })
}

test "verify notices keys that a lookup wouldn't find, though every checksum is right"
    with scenarios {
  with_table(() => {
    _ = apply_lines(puts(0, 16))
    var forged = saved_manifest(1)
    forged.settings.seed = 2
    write_file("t/edition-1", manifest.encode(forged))
    expect run_command("verify t").exit_code == 4
  })
}

test "verify notices a key that's below its shard's range" with scenarios {
  with_table(() => {
    _ = apply_lines(puts(0, 16))
    var forged = saved_manifest(1)
    edit listing = forged.shards[each(0, 1)]
    file = bytes_of(layout.shard_name(listing))
    listing.first_route += 1
    name = layout.shard_name(listing)
    write_file("t/{name}", file)
    write_file("t/edition-1", manifest.encode(forged))
    expect run_command("verify t") == damaged(name)
  })
}

test "a changed bit in any file is reported, and gives no wrong answer" (which: u8, position: u16)
    with scenarios {
  with_table(() => {
    long = "x".repeat(300)
    _ = apply_lines(puts(0, 7) + puts(7, 8, long))
    names = ["current", "edition-1"] + listed_shards().map(listed => listed.name)
    name = names[Int(which) % names.size]
    flip_bits(name, position / 8, 1 << (position % 8))

    complaint = damaged(name)
    expect run_command("verify t") == complaint
    expect run_command("apply t", input: puts(0, 8, "new").join("")) == complaint
    for n in 0..10 {
      right = match n {
        0..=6 => printed("v\n")
        7 => printed("{long}\n")
        else => CommandResult { exit_code: 1 }
      }

      expect [right, complaint].has(run_command("get t k{n}"))
    }
  })
}

// Overwrites part of a file with the same part of another, as a disk does when it loses a write.
fn bring_back(name: Str, earlier: [u8], start: Size, end: Size) {
  var contents = bytes_of(name)
  expect contents[start..end] != earlier[start..end]
  contents[start..end].copy_from(earlier[start..end])
  write_file("t/{name}", contents)
}

// Expects each of the first keys to give this value or to report the file, and some to report it.
fn expect_value_or_damage(key_count: Size, value: Str, name: Str) {
  complaint = damaged(name)
  expect run_command("verify t") == complaint
  outcomes = List.filled_by(key_count, n => run_command("get t k{n}"))
  expect outcomes.all(outcome => outcome == printed("{value}\n") or outcome == complaint)

  answered = outcomes.find(complaint) else panic("no key is in the damaged part")
  expect run_command("lookup t", input: keys_up_to(key_count))
    == CommandResult { ..complaint, stdout: "found\t{value}\n".repeat(answered) }
}

test "a block from a shard's earlier edition is reported, and its old values don't come back"
    with scenarios {
  with_table_in(each(Pieces.all), "--shard-keys 50", () => {
    _ = apply_lines(puts(0, 100, "mon"))
    earlier = bytes_of(listed_shards()[0].name)
    _ = apply_lines(puts(0, 100, "tue"))
    name = listed_shards()[0].name
    bring_back(name, earlier, 200, 550)
    expect_value_or_damage(100, "tue", name)
  })
}

test "a bucket from a shard's earlier patch is reported, and its old value doesn't come back"
    with scenarios {
  with_patched_table(each(Pieces.all), () => {
    earlier = bytes_of(patch_names()[0])
    _ = apply_lines(puts(0, 1, "now"))
    its = saved_manifest(3).shards[0].patch else panic("it's patched")
    bring_back(patch_names()[0], earlier, its.summary.header_size(), earlier.size)
    expect_value_or_damage(1, "now", patch_names()[0])
  })
}

test "a patch that's damaged or missing is reported, and the old value doesn't come back"
    with scenarios {
  with_patched_table(each(Pieces.all), () => {
    name = patch_names()[0]
    harm_each_part(name, cut_size: bytes_of(name).size - 1)
    complaint = damaged(name)
    for command in ["verify t", "dump t", "get t k0"] { expect run_command(command) == complaint }
    expect run_command("lookup t", input: "k0\n") == complaint
    expect run_command("apply t", input: puts(9, 10, "new")[0]) == complaint
  })
}

test "a shard isn't patched if any part of its file is damaged" with scenarios {
  with_patched_table(:usual, () => {
    name = listed_shards()[0].name
    flip_bits(name, bytes_of(name).size / each(2, 3))
    expect run_command("apply t", input: puts(0, 1, "newer")[0]) == damaged(name)
  })
}
