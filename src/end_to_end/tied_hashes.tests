// Two keys whose 63-bit hashes really tie, so that no split can part them.
import server/scenarios { CommandResult, read_file, run_command, write_file }
import /src/hashing { Hasher }
import /src/main { Pieces }
import ./helpers/commands { apply_lines }
import ./helpers/results { not_kept, printed }
import ./helpers/tables { with_table_in }

test "keys whose hashes tie share a shard, in a table that can be read, cleaned and verified"
    with scenarios {
  (first, second) = ("NH`EJe5WOBIH", "oS3QMAEIDCOD")
  expect Hasher.new(1).route(first) == Hasher.new(1).route(second)

  with_table_in(each(Pieces.all), "--shard-keys 1", () => {
    lines = ["put\t{first}\tfirst\n", "put\t{second}\tsecond\twith a tab\n", "put\t-a\tdash\n"]
    expect apply_lines(lines) == [
      "published edition 1",
      "keys: 3 added, 0 replaced, 0 deleted",
      "shards: 0 kept, 0 retired, 2 built",
    ]

    expect run_command("get t {second}") == printed("second\twith a tab\n")
    expect run_command("lookup t", input: "{first}\n") == printed("found\tfirst\n")
    expect run_command("get t -- -A") == CommandResult { exit_code: 1 }
    expect run_command("stat t") == printed("edition 1\nkeys 3\nshards 2\n")

    write_file("t/spill-0123456789abcdef", "left by a killed batch\n")
    write_file("t/shard-2-0000000000000000", "left by a killed batch\n")
    write_file("t/notes.txt", "mine\n")
    expect run_command("clean t") == printed("removed 2 files\n")
    expect read_file("t/notes.txt") == "mine\n"

    expect run_command("verify t") == printed("edition 1 is sound\n")
    expect run_command("verify t --edition 0") == not_kept(0)
  })
}
