// What a batch does to a table, and to its shards.
import server/scenarios { check_all_or_nothing, remove_file, run_command, write_file }
import /src/main { Pieces, on_new_machine }
import ./helpers/commands { apply_lines, expect_contents, expect_files_of, listed_shards }
import ./helpers/results { no_hash, printed }
import ./helpers/slow_model {
  Change, KeyNumber, Records, answers_up_to, changes_to, dels, follow, keys_up_to, lines_of, puts,
}
import ./helpers/tables { with_batches, with_table, with_table_in }

test "a batch adds, replaces and deletes keys" with scenarios {
  with_table(() => {
    write_file("batch", puts(0, 3).join(""))
    expect run_command("apply t batch") == printed(
      "published edition 1\nkeys: 3 added, 0 replaced, 0 deleted\n"
        + "shards: 0 kept, 0 retired, 1 built\n"
    )

    expect apply_lines(["del\tk0\n"] + puts(2, 5, "new"))[1]
      == "keys: 2 added, 1 replaced, 1 deleted"
    expect_contents(puts(1, 2) + puts(2, 5, "new"))
    expect run_command("stat t") == printed("edition 2\nkeys 4\nshards 1\n")
  })
}

test "a batch that changes nothing publishes nothing" with scenarios {
  with_table(() => {
    expect apply_lines([]) == ["edition 0 is unchanged"]
    _ = apply_lines(puts(0, 9))
    expect apply_lines(puts(0, 9) + ["del\tother\n"]) == ["edition 1 is unchanged"]
  })
}

test "only a shard that changes is rebuilt, and it's split if it has grown too large"
    with scenarios {
  with_table(() => {
    expect apply_lines(puts(0, 16))[2] == "shards: 0 kept, 0 retired, 4 built"
    expect apply_lines(puts(0, 15) + puts(15, 16, "new"))[2] == "shards: 3 kept, 1 retired, 1 built"
    expect apply_lines(puts(16, 17))[2] == "shards: 3 kept, 1 retired, 2 built"
    expect listed_shards().map(listed => listed.key_count).sorted() == [2, 3, 4, 4, 4]
  })
}

test "a shard that a batch doesn't touch isn't even read" with scenarios {
  with_table(() => {
    _ = apply_lines(puts(0, 16))
    first_line = copy run_command("dump t").stdout.lines()[0]
    for listed in listed_shards()[1..] { remove_file("t/{listed.name}") }
    expect apply_lines(["{first_line} again\n"])[2] == "shards: 3 kept, 1 retired, 1 built"
  })
}

test "a shard that loses all its keys is dropped" with scenarios {
  with_table(() => {
    _ = apply_lines(puts(0, 9))
    expect apply_lines(dels(0, 9))[2] == "shards: 0 kept, 3 retired, 0 built"
    _ = apply_lines(puts(0, 1))
    expect_contents(puts(0, 1))
  })
}

test "if no hash is found, the shard is split or the edition stays as it was" with scenarios {
  on_new_machine(() => {
    _ = run_command("init t --seed 1")
    _ = apply_lines(puts(0, 39))
    expect run_command("apply t --attempts 2 --tries 1 --no-split", input: puts(39, 40)[0])
      == no_hash(40)
    expect run_command("stat t") == printed("edition 1\nkeys 39\nshards 1\n")
    expect_contents(puts(0, 39))
    expect_files_of([1])

    _ = apply_lines(puts(39, 40), "--attempts 2 --tries 1")
    expect listed_shards().size > 1
    expect_contents(puts(0, 40))
  })
}

type ValueSize = u8

// `fill` stores a run of keys, so that tables grow large enough to split.
type Step = put(KeyNumber, ValueSize) | fill(KeyNumber) | del(KeyNumber)
type Batches = List<List<Step>> where it.size <= 5

fn Step.changes(self) -> List<Change> {
  match self {
    :put(key, size) => changes_to(key, key + 1, "x".repeat(size))
    :fill(end) => changes_to(0, end, "v")
    :del(key) => changes_to(key, key + 1, none)
  }
}

test "after any batches, a table answers as a Map does" (
  batches: Batches,
  is_feeble: Bool,
  pieces: Pieces,
) with scenarios {
  with_table_in(pieces, "--shard-keys 4", () => {
    var model = Records()
    for steps in batches {
      lines = follow(edit model, steps.flat_map(step => step.changes()))
      _ = apply_lines(lines, if is_feeble { "--attempts 1 --tries 1" } else { "" })
      expect run_command("lookup t", input: keys_up_to(40)) == printed(answers_up_to(40, model))
      expect_contents(lines_of(model))

      expect run_command("verify t").exit_code == 0
      shards = listed_shards()
      expect shards.sum(listed => listed.key_count) == model.size
      expect shards.all(listed => 1 <= listed.key_count <= 4)
    }
  })
}

test "whatever fails, a batch is published whole or not at all" with scenarios {
  set_time_limit(120s)
  batch_file = each("grow", "renew")
  with_batches(() => check_all_or_nothing("apply t {batch_file}", reads: ["dump t", "stat t"]))
}
