// Small batches, which patch a shard in place of writing it whole.
import server/scenarios { check_all_or_nothing, run_command }
import /src/hashing { Hasher }
import /src/layout
import /src/main { Pieces }
import /src/manifest { Listing }
import /src/shard
import /src/sizes { Sizes }
import ./helpers/commands {
  ListedShard, apply_lines, expect_contents, expect_files_of, listed_shards,
}
import ./helpers/disk { bytes_of, patch_names, saved_manifest }
import ./helpers/results { no_hash, printed }
import ./helpers/slow_model {
  Change, Records, answers_up_to, changes_to, follow, keys_up_to, lines_of, puts,
}
import ./helpers/tables { with_patched_table, with_table_in }

test "a patch replaces the last one, until the shard is written whole again" with scenarios {
  with_patched_table(each(Pieces.all), () => {
    written_first = listed_shards()[0].name
    _ = apply_lines(["del\tk1\n"] + puts(400, 401))
    expect listed_shards() == [ListedShard { name: written_first, key_count: 400 }]
    expect patch_names().size == 1 and patch_names()[0].starts_with("patch-3-")
    expect run_command("lookup t", input: "k0\nk1\nk2\nk400\n")
      == printed("found\tnew\nabsent\nfound\tv\nfound\tv\n")
    expect run_command("verify t") == printed("edition 3 is sound\n")
    expect apply_lines(puts(0, 1, "new")) == ["edition 3 is unchanged"]

    var end = 2
    while not patch_names().is_empty() {
      _ = apply_lines(puts(end, end + 1, "new"))
      end += 1
    }

    expect end < 10
    expect_files_of([end + 1])
    expect_contents(puts(0, 1, "new") + puts(2, end, "new") + puts(end, 401))
  })
}

test "a patched shard is split when it has too many keys" with scenarios {
  with_patched_table(:usual, () => {
    _ = apply_lines(puts(400, 402))
    expect patch_names().size == 1
    expect apply_lines(puts(402, 403))[2] == "shards: 0 kept, 1 retired, 2 built"
    expect patch_names().is_empty()
    expect_files_of([4])
  })
}

test "a patched shard is split when it has too many bytes" with scenarios {
  with_table_in(:usual, "--shard-bytes 1892", () => {
    _ = apply_lines(puts(0, 400))  // These have 1,890 bytes.
    for value in ["vv", "vvv"] { _ = apply_lines(puts(0, 1, value)) }
    expect patch_names().size == 1
    expect apply_lines(puts(0, 1, "vvvv"))[2] == "shards: 0 kept, 1 retired, 2 built"
  })
}

test "a shard is written whole if a patch's hash isn't found, and no change is lost"
    with scenarios {
  with_patched_table(each(Pieces.all), () => {
    lines = puts(1, 4, "new")
    expect run_command("apply t --attempts 1 --tries 1 --no-split", input: lines.join(""))
      == no_hash(400)
    expect_contents(puts(0, 1, "new") + puts(1, 400))

    expect apply_lines(lines, "--attempts 1 --tries 1")[1] == "keys: 0 added, 3 replaced, 0 deleted"
    expect_contents(puts(0, 4, "new") + puts(4, 400))
  })
}

// Returns the first number, from `start` on, whose key has a route of at most `highest`.
fn key_with_route_up_to(highest: Int, start: Int) -> Int {
  var key = start
  while Hasher.new(1).route("k{key}") > highest { key += 1 }
  key
}

test "a shard isn't patched for a change at or below its first route" with scenarios {
  with_patched_table(each(Pieces.all), () => {
    first_route = saved_manifest(2).shards[0].first_route
    if each("below", "at") == "below" {
      key = key_with_route_up_to(first_route - 1, 400)
      _ = apply_lines(puts(key, key + 1, "lowest"))
      expect run_command("get t k{key}") == printed("lowest\n")
    } else {
      _ = apply_lines(["del\tk{key_with_route_up_to(first_route, 0)}\n"])
      expect saved_manifest(3).shards[0].first_route > first_route
    }

    expect run_command("verify t") == printed("edition 3 is sound\n")
    expect patch_names().is_empty()
    expect_files_of([3])
  })
}

test "whatever fails, a patch is published whole or not at all" with scenarios {
  set_time_limit(120s)
  with_patched_table(:usual, () => {
    check_all_or_nothing("apply t", input: puts(1, 2, "new")[0], reads: [
      "get t k0", "get t k1", "stat t",
    ])
  })
}

const wide_key_count = 3200

// Expects the table to have just what the model does, by single lookups, by a round and by `dump`.
fn expect_wide_table(model: Records) {
  questions = keys_up_to(wide_key_count + 100)
  answers = answers_up_to(wide_key_count + 100, model)
  expect questions.size < Sizes {}.min_round
  expect run_command("lookup t", input: questions) == printed(answers)

  // One long key makes the input large enough for a round.
  expect run_command("lookup t", input: "x".repeat(Sizes {}.min_round) + "\n" + questions)
    == printed("absent\n" + answers)
  expect_contents(lines_of(model))
  expect run_command("verify t").exit_code == 0
}

// Runs a scene on a table of 16 shards that are large enough to patch, and passes it a model of
// that. With so few tries, most of their hashes aren't found at the first attempt.
fn with_wide_table(scene: fn(edit Records)) {
  with_table_in(:usual, "--shard-keys 210", () => {
    var model = Records()
    _ = apply_lines(
      follow(edit model, changes_to(0, wide_key_count, "v")),
      "--attempts 999 --tries 8",
    )
    scene(edit model)
  })
}

fn attempt_of(listing: Listing) -> Int {
  file = bytes_of(layout.shard_name(listing))
  header = shard.Header.decode(file, listing.summary) catch _ { panic("it's sound") }
  header.attempt
}

test "shards can share a file of patches, whichever attempt found their hashes" with scenarios {
  set_time_limit(120s)
  with_wide_table(
    (edit model) => for edition in 2..=3 {
      // With a change for each shard, they're grouped in pairs.
      before = saved_manifest(edition - 1)
      changes = List.filled_by(before.shards.size, at => {
        var key = 1000 * edition
        while before.shard_for(Hasher.new(1).route("k{key}")) != at { key += 1 }
        Change { key, value: "day {edition}" }
      })

      _ = apply_lines(follow(edit model, changes))
      expect saved_manifest(edition).shards.any(listing => {
        listing.patch is some(its) and its.at > 0 and attempt_of(listing) > 1
      })

      expect_wide_table(model)
    }
  )
}

// A change's key is spread over the wide table, and a little beyond it.
type SmallBatch = List<(u16, u8?)> where it.size <= 40
type SmallBatches = List<(SmallBatch, Bool)> where it.size <= 4

test "after any small batches, a table of patched shards answers as a Map does" (
  batches: SmallBatches,
) with scenarios {
  set_time_limit(120s)
  with_wide_table((edit model) => {
    for (steps, is_feeble) in batches {
      changes = steps.map(((key, value)) => Change {
        key: Int(key) * 997 % (wide_key_count + 100),
        value: value.map(size => "x".repeat(size % 4)),
      })

      _ = apply_lines(follow(edit model, changes), if is_feeble { "--tries 2" } else { "" })
    }

    expect_wide_table(model)
    expect listed_shards().all(listed => listed.key_count <= 210)
  })
}
