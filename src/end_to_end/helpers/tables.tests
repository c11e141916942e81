// The tables that scenes start with.
import server/scenarios { CommandResult, run_command, write_file }
import /src/main { Pieces, on_new_machine_in }
import ./commands { apply_lines }
import ./disk { link_live_to, patch_names }
import ./slow_model { puts }

// Runs a scene that starts with an empty table, which `init` has made with these options.
pub fn with_table_in(pieces: Pieces, options: Str, scene: fn()) {
  on_new_machine_in(pieces, () => {
    expect run_command("init t --seed 1 {options}") == CommandResult {}
    scene()
  })
}

// Runs a scene that starts with an empty table, whose shards hold up to four keys.
pub fn with_table(scene: fn()) { with_table_in(:usual, "--shard-keys 4", scene) }

// Runs a scene on a table of two full shards. The file `grow` has a batch that splits one of them,
// and `renew` has one that changes both.
pub fn with_batches(scene: fn()) {
  with_table(() => {
    _ = apply_lines(puts(0, 8))
    write_file("grow", puts(8, 9).join(""))
    write_file("renew", (puts(0, 7, "new") + ["del\tk7\n"]).join(""))
    scene()
  })
}

// Runs a scene on a table of one shard that's large enough to patch, and is two keys from full. The
// first key has been changed since its file was written.
pub fn with_patched_table(pieces: Pieces, scene: fn()) {
  with_table_in(pieces, "--shard-keys 402", () => {
    _ = apply_lines(puts(0, 400))
    expect apply_lines(puts(0, 1, "new"))[2] == "shards: 0 kept, 1 retired, 1 built"
    expect patch_names().size == 1
    scene()
  })
}

// Runs a scene in which the link `live` leads to the table t, and u is another table.
pub fn with_linked_tables(pieces: Pieces, scene: fn()) {
  with_table_in(pieces, "--shard-keys 4", () => {
    _ = apply_lines(puts(0, 16, "monday"))
    _ = run_command("init u --seed 2 --shard-keys 4")
    _ = run_command("apply u", input: puts(0, 16, "other").join(""))
    link_live_to("t")
    scene()
  })
}

// Written by the first release. Tables outlive programs, so don't make it again to get a pass.
pub const golden_table = embed "../../../test/golden/"

// Written by the second release, which brought in buckets and patches. Don't make this one again
// either.
pub const golden_patched_table = embed "../../../test/golden_patched/"

// The same table, from the release whose headers first listed checksums. Nor this one.
pub const golden_listed_table = embed "../../../test/golden_listed/"
