// Tables that earlier releases wrote, which are saved in test/.
import server/scenarios { read_file_bytes, run_command, write_file }
import /src/bucket
import /src/hashing { Hasher }
import /src/layout
import /src/main { Pieces, on_new_machine, on_new_machine_in }
import /src/manifest { Listing }
import /src/perfect_hash
import ./helpers/commands {
  apply_lines, expect_contents, expect_diff, expect_files_of, expect_kept, keep_latest,
  listed_shards, publish_days, replace_with,
}
import ./helpers/disk { bytes_of, flip_bits, install, patch_names, saved_manifest }
import ./helpers/results { damaged, printed }
import ./helpers/slow_model { puts }
import ./helpers/tables {
  golden_listed_table, golden_patched_table, golden_table, with_table, with_table_in,
}
import ./lookups { expect_prompt_complaint }

test "a table that the first release wrote can still be read and changed" with scenarios {
  on_new_machine_in(:tiny, () => {
    install(golden_table)
    expect run_command("verify t") == printed("edition 1 is sound\n")
    expect run_command("get t k15") == printed("x".repeat(300) + "\n")
    expect run_command("lookup t", input: "k0\nk16\nk15\n")
      == printed("found\tv\nabsent\nfound\t{"x".repeat(300)}\n")

    expect apply_lines(puts(15, 16))[1] == "keys: 0 added, 1 replaced, 0 deleted"
    expect_contents(puts(0, 16))
  })
}

test "a saved table that has buckets and a patch can still be read and changed" with scenarios {
  files = each(golden_patched_table, golden_listed_table)
  on_new_machine_in(:tiny, () => {
    install(files)
    expect patch_names().size == 1
    expect run_command("verify t") == printed("edition 2 is sound\n")
    expect run_command("get t k0") == printed("new\n")
    expect run_command("lookup t", input: "k0\nk1\nk399\n")
      == printed("found\tnew\nabsent\nfound\t{"x".repeat(300)}\n")

    expect apply_lines(puts(399, 400))[1] == "keys: 0 added, 1 replaced, 0 deleted"
    expect_contents(puts(0, 1, "new") + puts(2, 400))
    expect saved_manifest(3).shards[0].summary.lists_checksums
  })
}

test "a sound bucket from another edition is reported, even if no header lists its checksum"
    with scenarios {
  with_table_in(each(Pieces.all), "", () => {
    install(golden_patched_table)
    listing = saved_manifest(2).shards[0]
    (shard_name, patch_name) = (layout.shard_name(listing), patch_names()[0])
    var both = [shard_name, patch_name].flat_map(name => bytes_of(name))
    (key, name) = each((copy "k0", patch_name), (copy "k399", shard_name))
    give_other_values(edit both, listing, saved_manifest(2).hasher(), key) catch _ {
      panic("the table is sound")
    }

    write_file("t/{shard_name}", both[..listing.summary.file_size])
    write_file("t/{patch_name}", both[listing.summary.file_size..])
    complaint = damaged(name)
    expect run_command("get t {key}") == complaint
    expect run_command("lookup t", input: "{key}\n") == complaint
  })
}

// Replaces a key's bucket with a sound one of the same size, whose values are all different.
fn give_other_values(edit bytes: List<u8>, listing: Listing, hasher: Hasher, key: Str) {
  original = copy bytes
  contents = layout.contents_of(original, listing)
  number = contents.bucket_for(hasher.slot_hash(contents.attempt, key))
  extent = contents.buckets[number]
  records = bucket.records_in(extent.within(original))
  hashes = records.map(record => hasher.slot_hash(contents.attempt, record.key))
  filler = List<u8>.filled(extent.size, '?')
  others = records.map(record => bucket.Record { ..record, value: filler[..record.value.size] })
  var other = List<u8>()
  expect bucket.write_all(edit other, number, others, hashes, perfect_hash.max_tries)
  bytes[extent.at..][..extent.size].copy_from(other)
}

test "a round doesn't read a damaged shard of the second release again for each key"
    with scenarios {
  on_new_machine(() => {
    install(golden_patched_table)
    name = listed_shards()[0].name
    flip_bits(name, bytes_of(name).size / 2)
    expect_prompt_complaint(name)
  })
}

test "a table from an earlier release keeps one edition until it's told to keep more"
    with scenarios {
  on_new_machine(() => {
    install(golden_table)
    expect_kept(1, [1])
    keep_latest(2)
    publish_days(2, 2)
    expect_kept(2, [1, 2])
    expect_files_of([1, 2])
  })
}

test "a table that keeps one edition has the `current` that earlier releases wrote" with scenarios {
  with_table(() => {
    keep_latest(each(1, 5))
    publish_days(1, 1)
    keep_latest(1)
    expect read_file_bytes("t/current") == golden_table.first_where(file => file.0 == "current")?.1
  })
}

test "a diff reads the shards of earlier releases" with scenarios {
  (files, edition) = each((golden_table, 1), (golden_patched_table, 2))
  on_new_machine(() => {
    install(files)
    keep_latest(2)
    _ = apply_lines(puts(3, 4, "new"))
    _ = expect_diff(edition + 1, edition, puts(3, 4))
  })
}

test "an export replaces the records of earlier releases" with scenarios {
  (files, key_count) = each((golden_table, 16), (golden_patched_table, 399))
  on_new_machine(() => {
    install(files)
    expect replace_with(puts(2, 4))[1] == "keys: 0 added, 0 replaced, {key_count - 2} deleted"
    expect_contents(puts(2, 4))
  })
}
