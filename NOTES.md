# Notes

## Open questions
None.

## Rules that must always hold
1. A key that I stored comes back with its latest value, and one that I never stored, or deleted,
   comes back absent. With `--replace`, every key that the batch doesn't store counts as deleted.
2. Every shard has exactly as many slots as keys, and each key has a slot of its own.
3. A batch, a `keep` or a `rollback` happens whole or not at all. If a hash can't be found, the disk
   fails, the command is killed or the power is cut, the published edition is intact.
4. An edition gives just the answers that it gave when it was published, for as long as it's kept,
   whatever is applied, rolled back or cleaned. A reader that has it open keeps getting them even if
   it stops being kept or a backup is restored.
5. A batch rebuilds only the shards that it changes, and splits those that have grown too large.
6. A damaged file is reported. It never gives me a wrong value, or a wrong "absent". A `current`
   that's put back to an earlier copy isn't damage, so that a backup can be restored.
7. Damage to a file that only past editions need never stops a batch, or a reader of the published
   edition.
8. A batch that's cut short changes nothing if it's framed, wherever the cut is. Nor does what a
   `dump` printed before it failed in reading, framed or not.
9. Applying `diff A B` to a table that holds A's records leaves it holding just B's.
10. No command changes what a hard-linked copy of the table holds, even after a backup is restored.
11. A batch is published only to the table that it was started on.

## Other rules that a user would notice

### Batches
- One bad line refuses the whole batch. A blank line is bad, and so is a last line with no ending,
  since the batch may have been cut short. Lines may end in CR LF.
- `begin` is a bad line unless it's the first, and `end` is unless it's the last of a batch that
  starts with `begin`. Both count in line numbers. The first bad line is the one that's reported,
  ahead of a missing `end`, which is given the number of the line after the last.
- Keys are compared byte for byte. The empty key and the empty value are allowed.
- Deleting an absent key, or storing the value that a key has, isn't a change. A batch with no
  changes publishes no edition, so it's safe to apply a batch again.
- If a batch's file changes while it's read, going by its size and time, `apply` exits with 5 and
  publishes nothing.
- If a large batch's temporary files can't be written, it's kept in memory. If they don't read back
  as written, `apply` exits with 5 and publishes nothing.
- If there's no table, or its `current` or manifest can't be read, `apply` says so before it opens
  the batch.
- `apply` looks at the table's path just once more, when it has read the batch and it's its turn. It
  exits with 2 if there's no table there. A table in another folder counts as a replacement even if
  it's damaged. Either comes ahead of a bad line. A table in the same folder with the same seed is
  the same table, whatever was published or restored.
- Builders wait for each other, but not for another's batch to arrive.
- If the very last step of publishing fails, `apply` or `rollback` exits with 5 and says that the
  edition may not be published. `keep` says likewise that the count may not be set.

### Shards
- A table's shard limits and seed are fixed by `init`, which needs a folder that's new or empty.
- If a shard's hash can't be found and the shard can't be divided, the batch fails.
- An empty shard is dropped, and small ones are never merged.
- A record that's larger than `--shard-bytes` gets a shard to itself. Keys whose 63-bit hashes tie
  always share a shard, even if that takes it over a limit.
- A patch counts as rebuilding a shard, so the shard is reported as retired and built.
- `stat --shards` names a shard for its own file, which a patch doesn't change. Its bytes include
  the patch.
- To `diff` and `rollback`, a shard is the same in two editions if it has the same file and the same
  patch. So a rollback publishes an edition if the records are equal but were written separately,
  and neither command notices damage to a shard that both editions have.

### Reading
- Readers wait for nobody, and write nothing.
- A `dump` that fails before it has printed anything prints nothing. `--framed` prints `begin` as
  soon as it has opened the table.
- If neither of `diff`'s editions is kept, it names the first.
- While keys are pouring in, `lookup` gathers them for up to a second before it answers. A pause of
  20 ms at most ends that, and a few keys on their own are answered at once.
- `lookup` keeps up to half as many files open as the system allows it.

### The table's folder
- A command stays with the table that it opened, even if the folder is moved or a link to it is
  switched. A table's own files can't be links.
- Files in a table's folder that aren't named like its own are left alone.
- `keep` removes no files. If `apply` or `rollback` can't remove old ones, it warns and succeeds.
- Deleting or replacing a value doesn't promise to erase its bytes. They can be read while an
  edition that had them is kept, and may stay on disk until no kept edition has that shard's file.
  Shards share files of patches, and one stays until no shard needs it. `verify` doesn't check the
  patches in it that have been replaced.

### Damage
- A missing file is damage too. But with no `current`, and no file of any batch, there's no table.
- A damaged shard fails only the commands that read the damage. `lookup` and `dump` stop there,
  after what they've already printed. `apply` refuses a batch that touches that shard, and
  `--replace` refuses any, even if none of that shard's keys would be left.
- A damaged table isn't mended in place, even by `--replace` or `rollback`. A damaged shard is never
  dropped or skipped, since its keys would then look absent.
- `keep` and `rollback` need the published edition's manifest, and exit with 4 if it's damaged. A
  past edition can still be read then. `rollback` names the first damaged file that it finds.
- If a kept edition's manifest is damaged, `editions` prints nothing and exits with 4. That edition
  loses none of its files, so it can be repaired. If that holds back older files, `apply` and
  `rollback` warn, and `clean` fails, until it's repaired or is no longer kept.
- Once `lookup` has checked a long value to find that one key is absent, it may not notice damage
  that's done to that value afterward.

### Restores
- An earlier copy of `current` brings back its own count and editions. Any of those whose files have
  gone is damaged. Later editions go without a warning.
- A reader of a later edition stops `apply` and `rollback` even if they had nothing to publish, and
  they change nothing. A bad batch, or an edition that isn't kept, is reported first. They also exit
  with 5 if they can't find out whether there's such a reader. A reader of a hard-linked copy
  counts, if it has the same manifest open.
