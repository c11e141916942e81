# Notes

## Open questions
None.

## Rules that must always hold
1. A key that I stored comes back with its latest value, and one that I never stored, or deleted,
   comes back absent.
2. Every shard has exactly as many slots as keys, and each key has a slot of its own.
3. A batch is published whole or not at all. If a hash can't be found, the disk fails or the power
   is cut, the published edition is intact.
4. A reader that's open keeps getting the edition that it opened, whatever is published meanwhile,
   and even if that edition stops being kept or a backup is restored.
5. A batch rebuilds only the shards that it changes, and splits those that have grown too large.
6. A damaged file is reported. It never gives me a wrong value, or a wrong "absent". A `current`
   that's put back to an earlier copy isn't damage. It's believed, however old, so that a backup can
   be restored.
7. What a failed `dump` managed to print never changes a table, if it was framed or the failure was
   in reading.
8. A framed batch that's cut short, at any byte, changes nothing.
9. Every batch that an earlier release accepted gives the same table, as fast and in as little
   memory.
10. A kept edition gives just the answers that it gave when it was published, whatever has been
    applied, rolled back or cleaned since.
11. Applying `diff A B` to a table that holds A's records leaves it holding just B's.
12. `keep` and `rollback` happen whole or not at all, through a kill, a power cut or a disk fault.
13. Damage to a file that only past editions need never stops a batch, or a reader of the published
    edition.
14. Lookups and batches are as fast as in earlier releases, with 30 editions kept too.
15. An edition that's published with `--replace` answers every key just as a new table would that
    had been given only that batch.
16. No command changes what a hard-linked copy of the table holds, even after a backup is restored.
17. A batch is published only to the table that it was started on.

## Other rules that a user would notice
- One bad line refuses the whole batch. A blank line is bad, and so is a last line with no ending,
  since the batch may have been cut short. Lines may end in CR LF.
- `begin` is a bad line unless it's the first, and `end` is unless it's the last of a batch that
  starts with `begin`. Both count in line numbers. The first bad line is the one that's reported,
  ahead of a missing `end`, which is given the number of the line after the last.
- If a batch's file changes while it's read, going by its size and time, `apply` exits with 5 and
  publishes nothing.
- Keys are compared byte for byte. The empty key and the empty value are allowed.
- Deleting an absent key, or storing the value that a key has, isn't a change. A batch with no
  changes publishes no edition, so it's safe to apply a batch again.
- `--replace` reads every shard, so damage to any one fails it, even if none of that shard's keys
  would be left. It keeps a shard whose records stay the same, and writes any other whole.
- If the very last step of publishing fails, `apply` or `rollback` exits with 5 and says that the
  edition may not be published. The table is then wholly the old edition or wholly the new one.
  `keep` says likewise that the count may not be set.
- A table's shard limits and seed are fixed by `init`, which needs a folder that's new or empty.
- A shard whose hash can't be found is split. The batch fails instead with `--no-split`, or if the
  shard can't be divided.
- An empty shard is dropped, and small ones are never merged.
- A patch counts as rebuilding a shard, so the shard is reported as retired and built.
- A record that's larger than `--shard-bytes` gets a shard to itself. Keys whose 63-bit hashes tie
  always share a shard, even if that takes it over a limit.
- A command stays with the table that it opened, even if the folder is moved or a link to it is
  switched. A table's own files can't be links.
- A table has to exist when `apply` starts. If there's none, or its `current` or manifest can't be
  read, `apply` says so before it opens the batch. Once it has read the batch, and it's its turn, it
  looks at the path again. It exits with 2 if there's no table there, and with 5 if there's one in
  another folder, even a damaged one, or with another seed. That comes ahead of a bad line. A table
  in the same folder with the same seed is the same table, whatever was published or restored.
- Builders wait for each other, but not for another's batch to arrive. Readers wait for nobody, and
  write nothing.
- An edition that's no longer kept can't be opened, and raising the count doesn't bring it back. Its
  files go at the first `apply`, `rollback` or `clean` at which no reader has it open, and never at
  `keep`. If `apply` or `rollback` can't remove them, it warns and succeeds.
- A kept edition whose manifest can't be read loses none of its files, so it can be repaired. If
  that holds back older files, `apply` and `rollback` warn, and `clean` fails, until it's repaired
  or is no longer kept.
- `editions` prints nothing if a kept edition's manifest is damaged, and exits with 4.
- `keep` and `rollback` need the published edition's manifest, and exit with 4 if it's damaged. A
  past edition can still be read then.
- `current` also says which editions are kept, so an earlier copy of it brings back its own count
  and editions. Any of those whose files have gone is damaged. Later editions go without a warning.
- While a reader is open on an edition later than the published one, `apply` and `rollback` exit
  with 5 and change nothing, even if they had nothing to publish. A bad batch, or an edition that
  isn't kept, is reported first. They also exit with 5 if they can't find out. A reader of a
  hard-linked copy counts, if it has the same manifest open.
- To `diff` and `rollback`, a shard is the same in two editions if it has the same file and the same
  patch. So a rollback publishes an edition if the records are equal but were written separately,
  and neither command notices damage to a shard that both editions have.
- If neither of `diff`'s editions is kept, it names the first. `rollback` names the first damaged
  file that it finds.
- Files in a table's folder that aren't named like its own are left alone.
- A missing file is damage too. But with no `current`, and no file of any batch, there's no table.
- A damaged shard fails only the commands that read the damage. `lookup` and `dump` stop there,
  after what they've already printed, and `apply` refuses a batch that touches that shard.
- A `dump` that fails before it has printed anything prints nothing. `--framed` prints `begin` as
  soon as it has opened the table. Once any output has been lost, `incomplete` isn't printed.
- A damaged table isn't mended in place, even by `--replace` or `rollback`.
- A damaged shard is never dropped or skipped, since its keys would then look absent.
- Deleting or replacing a value doesn't promise to erase its bytes. They can be read while an
  edition that had them is kept, and may stay on disk until no kept edition has that shard's file.
  Shards share files of patches, and one stays until no shard needs it. `verify` doesn't check the
  patches in it that have been replaced.
- `stat --shards` names a shard for its own file, which a patch doesn't change. Its bytes include
  the patch.
- A large batch waits in unnamed files in the table's folder. If they can't be written, it's kept in
  memory. If they don't read back as written, `apply` exits with 5 and publishes nothing.
- Once `lookup` has checked a long value to find that one key is absent, it doesn't read it again
  for other absent keys. So it may not notice damage that's done to that value afterward.
- `lookup` keeps up to half as many files open as the system allows it.
- While keys are pouring in, `lookup` gathers them for up to a second before it answers. A pause of
  20 ms at most ends that, and a few keys on their own are answered at once.
