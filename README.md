# Sealed Lookup Tables

`sealed` builds and reads large lookup tables that are read constantly and changed in batches. A
table is a folder of immutable shards, each with a minimal perfect hash, so a lookup usually takes
one small read. A batch rebuilds only the shards that it changes, and publishes them as a new
edition. Readers that are already open finish with the old one. A table can keep its past editions,
to read them, compare them or go back to one.

A shard's hash is made of small buckets. If a batch changes only a few, just those are solved again,
and are saved as a patch to the shard. It's written whole again when the patch grows too large.

## Using it

Build it with `stet build -o tmp/sealed`, and put tmp/ on your PATH.

    $ sealed init airports
    $ printf 'put\tLHR\tHeathrow\nput\tTXL\tTegel\n' | sealed apply airports
    published edition 1
    keys: 2 added, 0 replaced, 0 deleted
    shards: 0 kept, 0 retired, 1 built
    $ printf 'del\tTXL\nput\tBER\tBrandenburg\n' | sealed apply airports
    published edition 2
    keys: 1 added, 0 replaced, 1 deleted
    shards: 0 kept, 1 retired, 1 built
    $ sealed get airports BER
    Brandenburg
    $ printf 'LHR\nTXL\n' | sealed lookup airports
    found	Heathrow
    absent

| Command | What it does |
|-|-|
| `init FOLDER` | Makes an empty table. A shard is split when it has over `--shard-keys` keys (16,384, at most 32,768) or `--shard-bytes` bytes of keys and values (16 MiB). `--seed` makes builds repeatable. |
| `apply FOLDER [BATCH]` | Publishes a batch, from a file or standard input, to a table that's there when it starts. A shard whose hash isn't found in `--attempts` attempts (8), of up to `--tries` placements for each few keys (32,768), is split. With `--no-split`, the batch fails instead. `--replace` also deletes every key that the batch doesn't mention. |
| `get FOLDER KEY` | Prints a value. Put `--` before a key that starts with a dash. |
| `lookup FOLDER` | Answers each line of standard input, in order and all from one edition. It never waits long for more input, so another program can ask for one key at a time. |
| `dump FOLDER` | Prints the table as a batch, in no useful order. `--framed` puts it in a frame. If it fails after it has printed anything, and can still print, its last line is `incomplete`, which `apply` refuses. |
| `stat FOLDER` | Prints the edition and its counts. `--shards` lists the shards. |
| `verify FOLDER` | Checks every file of the published edition. |
| `clean FOLDER` | Removes the editions that aren't kept and that no reader has open. `apply` and `rollback` do that too. |
| `keep FOLDER COUNT` | Keeps the latest COUNT editions from now on, counting the published one. It's 1 at first, and at most 1,000. |
| `editions FOLDER` | Prints that count, and each kept edition with its number of keys, oldest first. |
| `diff FOLDER A B` | Prints the framed batch that turns kept edition A into B, in no useful order. It fails as `dump --framed` does. |
| `rollback FOLDER N` | Publishes a new edition with just the records of kept edition N, unless the published one already has just N's shards. It first checks each shard that it would bring back. |

`get`, `lookup`, `dump`, `stat` and `verify` take `--edition N`, to work on any kept edition.

Each line of a batch is `put<TAB>KEY<TAB>VALUE` or `del<TAB>KEY`, and the last line for a key wins.
Keys and values are any bytes but CR and LF, and a key has no tab.

A batch may be framed, with `begin` as its first line and `end` as its last. If the `end` is
missing, nothing is published and `apply` exits with 2. Without a frame, a batch that's cut short
between two lines looks whole, and is published. So frame a copy too:

    $ sealed dump airports --framed | sealed apply backup

To make a table match a whole export, apply it with `--replace`. The new edition has just the keys
that the export stores, and the report counts the rest as deleted. Frame an export if you can, since
one that's cut short between two lines would lose every later key.

    $ sealed apply catalog export --replace

Input with no bytes at all is what a failed export often leaves, so `--replace` refuses it with exit
code 2, unless the table is already empty. To delete every key, give just `begin` and `end`.

To be able to undo a bad batch, set the count before it comes. An edition that has been pushed out
can't be brought back.

    $ sealed keep airports 30
    $ printf 'del\tLHR\n' | sealed apply airports > /dev/null
    $ sealed diff airports 2 3
    begin
    del	LHR
    end
    $ sealed rollback airports 2
    published edition 4
    $ sealed editions airports
    keep 30
    edition 2 keys 2
    edition 3 keys 1
    edition 4 keys 2

The exit code is 0 for success, 1 if `get`'s key is absent, 2 for a bad command or batch or an
edition that isn't kept, 3 if a hash wasn't found, 4 for a damaged table and 5 for any other failure
of a file, or for the two refusals below. If `apply`, `rollback`, `verify` or `clean` does its work
and then can't print its report, it exits with 101.

A batch goes only to the table that it was started on. If its path leads to another folder by the
time that it has been read, or to a table with another seed, `apply` changes neither, says that the
table was replaced, and exits with 5. Other builders may publish meanwhile.

**Take care when you restore a backup.** The file `current` says which edition is published and
which are kept, and an earlier copy of it is believed, however old. The next `apply`, `rollback` or
`clean` then removes the later editions for good, so copy the folder first if you may want them.
Hard links will do, as with `cp -al`, since no command writes to a file that's already there. While
a reader is open on a later edition, `apply` and `rollback` publish nothing, say that it's still in
use, and exit with 5. Run them again once it has closed.

## Size and speed

On four cores, with 13-byte keys, values of about 45 bytes and the files in the page cache:

| | 20 million keys | 100 million keys |
|-|-|-|
| Size on disk | 1.3 GB | 6.5 GB |
| First batch, with every key | 1.3 to 1.9 s, 190 MB of memory | 16 s, 720 MB |
| Batch of 20,000 changes | 0.13 s, 15 MB | 0.5 s, 13 MB |
| Batch of 100 changes | 0.02 s, 8 MB | 0.06 s, 13 MB |
| One `get` | 2 ms | 5 ms |
| `lookup` of 10 million keys | 0.4 s, 615 MB | 0.7 s, 620 MB |

Those times are with input from a file. Pipes add about 0.7 s to the smaller first batch, and 0.2 s
to the lookups. A batch that has to write every shard whole again takes about 3 s for 20 million
keys. With 20,000 changes a day, each shard needs that about once in two weeks.

`--replace` reads every shard, and writes each one that changes whole, with no patches. That takes 2
to 4 s and 290 MB for an export of 20 million keys, as it does without the option. If a day's
changes touch every shard, each kept edition then takes up the table's full size.

Editions share their files, but a kept one holds on to the shards and patches that later ones have
replaced. At that rate of change, 30 editions of 20 million keys take 6.6 GB, and lookups and
batches take about as long as above. A `diff` or a `rollback` that has to read all their shards
takes 2 to 6 s, in 10 MB of memory.

A table needn't fit in memory, and nor need a batch: all but 8 MB of one waits in temporary files in
the table's folder, so leave room there for it. Each core works on some tens of MB of it at a time,
or on a few thousandths if that's more.

A log with many lines for each key is condensed as it arrives, to the last line for each, which can
briefly take twice the room on disk. Its memory depends on its keys, and not on its length: 20 or 80
million lines for 100,000 keys take about 100 MB, and 160 million for 20 million keys take 320 MB.
The lines that any one key has left are loaded together.

`lookup` answers a flood of keys in rounds, reading each shard once for all of its keys. A round's
keys and answers take up to about 60% of the table's size in memory, or 1 GB if that's less, and up
to twice that if the values are long. It remembers which keys it has seen beside a long value, so a
million absent keys take under a second in a table of 2 GB, even if its values have 10 MB.

src/layout.stet describes the folder, src/shard.stet a shard's file, and src/patch.stet a patch.
Tables from earlier releases still open, and each shard changes format when a batch changes it.
Until then, a command reads all of that shard to check it before it answers a key from it. An
earlier release may not be able to read a table that this one has changed, and calls one damaged if
it's set to keep more than one edition.

### Limits

- **Old tables.** On a table from the first or second release, `lookup` reads every shard again for
  each request of about 5,000 keys or more. Ten million keys asked for in that way take 141 s, where
  the second release took 26 s. In the first release's shards, each absent key may also read a long
  value. To be rid of both, copy the table into a new one with `dump --framed`.
- **Long keys.** A batch whose keys have over about 16 KB and whose values have over about 2 MB is
  held whole in memory.
- **Missing shards.** `verify` takes minutes if very many shards are missing: 105 s for 262,144.
- **Other systems than Linux.** There, a reader isn't noticed once a restore has replaced its
  edition's manifest with a new file, so its shards may be removed. The same goes anywhere for a
  reader from an earlier release.

## How sure it is

src/meaning.stet says what a shard's bytes mean. The builder and the readers are each proved against
that, a stage at a time. The proofs are about calls that succeed, and suppose that a shard's files
don't change while they're read. Below, a slot is one record's place in a shard, and a manifest is
the file that lists an edition's shards.

**What the proofs leave out.** These are only tested, whatever a rule below says:
- **The joins between stages.** No one proof runs from a batch's text to a later answer. That
  includes passing on the command's options, opening the right edition, and going through every
  shard in turn.
- **Very large batches.** A shard that gets more than about half a million lines, or 64 MB, is
  rebuilt in bulk, as in a large first batch. Each new shard is still proved sound, but choosing
  its records is only tested: that the last line for a key wins, that `--replace` deletes the other
  keys, and that splitting loses none.
- **Shards from the first release.** It's proved only that a value comes from a record that has
  exactly the key that you asked for.

**Checked as it runs:**
- Whenever a bucket is built, its hash gives each of its keys its own slot, and leaves none empty.
  The proofs below rest on this check.
- Whenever `dump`, `verify` or a rewrite reads a shard's records, there are as many as the manifest
  says.
- Every bucket that answers a key has passed a checksum that the manifest vouches for, when it was
  read for that key or an earlier one.

**Proved of a shard:**
- A new shard has exactly as many slots as keys, and each key has a slot of its own. It gives each
  key the value that it was given, and says that every other key is absent.
- That's still true after a patch, which makes all of its changes and no others. The manifest's
  count of keys stays right.

**Proved of reading:**
- `get` prints the value that the key's shard has for it, patch included. It says that a key is
  absent only if that shard hasn't the key, or there's no such shard.
- `lookup` finds the same answer for each key, whatever it was asked before, and keeps a round's
  answers in order. What it remembers of long buckets never hides a key that's there. For a round,
  that supposes that the first shard has no key that hashes below its range, which `verify` checks.
  Cutting the input into lines, and printing, are only tested.

**Proved of a batch:**
- `apply` publishes nothing if it found a bad line, a `begin` or an `end` out of place, or a `begin`
  and no `end`. Finding those lines, and the line number that's reported, are only tested.
- Sorting the changes by their hashes loses none, and the last change to a key wins. Each shard is
  given just the changes in its range of hashes. Parsing the batch, condensing a log, and
  loading its changes back from memory or from temporary files, are only tested.
- `apply` publishes only in the folder that it opened at its start, and only if the table there has
  the seed that it had then. That it notices when the path has come to lead elsewhere is only
  tested.
- Without `--replace`, a sound shard gets all of its changes, and its other keys stay as they were.
  A shard that has no changes isn't read or written.
- With `--replace`, a shard is read and checked, and is left with just the records that a new table
  would have. That this is done to every shard is only tested.
- `--replace` deletes nothing if it found its input to have no bytes at all.
- Splitting a shard keeps every record, and the new shards find just those keys. Neither a split nor
  a patch leaves a shard over the limit of keys, unless its keys' hashes all tie. The limit of bytes
  is only tested.
- `apply` publishes an edition only after it has built it, synced its shards and saved its manifest.
  It's only tested that every new file is saved, synced and listed, and that the changes are added
  up rightly, which decides whether there's an edition to publish.
- Cleaning up removes no file of the published edition, or of one that it found a reader on. Finding
  the readers, by file locks, is only tested. So is what a file's name tells it: the kind of file,
  and the edition that it was written for.
- `apply` and `rollback` write no edition if they found a reader on a later one. Finding it is only
  tested.
- No command opens a file that's already there for writing, except to look for readers. It's only
  tested that a hard-linked copy therefore stays as it was.

**Proved of past editions:**
- A new edition or a lower count pushes out just the oldest editions, and a higher count brings none
  back. Saving that in `current`, and reading it back, are only tested.
- Cleaning up removes no file of a kept edition. That supposes that each of an edition's files was
  written for it or came from the edition that it was made from, which is only tested.
- `rollback` publishes just the shards of the kept edition that you named, under the next number,
  once its manifest is saved. It writes no shard or patch. That it first finds any damage in the
  shards that it brings back is only tested.
- `diff` reads no shard that both editions have. Within a range of hashes, it finds just the keys
  that differ, and those changes turn the first edition's records into the second's. Lining up the
  shards into those ranges, and printing the changes, are only tested.

**Only tested:**
- After any batches, a table answers as a plain map would. A good batch is accepted, and a sound
  table isn't called damaged.
- After `--replace`, a whole table answers as a new one would that had been given only that batch,
  and the report's counts are those of a plain map.
- After any batches, rollbacks and counts, the kept editions have the records that a list of plain
  maps would, and the folder has just their files. Applying their diffs to another table takes it
  from one to the next. An edition that isn't kept can't be opened.
- Damage to a file that only past editions need stops no batch, and no reader of the published one.
- A framed batch that's cut short at any byte changes nothing. Nor does the output of a `dump` or a
  `diff` that meets a damaged file, or a disk fault at any of its reads. With `--replace`, that's
  tested for every cut and for a `dump` of a damaged table.
- `apply` reports a table that won't open before it reads its batch, and a slow pipe holds up no
  other builder.
- A very large batch makes the same shards as it would if it were split in one piece.
- A batch, a `keep` or a `rollback` happens whole or not at all, through a kill, a power cut or a
  disk fault at each file operation, on a simulated disk.
- Two commands at once act as if one ran after the other, and an open reader keeps its edition.
- Through any restores, batches and rollbacks, open readers keep their answers, and hard-linked
  copies their bytes.
- A command stays with one table if its link is switched. A batch is refused if its table is
  replaced, or if its file changes, while it's read.
- A batch needn't fit in memory, however many lines its keys have, and a reader copes with more
  shards than it may have open files.
- Absent keys cost at most one read of the table, and a few KB each.
- Damage is reported, and gives no wrong answer, even if it's a sound block from another edition.
  Checksums are for accidents, and don't stop a forger.
- Tables from earlier releases still open, and keys still have the same hashes.
