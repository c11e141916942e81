# Sealed Lookup Tables

`sealed` builds and reads large tables of keys and values that are read constantly and changed in
batches, such as a reference table that's updated once a day. A lookup usually takes one small read,
and a batch rewrites only the parts of the table that it changes. Programs that are reading the
table carry on undisturbed while that happens.

A table is a folder. Its keys are divided among files called **shards**. Each shard has a minimal
perfect hash, which is a small function that gives every key a **slot** of its own and leaves none
empty. A batch that changes only a few of a shard's keys is saved as a **patch** to it, until the
patch grows too large and the shard is written whole again. Each batch that changes anything
publishes a new **edition** of the table, whose shards are listed in a file called its **manifest**.

## Getting started

Build the program with `stet build -o tmp/sealed`, and put the full path of tmp/ on your PATH. The
examples on this page run in order, in an empty folder.

The main job is to make a table, apply batches of changes to it, and look keys up.

    $ sealed init airports
    $ printf 'put\tLHR\tHeathrow\nput\tTXL\tTegel\n' | sealed apply airports
    published edition 1
    keys: 2 added, 0 replaced, 0 deleted
    shards: 0 kept, 0 retired, 1 built
    $ printf 'del\tTXL\nput\tBER\tBrandenburg\n' | sealed apply airports
    published edition 2
    keys: 1 added, 0 replaced, 1 deleted
    shards: 0 kept, 1 retired, 1 built
    $ sealed get airports BER
    Brandenburg
    $ printf 'LHR\nTXL\n' | sealed lookup airports
    found	Heathrow
    absent

Each line of a batch is `put<TAB>KEY<TAB>VALUE` or `del<TAB>KEY`, and the last line for a key wins.
Keys and values may have any bytes but CR and LF, and a key can't have a tab.

### Copying a table

A batch may be **framed**, with `begin` as its first line and `end` as its last. If the `end` is
missing, nothing is published. Without a frame, a batch that's cut short between two lines looks
whole, and is published. So use a frame when you copy one table into another.

    $ sealed init backup
    $ sealed dump airports --framed | sealed apply backup
    published edition 1
    keys: 2 added, 0 replaced, 0 deleted
    shards: 0 kept, 0 retired, 1 built

### Matching a whole export

With `--replace`, the new edition has just the keys that the batch stores, and the rest are deleted.
Frame an export if you can, since one that's cut short between two lines would lose every later key.

    $ printf 'begin\nput\tLHR\tHeathrow\nput\tCDG\tRoissy\nend\n' > export
    $ sealed apply backup export --replace
    published edition 2
    keys: 1 added, 0 replaced, 1 deleted
    shards: 0 kept, 1 retired, 1 built

A failed export often leaves no bytes at all, so `--replace` refuses such input, unless the table is
already empty. To delete every key, give it just `begin` and `end`.

### Undoing a bad batch

A table can keep its past editions, so that you can read them, compare them or go back to one. Say
how many to keep before the bad batch comes. An edition that has been pushed out can't be opened,
and raising the count doesn't bring it back.

    $ sealed keep airports 30
    $ printf 'del\tLHR\n' | sealed apply airports > /dev/null
    $ sealed diff airports 2 3
    begin
    del	LHR
    end
    $ sealed rollback airports 2
    published edition 4
    $ sealed editions airports
    keep 30
    edition 2 keys 2
    edition 3 keys 1
    edition 4 keys 2

### Restoring a backup

**Take care when you restore a backup.** The file `current` says which edition is published and
which are kept, and an earlier copy of it is believed, however old. The next `apply`, `rollback` or
`clean` then removes the later editions for good, so copy the folder first if you may want them.
Hard links will do, as with `cp -al`, since no command writes to a file that's already there. While
a reader is open on a later edition, `apply` and `rollback` publish nothing, say that it's still in
use, and exit with 5. Run them again once it has closed.

## Commands

| Command | What it does |
|-|-|
| `init FOLDER` | Makes an empty table. A shard is split when it has more keys than `--shard-keys` (16,384 by default, at most 32,768), or more bytes of keys and values than `--shard-bytes` (16 MiB). `--seed` makes builds repeatable. |
| `apply FOLDER [BATCH]` | Publishes a batch, from a file or standard input, to a table that's there when it starts. The search for a shard's hash starts up to `--attempts` times (8), and tries up to `--tries` placements for each few keys (32,768). If it finds none, the shard is split. With `--no-split`, the batch fails instead. `--replace` also deletes every key that the batch doesn't mention. |
| `get FOLDER KEY` | Prints a value. Put `--` before a key that starts with a dash. |
| `lookup FOLDER` | Answers each line of standard input, in order and all from one edition. It never waits long for more input, so another program can ask for one key at a time. |
| `dump FOLDER` | Prints the table as a batch, in no useful order. `--framed` puts it in a frame. If it fails after it has printed anything, and can still print, its last line is `incomplete`, which `apply` refuses. |
| `stat FOLDER` | Prints the edition and its counts. `--shards` lists the shards. |
| `verify FOLDER` | Checks every file of the published edition. |
| `clean FOLDER` | Removes the editions that aren't kept and that no reader has open. `apply` and `rollback` do that too. |
| `keep FOLDER COUNT` | Keeps the latest COUNT editions from now on, counting the published one. It's 1 at first, and at most 1,000. |
| `editions FOLDER` | Prints that count, and each kept edition with its number of keys, oldest first. |
| `diff FOLDER A B` | Prints the framed batch that turns kept edition A into B, in no useful order. It fails as `dump --framed` does. |
| `rollback FOLDER N` | Publishes a new edition with just the records of kept edition N, unless the published one already has just N's shards. It first checks each shard that it would bring back. |

`get`, `lookup`, `dump`, `stat` and `verify` take `--edition N`, to work on any kept edition.

| Exit code | What it means |
|-|-|
| 0 | The command succeeded. |
| 1 | The key that `get` was asked for is absent. |
| 2 | The command or the batch is bad, the folder has no table, or the edition isn't kept. |
| 3 | No hash was found for a shard. |
| 4 | One of the table's files is damaged or missing. |
| 5 | A file failed in some other way, the table was replaced while `apply` was reading its batch, or a reader still has a later edition open after a restore. |
| 101 | `apply`, `rollback`, `verify` or `clean` did its work, and then couldn't print its report. |

A batch goes only to the table that it was started on. The table counts as replaced if its path has
come to lead to another folder, or to a table with another seed, and `apply` then changes neither.
It's no problem if other batches are published meanwhile.

## How sure it is

The compiler proves some rules for every input, and tests try the others on many. No one proof runs
from a batch's text to a later answer, so a promise is at best proved a stage at a time.

| Promise | How sure it is |
|-|-|
| A shard that `sealed` writes has exactly as many slots as keys, and each key has its own. | This is **proved**, from a check that runs whenever a hash is built. |
| A key that a shard doesn't have comes back absent, and one that it has gives its value. | This is **proved**, except in shards from [the first release](#tables-from-earlier-releases). |
| A batch leaves each key with its latest value, and `--replace` deletes the others. | This is **partly proved**. Parsing, logs and very large batches are only tested. |
| A batch rebuilds only the shards that it changes, and splits those that are too large. | This is **partly proved**. The limit of bytes and very large batches are only tested. |
| A batch that's bad, or framed and cut short, changes nothing. | This is **partly proved**. Finding the bad line is only tested. |
| A batch goes only to the table that it was started on. | This is **partly proved**. Noticing that the path has changed is only tested. |
| Kept editions and open readers keep their files. | This is **partly proved**. Finding the readers is only tested. |
| `rollback` brings back an edition, and `diff` turns one into another. | This is **partly proved**, as the list below says. |
| A change happens whole or not at all, through a kill, a power cut or a disk fault. | This is **only tested**. Just the order of its steps is proved. |
| Damage is reported, and gives no wrong answer. | This is **only tested**. Checksums are for accidents, and don't stop a forger. |
| Two commands at once act as if one ran after the other. | This is **only tested**. |

### What is proved

src/meaning.stet says what a shard's bytes mean, and both writing and reading are proved against it.
The proofs are about calls that succeed, and suppose that files don't change while they're read.
They leave out very large batches and the first release's shards, except where these are named.

- **Shards.** A new shard gives each of its keys a slot and the right value, and says that every
  other key is absent. A patch keeps that true, makes just its own changes, and keeps the count of
  keys right.
- **Reading.** `get` prints what the key's shard has for it, and `lookup` finds the same answers in
  order, whatever it was asked before. For many keys at once, that supposes that the first shard has
  no key below its range, which `verify` checks. Of the first release's shards, it's proved only
  that a value comes from a record with exactly the key that you asked for.
- **Batches.** Sorting the changes loses none, and the last for a key wins. A sound shard gets just
  its own changes, and keeps its other keys, or with `--replace` loses them. Without that option, a
  shard that has no changes isn't read or written. A split keeps every record. Neither a split nor a
  patch leaves a shard over the limit of keys, unless its keys' hashes all tie.
- **Publishing.** `apply` publishes only after it has synced the shards and saved the manifest, and
  only in the folder that it opened, to a table with the same seed. It publishes nothing if it found
  a bad line or a broken frame, and `--replace` deletes nothing if it found no input at all. Neither
  `apply` nor `rollback` writes an edition if it found a reader on a later one.
- **Editions.** A new edition or a lower count pushes out just the oldest editions. `rollback`
  publishes just the shards of the kept edition that you named. `diff` reads no shard that both
  editions have, and within a range of hashes it finds just the changes between them.
- **Files.** Cleaning up removes no file of the published edition, or of one that it found a reader
  on. Nor does it remove a kept edition's, supposing that each was written for that edition or came
  from the one that it was made from. No command opens a file that's already there for writing,
  except to look for readers.

Three rules hold because the program checks them as it runs. A new hash gives each key its own slot.
Whenever `dump`, `verify` or a rewrite reads a shard's records, there are as many as the manifest
says. The bytes that answer a key have passed a checksum that the manifest vouches for.

### What is only tested

- **The joins between the stages** are tested by comparing whole tables with plain maps, after
  generated batches, replacements, rollbacks and counts. That covers passing on the options, opening
  the right edition, going through every shard, adding up the changes, saving, syncing and listing
  every new file, reading `current` back, lining up shards for `diff`, cutting `lookup`'s input into
  lines, and printing.
- **Taking in a batch** is tested, from parsing its lines and numbering a bad one to condensing a
  log and loading temporary files. So is refusing a framed batch that's cut at any byte, or what a
  failed `dump` or `diff` printed.
- **Very large batches** take another path, once a shard gets more than about half a million lines
  or 64 MB. Each new shard is still proved sound, but the choice of its records is only tested.
- **Faults and races** are tested on a simulated disk, at each file operation. So are restores,
  hard-linked copies, switched links, the locks that find readers, and what a file's name tells a
  clean-up.
- **Damage** is tested with changed bits, missing files and blocks from other editions. That
  includes the check that `rollback` makes, and that damage to a past edition stops no batch.
- **The rest** is tested too: that a good batch is accepted and a sound table isn't called damaged,
  that a batch needn't fit in memory, that absent keys are cheap, and that old tables still open.

## Size and speed

These figures were measured on four cores, with 13-byte keys, values of about 45 bytes and the files
in the page cache.

| | 20 million keys | 100 million keys |
|-|-|-|
| Size on disk | 1.3 GB | 6.5 GB |
| First batch, with every key | 1.3 to 1.9 s, 190 MB of memory | 16 s, 720 MB |
| Batch of 20,000 changes | 0.13 s, 15 MB | 0.5 s, 13 MB |
| Batch of 100 changes | 0.02 s, 8 MB | 0.06 s, 13 MB |
| One `get` | 2 ms | 5 ms |
| `lookup` of 10 million keys | 0.4 s, 615 MB | 0.7 s, 620 MB |

Those times are with input from a file. Pipes add about 0.7 s to the smaller first batch, and 0.2 s
to the lookups. A batch that has to write every shard whole again takes about 3 s for 20 million
keys. With 20,000 changes a day, each shard needs that about once in two weeks.

`--replace` reads every shard, and writes just those that change, whole and with no patches. That
takes 2 to 4 s and 290 MB for an export of 20 million keys, as it does without the option. If a
day's changes touch every shard, each kept edition then takes up the table's full size.

Editions share their files, but a kept one holds on to the shards and patches that later ones have
replaced. At that rate of change, 30 editions of 20 million keys take 6.6 GB, and lookups and
batches take about as long as above. A `diff` or a `rollback` that has to read all their shards
takes 2 to 6 s, in 10 MB of memory.

A table needn't fit in memory, and nor need a batch: all but 8 MB of one waits in temporary files in
the table's folder, so leave room there for it. Each core works on some tens of MB of it at a time,
or on a few thousandths if that's more.

A log with many lines for each key is condensed as it arrives, to the last line for each, which can
briefly take twice the room on disk. Its memory depends on its keys, and not on its length: 20 or 80
million lines for 100,000 keys take about 100 MB, and 160 million for 20 million keys take 320 MB.
The lines that any one key has left are loaded together.

`lookup` answers a flood of keys in rounds, reading each shard once for all of its keys. A round's
keys and answers take up to about 60% of the table's size in memory, or 1 GB if that's less, and up
to twice that if the values are long. It remembers which keys it has seen beside a long value, so a
million absent keys take under a second in a table of 2 GB, even if its values have 10 MB.

## Tables from earlier releases

The format of a shard has changed twice. The **first release** gave each shard one large hash, and
its shard files start with `SEALSHD1`. The **second release** brought in patches, and its files
start with `SEALSHD2`. Every release since has written `SEALSHD3`.

Older tables still open, and each shard moves to the present format when a batch changes it. Until
then, a command reads all of that shard to check it before it answers a key from it. An earlier
release may not be able to read a table that this one has changed, and calls one damaged if it's set
to keep more than one edition.

## Limits

- **Old tables.** On a table from the first or second release, `lookup` reads every shard again for
  each request of about 5,000 keys or more. Ten million keys asked for in that way take 141 s, where
  the second release took 26 s. In the first release's shards, each absent key may also read a long
  value. To be rid of both, copy the table into a new one with `dump --framed`.
- **Long keys.** A batch whose keys have over about 16 KB and whose values have over about 2 MB is
  held whole in memory.
- **Missing shards.** `verify` takes minutes if very many shards are missing: 105 s for 262,144.
- **Other systems than Linux.** There, a reader isn't noticed once a restore has replaced its
  edition's manifest with a new file, so its shards may be removed. The same goes anywhere for a
  reader from an earlier release.

## Finding your way in the code

src/main.stet has the commands, which change a table through src/builder.stet and read one through
src/reader.stet. src/layout.stet describes the folder, src/shard.stet a shard's file, and
src/patch.stet a patch. The tests of whole commands are in src/end_to_end/, with a file for each
subject, and the scripts in test/ try the built program. Run `stet prove` for the proofs, and
`stet test --scripts` for the tests. NOTES.md has the finer rules.
