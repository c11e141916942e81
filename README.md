# Sealed Lookup Tables

`sealed` builds and reads large lookup tables that are read constantly and changed in batches. A
table is a folder of immutable shards, each with a minimal perfect hash, so a lookup usually takes
one small read. A batch rebuilds only the shards that it changes, and publishes them as a new
edition. Readers that are already open finish with the old one.

## Using it

Build it with `stet build -o tmp/sealed`, and put tmp/ on your PATH.

    $ sealed init airports
    $ printf 'put\tLHR\tHeathrow\nput\tTXL\tTegel\n' | sealed apply airports
    published edition 1
    keys: 2 added, 0 replaced, 0 deleted
    shards: 0 kept, 0 retired, 1 built
    $ printf 'del\tTXL\nput\tBER\tBrandenburg\n' | sealed apply airports
    published edition 2
    keys: 1 added, 0 replaced, 1 deleted
    shards: 0 kept, 1 retired, 1 built
    $ sealed get airports BER
    Brandenburg
    $ printf 'LHR\nTXL\n' | sealed lookup airports
    found	Heathrow
    absent

| Command | What it does |
|-|-|
| `init FOLDER` | Makes an empty table. A shard is split when it has over `--shard-keys` keys (16,384, at most 32,768) or `--shard-bytes` bytes of keys and values (16 MiB). `--seed` makes builds repeatable. |
| `apply FOLDER [BATCH]` | Publishes a batch, from a file or standard input. A shard whose hash isn't found in `--attempts` attempts (8), of up to `--tries` placements for each few keys (32,768), is split. With `--no-split`, the batch fails instead. |
| `get FOLDER KEY` | Prints a value. Put `--` before a key that starts with a dash. |
| `lookup FOLDER` | Answers each line of standard input as it arrives, all from one edition. |
| `dump FOLDER` | Prints the table as a batch, in no useful order. |
| `stat FOLDER` | Prints the edition and its counts. `--shards` lists the shards. |
| `verify FOLDER` | Checks every file of the published edition. |
| `clean FOLDER` | Removes old editions that no reader has open. `apply` does that too. |

Each line of a batch is `put<TAB>KEY<TAB>VALUE` or `del<TAB>KEY`, and the last line for a key wins.
Keys and values are any bytes but CR and LF, and a key has no tab.

The exit code is 0 for success, 1 if `get`'s key is absent, 2 for a bad command or batch, 3 if a
hash wasn't found, 4 for a damaged table and 5 for any other failure of a file.

## Size and speed

On four cores, with records of about 45 bytes and the files in the page cache:

| | 10 million keys | 100 million keys |
|-|-|-|
| Size on disk | 0.5 GB | 4.9 GB |
| First batch, with every key | 2.9 s, 1 GB of memory | 30 s, 10 GB |
| Batch of 100 changes | 0.15 s | 0.2 s |
| Batch that touches every shard | 1.4 s, 16 MB | 11 s, 25 MB |
| One `get` | 2 ms | 3 ms |
| `lookup`, on one core | 670,000 keys a second, 13 MB | 420,000 keys a second, 83 MB |

A batch has to fit in memory, but a table doesn't, so load a very large one in several batches.
`lookup` is about three times slower when `ulimit -n` is far below the number of shards.
src/layout.stet describes the folder, and src/shard.stet a shard's file.

## How sure it is

**Checked whenever a shard is built:** its hash gives each key its own slot, and leaves none empty.
It's proved that the search returns no hash that fails this check.

**Proved:**
- A shard gives a value only from a record that has exactly the key that you asked for. That
  records read back as they were written, and that a stored key is found, is only tested.
- A key is looked for in the shard whose range has its hash.
- Splitting a shard for its size keeps every record, and leaves no part with too many keys, unless
  their hashes all tie. Splitting after a failed search keeps the number of keys.
- A shard that's given no changes is kept, and isn't read or written. Sharing a batch out among the
  shards, and merging it into them, is only tested.
- `apply` publishes an edition only after the steps that build it, sync its shards and save its
  manifest have all succeeded. That those cover every file is only tested.
- Cleaning up removes no manifest or shard of the published edition, or of one that it found a
  reader on. Finding the readers, by file locks, is only tested.

**Only tested:**
- After any batches, a table answers as a plain map would.
- A batch is published whole or not at all, through a kill, a power cut or a disk fault at each file
  operation, on a simulated disk.
- Two commands at once act as if one ran after the other, and an open reader keeps its edition.
- Damage is reported, and gives no wrong answer. Checksums find it on each read. They're for
  accidents, and don't stop a forger.
