# Reviews

## 2027-01-07, of 52280b6 (`apply --replace`)

I found four bugs. None gives a wrong value or loses stored data.

I tried these on the built program, on four cores, with no failure:
- About 250 random histories of batches, `--replace`, `keep`, `rollback` and `diff`, against a plain
  map. They had up to 1.5 million keys, tiny and large shards, odd bytes, and tables from earlier
  releases.
- Exports of 20 million keys that swap every key, shrink the table and grow it again, and a value of
  4.4 GB.
- Three builders and three readers at once for 90 s, with about 1,900 builders killed. 600 files cut
  short, zeroed in part or with a bit changed.
- A table piped into itself, links, hard-linked copies, a table inside another, pipes that stall for
  150 s, signals, closed and full outputs, and low limits on open files and on a file's size.

### Bugs, worst first

**1. After a backup is restored, the next batch breaks a reader that's open.**

    awk 'BEGIN { for (i = 0; i < 100000; i++) printf "put\tk%d\tsome value or other\n", i }' > batch
    sealed init t --seed 1; sealed apply t batch; cp -r t backup
    sed 's/$/2/' batch | sealed apply t
    sealed dump t --framed | (sleep 3; tail -1) &    # a slow reader of edition 2
    sleep 1; cp -r backup/. t/
    sed 's/$/3/' batch | sealed apply t; wait

- Right: the dump has all of its edition, and finishes with `end`. Rule 4 in NOTES.md says that an
  open reader keeps its edition "whatever is published meanwhile", and rule 6 allows the restore.
- Seen: the dump stops partway with `incomplete`, calls a `shard-2-…` file damaged, and exits with
  4. `verify` finds the table sound. A waiting `lookup` dies in the same way, on a key that it had
  just answered, and putting back only `current` is enough. Just before that batch, `clean` says
  `edition 2 is still in use`.

**2. `lookup` takes minutes over absent keys if the table's values are long.**

    sealed init t --seed 1
    python3 -c "for i in range(200): print('put', f'k{i}', 'x' * 10**7, sep='\t')" | sealed apply t
    seq -f 'no%.0f' 1000000 > keys; sealed lookup t < keys

- Right: a million lines of `absent`, in a few seconds. README.md says that a flood of keys is
  answered in rounds, "reading each shard once for all of its keys". `verify` reads this whole 2 GB
  table in 0.5 s.
- Seen: the right answers, after 125 s and 2,064 GB of reads from the page cache. With the same 2 GB
  as values of 1 MB it takes 12.5 s (250 GB), and as values of 10 KB, 0.3 s.

**3. A batch is held whole in memory if the table is switched or made again while it arrives.** Here
`export` has 20 million keys, in 1.3 GB.

    sealed init blue; sealed init green; ln -s blue live
    (cat export; ln -sfn green live) | sealed apply live

- Right: about 194 MB, which is what it takes without the switch. NOTES.md says that the batch goes
  to the table as it then is, and README.md that a batch needn't fit in memory.
- Seen: the right table, in 1,514 MB. It's the same with `--replace`, and with `rm -r` and `init` in
  place of the link.

**4. `verify` takes minutes when very many shards are missing.** It needs a table of tiny shards.

    sealed init t --seed 1 --shard-keys 2
    awk 'BEGIN { for (i = 0; i < 400000; i++) printf "put\tk%d\tv\n", i }' | sealed apply t
    find t -name 'shard-*' -delete; sealed verify t

- Right: it names the 262,144 files in about the 1.9 s that it takes when they're all there.
- Seen: 105 s. Half as many take 25 s.

### For the owner to decide

README.md or NOTES.md already gives each of these. I tried them, and they could hurt a user.

1. **Should `--replace` insist on a frame?** An unframed export that's cut between two lines deletes
   every later key, with exit 0, and a table that keeps one edition can't get them back. That cut
   isn't rare: 19 of 20 killed `dump`s ended on a whole line. One, piped into `--replace`, deleted
   359,375 of a million keys. An export file whose writer had paused deleted 999,000.
2. **Should `apply` refuse a batch if its folder has come to be another table?** In bug 3, the batch
   that was started on `blue` goes to `green`. With `--replace`, that deletes `green`'s own keys.
3. **Should an empty export empty the table?** The ticket says so, but it's refused with exit 2, and
   so is `dump EMPTY | apply t --replace`. This is the open question in NOTES.md. Refusing is safer.
4. **Should there be a way to mend a damaged table in place?** A damaged shard fails `--replace`,
   though the export has every record. A damaged published manifest fails `rollback` to a sound
   edition too. `dump --edition N` into a new table still works, unless `current` is damaged.
5. **Should `rollback` check the shards that both editions have?** It published an edition with a
   damaged one, and exited with 0.
6. **Should a restored `current` cost the later editions without a word?** An `apply` of an empty
   batch printed `edition 1 is unchanged`, and removed editions 2 to 4, with `keep 30` set.

### What README.md calls proved

In a scratch copy I made these five slips together, and `stet prove` still passed. README.md now
says that each of those jobs is only tested.
- A rebuild in bulk drops the last record of each run.
- A rebuild in bulk overlooks that a key has two lines, or a `del`.
- `--replace` skips the shards that the export has no lines near, and so keeps their keys.
- `rollback` checks the published edition's shards, in place of those that it brings back.
- A reader opens the oldest kept edition, in place of the published one.

## 2027-01-07, of e0fcc09 (a second look at the same code)

I found four more bugs. The first loses data, in a hard-linked copy. None gives a wrong value. The
review above still stands, and I didn't check again what README.md calls proved.

I tried these on the built program, on four cores, with no failure:
- Two keys whose 63-bit hashes really tie, `` NH`EJe5WOBIH `` and `oS3QMAEIDCOD` with `--seed 1`. They
  went through 40 histories of small, bulk and `--replace` batches, with `lookup`, `dump`, `diff`
  and `verify`, against a plain map.
- About 2,200 runs of `apply`, `rollback`, `keep`, `lookup`, `diff`, `get` and `verify`, in which
  `strace` made a real system call fail with EIO, ENOSPC or EINTR.
- `get` of 1,906 odd keys: each single byte, bad UTF-8, private characters and words like options.
  Mistyped options, and other people's files in a table's folder.
- Input from named pipes, sockets, pipes that don't block, `/dev/stdin` and a half-read file. One
  core. Floods of one key and of empty keys.
- Tables of 20 million keys that were written by the first two releases, built from this history.

### Bugs, worst first

**1. After a backup is restored, the next batch can destroy a hard-linked copy of the table.** It
starts as bug 1 above does, but here the harm is to another folder, and it lasts.

    awk 'BEGIN { for (i = 0; i < 100000; i++) printf "put\tk%d\tv\n", i }' > batch
    sealed init t --seed 1; sealed apply t batch; cp -r t backup
    sed 's/$/2/' batch | sealed apply t
    sleep 3 | sealed lookup t &                  # an idle reader of edition 2
    sleep 1; cp -al t saved                      # "copy the folder first", as README.md says
    cp -r --remove-destination backup/. t/       # `sealed get saved k1` still prints v2
    sed 's/$/3/' batch | sealed apply t; wait
    sealed get saved k1

- Right: `v2`, as it is if no reader is open. No command changed `saved`, shards are immutable, and
  src/layout.stet says that no file is changed in place.
- Seen: `apply` exits with 0 and no warning. Then `get` exits with 4, and `verify saved` names all 8
  of its shards as damaged. Edition 2's records are in no folder any more. It's the same if the
  reader is open on `saved` and not on `t`.

**2. A large batch is held whole in memory if it has many lines for each key,** as a log of changes
does. Here 100,000 keys have 200 lines each, which is 11 KB for a key and 1.1 GB in all.

    awk 'BEGIN { for (i = 0; i < 20000000; i++) printf "put\tk%d\t%045d\n", i % 100000, i }' > log
    sealed init t --seed 1; sealed apply t log

- Right: about 190 MB, which is what it takes if the 20 million keys all differ. README.md says that
  a batch needn't fit in memory, and that each core works on "some tens of MB of it at a time". Its
  one exception is the lines for a single key.
- Seen: the right table, of 5.5 MB, in 1,294 MB of memory. Four times the log, through a pipe, takes
  4,975 MB. A log of that length takes 848 MB for a million keys, and 1,430 MB for 1,000 keys of a
  table that already has 10,000.

**3. `lookup` reads all of an earlier release's table again for each large request.** Make `t` with
the second release (1a74eaa) and `--seed 1`, from bug 2's lines with `i` in place of `i % 100000`.
Then ask one `lookup` for 10,000 keys at a time:

    import random, subprocess
    p = subprocess.Popen(['sealed', 'lookup', 't'], stdin=-1, stdout=-1, pipesize=1 << 20)
    for _ in range(1000):
        p.stdin.write(b''.join(b'k%d\n' % random.randrange(20000000) for _ in range(10000)))
        p.stdin.flush()
        for _ in range(10000): p.stdout.readline()

- Right: about 25 s, which that release takes. Rule 14 says that lookups are as fast as in earlier
  releases. README.md allows for reading an old shard to check it, which costs about a second here.
- Seen: 86 s, and 1,175 GB of reads from the page cache, against 22 GB. With 13-byte keys, 5,000 at a
  time, it's 141 s against 26 s. The first release's tables are five times slower too. Requests of
  4,000 such keys don't show it, and nor do tables in the present format.

**4. A batch is held whole in memory if its keys and its values are both very long.** It needs keys
of over about 16 KB, with values of over about 2 MB.

    sealed init t --seed 1
    python3 -c "for i in range(600): print('put', str(i).ljust(17000, 'k'), 'x' * 2200000, sep='\t')" |
      sealed apply t

- Right: about 214 MB, which is what it takes with keys of 16,000 bytes. No limit is given for a
  key's size, and README.md says that all but 8 MB of a batch waits in temporary files.
- Seen: it's published, in 1,675 MB, for a batch of 1.3 GB. The disk had plenty of room.

I have no new questions for the owner.
