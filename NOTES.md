# Notes

## Open questions
- The spec says that a shard whose hash can't be found is split *or* reported, and not who chooses.
  Here it's split, unless `apply` is given `--no-split` or the shard can't be divided.
- The spec doesn't say what happens to shards that shrink. An empty one is dropped, and small ones
  are never merged.

## Rules that must always hold
1. A key that I stored comes back with its latest value, and one that I never stored, or deleted,
   comes back absent.
2. Every shard has exactly as many slots as keys, and each key has a slot of its own.
3. A batch is published whole or not at all. If a hash can't be found, the disk fails or the power
   is cut, the published edition is intact.
4. A reader that's open keeps getting the edition that it opened, whatever is published meanwhile.
5. A batch rebuilds only the shards that it changes, and splits those that have grown too large.
6. A damaged file is reported. It never gives me a wrong value, or a wrong "absent".
