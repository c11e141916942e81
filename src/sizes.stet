// How work is cut up. These change only speed and memory, and tests make them tiny.

pub data Sizes {
  // The bytes of a batch that one core parses at a time.
  batch_piece: Size = 1 << 21,

  // The bytes of a batch that are kept in memory. The rest wait in temporary files.
  batch_memory: Size = 1 << 23,

  // The least bytes of a batch that are read between two looks at whether to condense it.
  batch_stage: Size = 1 << 25,

  // How many equal ranges of routes a batch is sorted into.
  part_count: Size = 2048,

  // About how many changes one core applies at a time, unless they reach this many bytes first.
  job_changes: Size = 1 << 17,
  job_bytes: Size = 1 << 24,

  // The bytes of keys that one core sorts at a time.
  keys_piece: Size = 1 << 20,

  // Fewer bytes of keys than this are answered one at a time.
  min_round: Size = 1 << 16,

  // The range of the memory that a round of lookups may use.
  min_round_memory: Size = 1 << 24,
  max_round_memory: Size = 1 << 30,
}
