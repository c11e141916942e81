part of splitting

proof fn runs_join(
  lower: [NewShard],
  upper: [NewShard],
  entries: [Entry],
  middle: Int,
  hasher: Hasher,
) {
  require 0 < middle <= entries.size
  require middle == entries.size or entries[middle - 1].route != entries[middle].route
  require hold(lower, entries[..middle], hasher), hold(upper, entries[middle..], hasher)
  claim hold(lower + upper, entries, hasher)

  if upper.last() is some(last) {
    start = entries.size - last.sealed.summary.key_count
    runs_join(lower, upper[..upper.size - 1], entries[..start], middle, hasher)
  }
}
