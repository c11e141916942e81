// Why a counting sort of runs of bytes leaves each group's runs together, and in their order.
import ../meaning

// The runs of a group, among the first `count`, end to end.
pub spec fn packed(runs: [List<u8>], groups: [Int], group: Int, count: Int) -> List<u8> {
  if count <= 0 or count > runs.size or count > groups.size { return [] }
  earlier = packed(runs, groups, group, count - 1)
  if groups[count - 1] == group { earlier + runs[count - 1] } else { earlier }
}

proof fn packed_grows(runs: [List<u8>], groups: [Int], group: Int, fewer: Int, more: Int) {
  require 0 <= fewer <= more <= runs.size == groups.size
  claim packed(runs, groups, group, fewer).size <= packed(runs, groups, group, more).size
}

// Each group has just the room that it needs, from its start to the next one's.
pub spec fn has_room(starts: [Int], runs: [List<u8>], groups: [Int]) -> Bool {
  opaque

  starts.first() == 0 and every group in 0..starts.size - 1 {
    starts[group + 1] == starts[group] + packed(runs, groups, group, runs.size).size
  }
}

proof fn starts_rise(starts: [Int], runs: [List<u8>], groups: [Int], low: Int, high: Int) {
  require has_room(starts, runs, groups), 0 <= low <= high < starts.size
  decreases high
  claim 0 <= starts[low] <= starts[high]

  if low < high {
    starts_rise(starts, runs, groups, low, high - 1)
  } else if low > 0 {
    starts_rise(starts, runs, groups, low - 1, low - 1)
  }
}

// Where a group's next run goes, once the first `count` are in place.
pub spec fn end_of(starts: [Int], runs: [List<u8>], groups: [Int], group: Int, count: Int) -> Int {
  (starts.get(group) else 0) + packed(runs, groups, group, count).size
}

// The first `count` runs are in place.
pub spec fn are_placed(
  bytes: [u8],
  starts: [Int],
  runs: [List<u8>],
  groups: [Int],
  count: Int,
) -> Bool {
  opaque

  every group in 0..starts.size - 1 {
    meaning.part(bytes, starts[group], end_of(starts, runs, groups, group, count))
      == packed(runs, groups, group, count)
  }
}

pub spec fn is_written(before: [u8], after: [u8], at: Int, run: [u8]) -> Bool {
  0 <= at
    and at + run.size <= after.size == before.size
    and after[..at] == before[..at]
    and after[at..at + run.size] == run
    and after[at + run.size..] == before[at + run.size..]
}

pub proof fn one_more_is_placed(
  before: [u8],
  after: [u8],
  starts: [Int],
  runs: [List<u8>],
  groups: [Int],
  i: Int,
) {
  require 0 <= i < runs.size == groups.size, 0 <= groups[i] < starts.size - 1
  require has_room(starts, runs, groups), starts.last() == before.size
  require are_placed(before, starts, runs, groups, i)
  require is_written(before, after, end_of(starts, runs, groups, groups[i], i), runs[i])
  claim are_placed(after, starts, runs, groups, i + 1)

  prove every group in 0..starts.size - 1 {
    meaning.part(after, starts[group], end_of(starts, runs, groups, group, i + 1))
      == packed(runs, groups, group, i + 1)
  } by {
    stays_in_room(starts, runs, groups, groups[i], i + 1)
    if group < groups[i] { starts_rise(starts, runs, groups, group + 1, groups[i]) }
  }
}

proof fn stays_in_room(starts: [Int], runs: [List<u8>], groups: [Int], group: Int, count: Int) {
  require has_room(starts, runs, groups), 0 <= group < starts.size - 1
  require 0 <= count <= runs.size == groups.size
  claim 0 <= starts[group]
    and end_of(starts, runs, groups, group, count) <= starts[group + 1] <= starts[starts.size - 1]

  packed_grows(runs, groups, group, count, runs.size)
}

pub spec fn is_packed(bytes: [u8], starts: [Int], runs: [List<u8>], groups: [Int]) -> Bool {
  every group, part in meaning.parts(bytes, starts) {
    part == packed(runs, groups, group, runs.size)
  }
}

pub proof fn all_are_placed(bytes: [u8], starts: [Int], runs: [List<u8>], groups: [Int]) {
  require has_room(starts, runs, groups), are_placed(bytes, starts, runs, groups, runs.size)
  claim is_packed(bytes, starts, runs, groups)
}
