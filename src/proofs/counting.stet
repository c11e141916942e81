// Why a counting sort gives each item a place of its own, among those of its group.

// How many items are in lower groups than this one.
pub spec fn start_of(groups: [Int], group: Int) -> Int { groups.count(other => other < group) }

// How many of the first `count` items are in this group.
pub spec fn seen_in(groups: [Int], count: Int, group: Int) -> Int {
  claim result >= 0

  if count <= 0 or count > groups.size { return 0 }
  seen_in(groups, count - 1, group) + Int(groups[count - 1] == group)
}

pub proof fn next_start(groups: [Int], group: Int) {
  claim start_of(groups, group + 1) == start_of(groups, group) + seen_in(groups, groups.size, group)
}

pub proof fn starts_rise(groups: [Int], low: Int, high: Int) {
  require low <= high
  claim 0 <= start_of(groups, low) <= start_of(groups, high) <= groups.size
}

pub proof fn seen_grows(groups: [Int], fewer: Int, more: Int, group: Int) {
  require 0 <= fewer <= more <= groups.size
  claim seen_in(groups, fewer, group) <= seen_in(groups, more, group)
}

// Where an item goes, if each group is filled from its end.
pub spec fn place_of(groups: [Int], item: Int) -> Int {
  group = groups.get(item) else return 0
  start_of(groups, group + 1) - seen_in(groups, item + 1, group)
}

pub proof fn place_is_in_group(groups: [Int], item: Int) {
  require 0 <= item < groups.size
  claim 0
    <= start_of(groups, groups[item])
    <= place_of(groups, item)
    < start_of(groups, groups[item] + 1)
    <= groups.size
}

pub proof fn place_is_in_one_group(groups: [Int], item: Int, group: Int) {
  require 0 <= item < groups.size
  claim (start_of(groups, group) <= place_of(groups, item) < start_of(groups, group + 1))
    == (group == groups[item])
}

pub proof fn places_differ(groups: [Int], earlier: Int, later: Int) {
  require 0 <= earlier < later < groups.size
  claim place_of(groups, earlier) != place_of(groups, later)

  place_is_in_group(groups, later)
  place_is_in_one_group(groups, earlier, groups[later])
}

pub proof fn no_place_is_empty(groups: [Int], place: Int) {
  require 0 <= place < groups.size
  claim any item in 0..groups.size { place_of(groups, item) == place }

  prove every later in 0..groups.size {
    every earlier in 0..later { place_of(groups, earlier) != place_of(groups, later) }
  } by {
    places_differ(groups, earlier, later)
  }

  pigeonhole_in_range(range_list(0, groups.size), item => place_of(groups, item), 0, groups.size)
}

// Where an item goes, if each group is filled from its start.
pub spec fn stable_place(groups: [Int], item: Int) -> Int {
  group = groups.get(item) else return 0
  start_of(groups, group) + seen_in(groups, item, group)
}

proof fn stable_place_is_in_group(groups: [Int], item: Int) {
  require 0 <= item < groups.size
  claim 0
    <= start_of(groups, groups[item])
    <= stable_place(groups, item)
    < start_of(groups, groups[item] + 1)
    <= groups.size

  place_is_in_group(groups, item)
}

pub proof fn stable_places_differ(groups: [Int], earlier: Int, later: Int) {
  require 0 <= earlier < later < groups.size
  claim (stable_place(groups, earlier) < stable_place(groups, later))
    == (groups[earlier] <= groups[later])
  claim stable_place(groups, earlier) != stable_place(groups, later)

  stable_place_is_in_group(groups, earlier)
  stable_place_is_in_group(groups, later)
}

pub proof fn no_stable_place_is_empty(groups: [Int], place: Int) {
  require 0 <= place < groups.size
  claim any item in 0..groups.size { stable_place(groups, item) == place }

  prove every item in 0..groups.size { 0 <= stable_place(groups, item) < groups.size } by {
    stable_place_is_in_group(groups, item)
  }

  prove every later in 0..groups.size {
    every earlier in 0..later { stable_place(groups, earlier) != stable_place(groups, later) }
  } by {
    stable_places_differ(groups, earlier, later)
  }

  pigeonhole_in_range(
    range_list(0, groups.size),
    item => stable_place(groups, item),
    0,
    groups.size,
  )
}

// The items of a group, among the first `count`, in their order.
pub spec fn chosen<T: Exact>(items: [T], groups: [Int], group: Int, count: Int) -> List<T> {
  if count <= 0 or count > items.size or count > groups.size { return [] }
  earlier = chosen(items, groups, group, count - 1)
  if groups[count - 1] == group { earlier + [items[count - 1]] } else { earlier }
}

pub proof fn item_is_chosen<T: Exact>(items: [T], groups: [Int], item: Int, count: Int) {
  require 0 <= item < count <= items.size == groups.size
  claim chosen(items, groups, groups[item], count).get(seen_in(groups, item, groups[item]))
      is some(found)
    and identical(found, items[item])

  if item + 1 < count {
    item_is_chosen(items, groups, item, count - 1)
  } else {
    chosen_are_seen(items, groups, groups[item], item)
  }
}

proof fn chosen_are_seen<T: Exact>(items: [T], groups: [Int], group: Int, count: Int) {
  require 0 <= count <= items.size == groups.size
  claim chosen(items, groups, group, count).size == seen_in(groups, count, group)
}

// Each group's pile has an item for each time that the group comes up.
pub spec fn are_enough<T: Exact>(piles: [List<T>], groups: [Int]) -> Bool {
  every i, group in groups {
    0 <= group < piles.size and seen_in(groups, i, group) < piles[group].size
  }
}

// Takes the next item from each group's pile, as the groups come up. That undoes the sort.
pub spec fn dealt<T: Exact>(piles: [List<T>], groups: [Int], missing: T) -> List<T> {
  range_list(0, groups.size)
    .map(i => (piles.get(groups[i]) else []).get(seen_in(groups, i, groups[i])) else missing)
}

pub proof fn chosen_are_in_group<T: Exact>(items: [T], groups: [Int], group: Int, count: Int) {
  require 0 <= count <= items.size == groups.size
  claim every item in chosen(items, groups, group, count) {
    any i in 0..count { groups[i] == group and identical(items[i], item) }
  }

  if count > 0 { chosen_are_in_group(items, groups, group, count - 1) }
}
