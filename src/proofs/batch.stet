part of batch

// There's one line for each route, and lines whose routes tie are in their first order.
spec fn are_numbered(lines: [Line], routes: [Route]) -> Bool {
  lines.size == routes.size
    and (every line in lines { routes.get(line.index) == line.route })
    and every later, line in lines {
      every earlier in 0..later {
        lines[earlier].route != line.route or lines[earlier].index < line.index
      }
    }
}

spec fn are_by_route(lines: [Line]) -> Bool { lines.sorted((a, b) => a.route < b.route) }

spec fn ranges_of(routes: [Route], lowest: Int, shift: Size) -> List<Int> {
  routes.map(route => (route - lowest) >> shift)
}

spec fn are_placed(lines: [Line], routes: [Route], ranges: [Int], count: Int) -> Bool {
  lines.size == routes.size and count <= routes.size and every index in 0..count {
    lines.get(counting.stable_place(ranges, index)) is some(line)
      and line.index == index
      and line.route == routes[index]
  }
}

proof fn placed_are_numbered(lines: [Line], routes: [Route], ranges: [Int]) {
  require ranges.size == routes.size, are_placed(lines, routes, ranges, routes.size)
  require every i, route in routes {
    every j, other in routes { route != other or ranges[i] == ranges[j] }
  }

  claim are_numbered(lines, routes)

  prove every place, line in lines {
    routes.get(line.index) == line.route and counting.stable_place(ranges, line.index) == place
  } by {
    counting.no_stable_place_is_empty(ranges, place)
  }
}

spec fn Line.key(self, changes: [Change]) -> List<u8> {
  if @index < changes.size { changes[@index].key } else { [] }
}

spec fn precedes(route: Int, key: [u8], other_route: Int, other_key: [u8]) -> Bool {
  route < other_route or (route == other_route and key < other_key)
}

spec fn Line.precedes(self, other: Line, changes: [Change]) -> Bool {
  precedes(@route, @key(changes), other.route, other.key(changes))
}

spec fn Line.ties(self, other: Line, changes: [Change]) -> Bool {
  @route == other.route and @key(changes) == other.key(changes)
}

// They're in order of route, and then of key, and then as they were given.
spec fn are_by_key(lines: [Line], changes: [Change]) -> Bool {
  every later, line in lines {
    every earlier in 0..later {
      lines[earlier].precedes(line, changes)
        or (lines[earlier].ties(line, changes) and lines[earlier].index < line.index)
    }
  }
}

spec fn are_distinct(lines: [Line], changes: [Change]) -> Bool {
  every later, line in lines {
    every earlier in 0..later { lines[earlier].precedes(line, changes) }
  }
}

spec fn ends_run(lines: [Line], changes: [Change], at: Int) -> Bool {
  0 <= at < lines.size and (at + 1 == lines.size or not lines[at].ties(lines[at + 1], changes))
}

// Those of the first `count` lines that end a run of one key.
spec fn last_lines(lines: [Line], changes: [Change], count: Int) -> List<Line> {
  if count <= 0 { return [] }
  earlier = last_lines(lines, changes, count - 1)
  if ends_run(lines, changes, count - 1) { earlier + [lines[count - 1]] } else { earlier }
}

proof fn last_lines_are_distinct(lines: [Line], changes: [Change], count: Int) {
  require are_by_key(lines, changes), 0 <= count <= lines.size

  spec kept = last_lines(lines, changes, count)
  claim every line in kept {
    any at in 0..count { lines[at] == line and ends_run(lines, changes, at) }
  }

  claim every at in 0..count {
    if ends_run(lines, changes, at) { kept.has(lines[at]) }
  }

  claim are_distinct(kept, changes)

  if count > 0 {
    last_lines_are_distinct(lines, changes, count - 1)
    prove every at in 0..count - 1 {
      if ends_run(lines, changes, at) { lines[at].precedes(lines[count - 1], changes) }
    }
  }
}

proof fn every_index_has_line(lines: [Line], changes: [Change], routes: [Route], index: Int) {
  require lines.size == changes.size == routes.size,
    are_by_key(lines, changes),
    0 <= index < lines.size
  require every line in lines { routes.get(line.index) == line.route }
  claim any line in lines { line.index == index }

  pigeonhole_in_range(lines, line => Int(line.index), 0, lines.size)
}

proof fn latest_ends_run(lines: [Line], changes: [Change], routes: [Route], at: Int) {
  require lines.size == changes.size,
    routes_follow_keys(changes, routes),
    are_by_key(lines, changes)
  require 0 <= at < lines.size, every line in lines { routes.get(line.index) == line.route }
  claim ends_run(lines, changes, at) == is_latest(changes, lines[at].index)

  if ends_run(lines, changes, at) {
    prove every index in lines[at].index + 1..changes.size {
      changes[index].key != changes[lines[at].index].key
    } by {
      every_index_has_line(lines, changes, routes, index)
    }
  }
}

spec fn lines_are_routed(lines: [Line], changes: [Change], hasher: Hasher) -> Bool {
  every line in lines {
    line.index < changes.size and line.route == hasher.route_of(line.key(changes))
  }
}

spec fn changes_of(lines: [Line], changes: [Change]) -> List<Change> {
  lines.map(line => changes.get(line.index) else Change { key: [], value: none })
}

spec fn Entry.precedes(self, route: Int, key: [u8]) -> Bool {
  precedes(@route, @record.key, route, key)
}

spec fn entries_are_by_key(entries: [Entry]) -> Bool {
  entries.sorted((a, b) => a.precedes(b.route, b.record.key))
}

// The entry that a line puts, unless it's a deletion.
spec fn entry_for(line: Line, changes: [Change]) -> List<Entry> {
  change = changes.get(line.index) else return []
  value = change.value else return []
  [Entry { route: line.route, record: Record { key: change.key, value } }]
}

spec fn merged(stored: [Entry], lines: [Line], changes: [Change]) -> List<Entry> {
  decreases stored.size + lines.size

  line = lines.first() else return stored
  if stored.size > 0 and stored[0].precedes(line.route, line.key(changes)) {
    return [stored[0]] + merged(stored[1..], lines, changes)
  }

  is_stored = stored.size > 0 and stored[0].record.key == line.key(changes)
  entry_for(line, changes) + merged(stored[Int(is_stored)..], lines[1..], changes)
}

proof fn same_pairs(one: [Entry], other: [Entry]) {
  require is_permutation(one, other)
  claim every pair: Pair { pairs(one).has(pair) == pairs(other).has(pair) }
}

// Each entry is routed, and they're in strict order of route and key.
pub spec fn are_strict(entries: [Entry], hasher: Hasher) -> Bool {
  every later, entry in entries {
    entry.route == hasher.route_of(entry.record.key)
      and every earlier in 0..later { entries[earlier].precedes(entry.route, entry.record.key) }
  }
}

proof fn merged_are_above(
  stored: [Entry],
  lines: [Line],
  changes: [Change],
  route: Int,
  key: [u8],
) {
  require every entry in stored { precedes(route, key, entry.route, entry.record.key) }
  require every line in lines { precedes(route, key, line.route, line.key(changes)) }
  decreases stored.size + lines.size
  claim every entry in merged(stored, lines, changes) {
    precedes(route, key, entry.route, entry.record.key)
  }

  if lines.size > 0 {
    merged_are_above(stored, lines[1..], changes, route, key)
    if stored.size > 0 {
      merged_are_above(stored[1..], lines, changes, route, key)
      merged_are_above(stored[1..], lines[1..], changes, route, key)
    }
  }
}

proof fn merged_are_strict(stored: [Entry], lines: [Line], changes: [Change], hasher: Hasher) {
  require are_strict(stored, hasher),
    are_distinct(lines, changes),
    lines_are_routed(lines, changes, hasher)
  decreases stored.size + lines.size
  claim are_strict(merged(stored, lines, changes), hasher)

  if lines.first() is some(line) {
    if stored.size > 0 and stored[0].precedes(line.route, line.key(changes)) {
      merged_are_strict(stored[1..], lines, changes, hasher)
      merged_are_above(stored[1..], lines, changes, stored[0].route, stored[0].record.key)
    } else {
      rest = stored[Int(stored.size > 0 and stored[0].record.key == line.key(changes))..]
      merged_are_strict(rest, lines[1..], changes, hasher)
      merged_are_above(rest, lines[1..], changes, line.route, line.key(changes))
    }
  }
}

proof fn merged_has_pair(
  stored: [Entry],
  lines: [Line],
  changes: [Change],
  hasher: Hasher,
  pair: Pair,
) {
  require are_strict(stored, hasher),
    are_distinct(lines, changes),
    lines_are_routed(lines, changes, hasher)
  decreases stored.size + lines.size
  claim pairs(merged(stored, lines, changes)).has(pair)
    == leaves(changes_of(lines, changes), pair, pairs(stored).has(pair))

  if lines.first() is some(line) {
    all = changes_of(lines, changes)
    prove stored.size == 0 or pairs(stored) == [stored[0].record.pair()] + pairs(stored[1..])
    if stored.size > 0 and stored[0].precedes(line.route, line.key(changes)) {
      merged_has_pair(stored[1..], lines, changes, hasher, pair)
      prove pairs(merged(stored, lines, changes))
        == [stored[0].record.pair()] + pairs(merged(stored[1..], lines, changes))
      prove every change in all { change.key != stored[0].record.key }
    } else {
      rest = stored[Int(stored.size > 0 and stored[0].record.key == line.key(changes))..]
      merged_has_pair(rest, lines[1..], changes, hasher, pair)
      prove pairs(merged(stored, lines, changes))
        == pairs(entry_for(line, changes)) + pairs(merged(rest, lines[1..], changes))
      prove all == [changes[line.index]] + changes_of(lines[1..], changes)
      prove every other in pairs(rest) { other.key != line.key(changes) }
    }
  }
}

proof fn merge_is_right(stored: [Entry], lines: [Line], changes: [Change], hasher: Hasher) {
  require are_sound(stored, hasher), entries_are_by_key(stored)
  require are_distinct(lines, changes), lines_are_routed(lines, changes, hasher)

  spec entries = merged(stored, lines, changes)
  claim are_sound(entries, hasher) and are_in_order(entries)
  claim are_left(pairs(entries), pairs(stored), changes_of(lines, changes))

  merged_are_strict(stored, lines, changes, hasher)
  prove every pair: Pair {
    pairs(entries).has(pair) == leaves(changes_of(lines, changes), pair, pairs(stored).has(pair))
  } by {
    merged_has_pair(stored, lines, changes, hasher, pair)
  }
}
