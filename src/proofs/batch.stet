part of batch

// There's one line for each route, and lines whose routes tie are in their first order.
spec fn are_numbered(lines: [Line], routes: [Route]) -> Bool {
  lines.size == routes.size
    and (every line in lines { routes.get(line.index) == line.route })
    and every later, line in lines {
      every earlier in 0..later {
        lines[earlier].route != line.route or lines[earlier].index < line.index
      }
    }
}

spec fn are_by_route(lines: [Line]) -> Bool { lines.sorted((a, b) => a.route < b.route) }

spec fn ranges_of(routes: [Route], lowest: Int, shift: Size) -> List<Int> {
  routes.map(route => (route - lowest) >> shift)
}

spec fn are_placed(lines: [Line], routes: [Route], ranges: [Int], count: Int) -> Bool {
  lines.size == routes.size and count <= routes.size and every index in 0..count {
    lines.get(counting.stable_place(ranges, index)) is some(line)
      and line.index == index
      and line.route == routes[index]
  }
}

proof fn placed_are_numbered(lines: [Line], routes: [Route], ranges: [Int]) {
  require ranges.size == routes.size, are_placed(lines, routes, ranges, routes.size)
  require every i, route in routes {
    every j, other in routes { route != other or ranges[i] == ranges[j] }
  }

  claim are_numbered(lines, routes)

  prove every place, line in lines {
    routes.get(line.index) == line.route and counting.stable_place(ranges, line.index) == place
  } by {
    counting.no_stable_place_is_empty(ranges, place)
  }

  prove every later, line in lines {
    every earlier in 0..later {
      lines[earlier].route != line.route or lines[earlier].index < line.index
    }
  } by {
    if line.index < lines[earlier].index {
      counting.stable_places_differ(ranges, line.index, lines[earlier].index)
    }
  }
}

spec fn Line.key(self, changes: [Change]) -> List<u8> {
  if @index < changes.size { changes[@index].key } else { [] }
}

spec fn precedes(route: Int, key: [u8], other_route: Int, other_key: [u8]) -> Bool {
  route < other_route or (route == other_route and key < other_key)
}

spec fn Line.precedes(self, other: Line, changes: [Change]) -> Bool {
  precedes(@route, @key(changes), other.route, other.key(changes))
}

spec fn Line.ties(self, other: Line, changes: [Change]) -> Bool {
  @route == other.route and @key(changes) == other.key(changes)
}

// They're in order of route, and then of key, and then as they were given.
spec fn are_by_key(lines: [Line], changes: [Change]) -> Bool {
  every later, line in lines {
    every earlier in 0..later {
      lines[earlier].precedes(line, changes)
        or (lines[earlier].ties(line, changes) and lines[earlier].index < line.index)
    }
  }
}

spec fn are_distinct(lines: [Line], changes: [Change]) -> Bool {
  every later, line in lines {
    every earlier in 0..later { lines[earlier].precedes(line, changes) }
  }
}

proof fn runs_join(lines: [Line], run: [Line], changes: [Change]) {
  require are_by_key(lines, changes), are_by_key(run, changes)
  require every line in lines {
    every other in run { line.route < other.route }
  }

  claim are_by_key(lines + run, changes)
}

spec fn ends_run(lines: [Line], changes: [Change], at: Int) -> Bool {
  0 <= at < lines.size and (at + 1 == lines.size or not lines[at].ties(lines[at + 1], changes))
}

// Those of the first `count` lines that end a run of one key.
spec fn last_lines(lines: [Line], changes: [Change], count: Int) -> List<Line> {
  if count <= 0 { return [] }
  earlier = last_lines(lines, changes, count - 1)
  if ends_run(lines, changes, count - 1) { earlier + [lines[count - 1]] } else { earlier }
}

proof fn last_lines_are_distinct(lines: [Line], changes: [Change], count: Int) {
  require are_by_key(lines, changes), 0 <= count <= lines.size

  spec kept = last_lines(lines, changes, count)
  claim every line in kept {
    any at in 0..count { lines[at] == line and ends_run(lines, changes, at) }
  }

  claim every at in 0..count {
    if ends_run(lines, changes, at) { kept.has(lines[at]) }
  }

  claim are_distinct(kept, changes)

  if count > 0 {
    last_lines_are_distinct(lines, changes, count - 1)
    prove every at in 0..count - 1 {
      if ends_run(lines, changes, at) { lines[at].precedes(lines[count - 1], changes) }
    } by {
      prove lines[at].precedes(lines[at + 1], changes)
    }
  }
}

proof fn every_index_has_line(lines: [Line], changes: [Change], routes: [Route], index: Int) {
  require lines.size == changes.size == routes.size,
    are_by_key(lines, changes),
    0 <= index < lines.size
  require every line in lines { routes.get(line.index) == line.route }
  claim any line in lines { line.index == index }

  pigeonhole_in_range(lines, line => Int(line.index), 0, lines.size)
}

proof fn latest_ends_run(lines: [Line], changes: [Change], routes: [Route], at: Int) {
  require lines.size == changes.size,
    routes_follow_keys(changes, routes),
    are_by_key(lines, changes)
  require 0 <= at < lines.size, every line in lines { routes.get(line.index) == line.route }
  claim ends_run(lines, changes, at) == is_latest(changes, lines[at].index)

  if ends_run(lines, changes, at) {
    prove every later in at + 1..lines.size { lines[at].precedes(lines[later], changes) } by {
      prove at + 1 == lines.size or lines[at].precedes(lines[at + 1], changes)
    }

    prove every index in lines[at].index + 1..changes.size {
      changes[index].key != changes[lines[at].index].key
    } by {
      every_index_has_line(lines, changes, routes, index)
    }
  } else {
    prove lines[at].index < lines[at + 1].index
  }
}
