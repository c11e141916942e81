// A round's first stage, which sorts a piece of the input by shard.
part of rounds

// Finds shards as `Manifest.shard_for` does, but from a guess. `guesses` has the shard for the
// start of each of some equal ranges of routes.
pub type Router { manifest: read Manifest, firsts: List<Route>, guesses: List<u32> }
  claim @firsts == @manifest.shards.map(listing => listing.first_route)

pub fn Router.of(manifest: Manifest) -> Router {
  from manifest

  count = 4 * manifest.shards.size
  step = Int.max_value() / count
  Router {
    manifest,
    firsts: manifest.shards.map(listing => listing.first_route),
    guesses: List.filled_by(count, range => u32(manifest.shard_for(range * step) else 0)),
  }
}

// No shard has a route that's below the first one's, so that shard will do for those.
inline fn Router.shard_for(self, route: Route) -> Size {
  claim @manifest.shards.is_empty() or manifest.takes(@manifest.shards, result, route)

  guess = Int(@guesses[Int((u64(route) << 1).mul_high(u64(@guesses.size)))])
  if guess + 2 < @firsts.size {
    at = guess + Int(@firsts[guess + 1] <= route)
    if @firsts[at] <= route < @firsts[at + 1] { return at }
  }

  @manifest.shard_for(route) else 0
}

// A piece of the input. `keys` has each key after its size as a varint, and those of shard s are
// from `starts[s]` up to `starts[s + 1]`. `shards` has each key's shard, in the input's order.
pub type Questions { keys: List<u8>, starts: List<Size>, shards: List<u32> }

pub fn Questions.of(text: [u8], hasher: Hasher, router: Router) -> Questions {
  require not router.manifest.shards.is_empty()

  // Each shard gets the keys that have its routes, in their order, and no others.
  claim any input.lines_in(whole) returned keys {
    whole == text and result.is_routed(keys, router.manifest, hasher)
  }

  lines = input.lines_in(text)
  routes = hasher.routes(lines.size, i => lines[i])
  shards = routes.map(route => u32(router.shard_for(route)))
  starts = starts_for(lines, shards, router.firsts.size)
  questions = Questions { keys: pack(lines, shards, starts), starts, shards }
  proof packed_keys_are_asked(questions, lines)
  questions
}

// Returns where each shard's keys start, and where the last one's end.
inline fn starts_for(lines: [[u8]], shards: [u32], shard_count: Size) -> List<Size> {
  require shards.size == lines.size
  spec runs = encodings(lines)
  spec groups = as_ints(shards)
  claim result.size == shard_count + 1 and packing.has_room(result, runs, groups)

  var starts = List<Size>.filled(shard_count + 1, 0)
  for i, key in lines {
    invariant every at in 0..shard_count {
      starts[at + 1] == packing.packed(runs, groups, at, i).size
    }

    starts[shards[i] + 1] += fields.size_of(key)
  }

  for at in 1..starts.size {
    invariant starts[0] == 0
    invariant every shard in 0..shard_count {
      starts[shard + 1]
        == packing.packed(runs, groups, shard, runs.size).size
          + if shard + 1 < at { starts[shard] } else { 0 }
    }

    starts[at] += starts[at - 1]
  }

  starts
}

inline fn pack(lines: [[u8]], shards: [u32], starts: [Size]) -> List<u8> {
  require shards.size == lines.size
  spec runs = encodings(lines)
  spec groups = as_ints(shards)
  proved require packing.has_room(starts, runs, groups),
    every shard in shards { shard < starts.size - 1 }
  claim packing.is_packed(result, starts, runs, groups)

  var keys = List<u8>.filled(starts[starts.size - 1], 0), ends = copy starts
  for i, key in lines {
    // Each shard's keys so far are at the start of its room, and its end follows them.
    invariant packing.are_placed(keys, starts, runs, groups, i)
    invariant every at in 0..starts.size { ends[at] == packing.end_of(starts, runs, groups, at, i) }

    spec before = keys
    edit end = ends[shards[i]]
    end += fields.store(edit keys[end..], key)
    proof packing.one_more_is_placed(before, keys, starts, runs, groups, i)
  }

  keys
}

// These are the keys that it was made of, and it has them all.
pub spec fn Questions.asks(self, lines: [List<u8>], shard_count: Int) -> Bool {
  @shards.size == lines.size
    and (every shard in @shards { shard < shard_count })
    and every at in 0..shard_count {
      @keys_for(at) == counting.chosen(lines, as_ints(@shards), at, lines.size)
    }
}

pub spec fn Questions.is_routed(self, keys: [List<u8>], edition: Manifest, hasher: Hasher) -> Bool {
  @asks(keys, edition.shards.size) and every i, key in keys {
    key.size <= 1 << 48 and manifest.takes(edition.shards, @shards[i], hasher.route_of(key))
  }
}

fn Questions.for_shard(self, at: Size) -> [u8] {
  claim fields.all_in(result) == @keys_for(at)

  @keys[@starts[at]..@starts[at + 1]]
}

pub spec fn Questions.keys_for(self, at: Int) -> List<List<u8>> {
  opaque

  fields.all_in(meaning.parts(@keys, @starts).get(at) else [])
}
