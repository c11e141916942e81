// A piece of a batch, sorted into parts, which are equal ranges of routes. Within a part, changes
// stay in the order that they were given. Each is a field with its key, and a field with its value.
part proofs/piece

import crc
import ./batch { Change, Entry, Span }
import ./bucket { Record }
import ./fields
import ./hashing { Hasher, Route }
import ./meaning
import ./proofs/counting
import ./proofs/packing
import ./spill { Place, Spill }

// A deletion has this as its value, which no real value can be.
const deletion = "\n"

// How many changes ahead to start fetching from memory.
const lookahead = 12

// Where a part starts, in bytes and in changes. A piece has one for each part, and one for its end.
pub data Mark { at: Size = 0, count: Size = 0 }

pub fn Mark.add(edit self, other: Mark) {
  @at += other.at
  @count += other.count
}

// Each change has a tag, which is the low bits of its route, or else `no_tag` if it's a deletion.
pub type Piece { bytes: Bytes, pub readonly marks: List<Mark>, tags: List<u32> }

// `checksums` has the CRC-32C of the bytes before each mark.
type Bytes = held(List<u8>) | spilled(place: Place, checksums: List<u32>)

pub const no_tag: u32 = 0

pub fn part_of(route: Route, part_count: Size) -> Size {
  claim result == part_for(route, part_count)

  Int((u64(route) << 1).mul_high(u64(part_count)))
}

pub spec fn part_for(route: Int, part_count: Int) -> Int {
  opaque

  route * part_count / (1 << 63)
}

pub proof fn parts_rise(low: Int, high: Int, part_count: Int) {
  require 0 <= low <= high, part_count >= 0
  claim 0 <= part_for(low, part_count) <= part_for(high, part_count)
}

// The two fields of each change.
pub spec fn fields_of(changes: [Change]) -> List<List<u8>> {
  changes.flat_map(change => [change.key, change.value else deletion.bytes])
}

pub fn Piece.of(changes: [Change], hasher: Hasher, part_count: Size) -> Piece {
  spec parts = changes.map(change => part_for(hasher.route_of(change.key), part_count))

  // Each part has the changes whose routes are in it, in their order, and no others.
  claim result.marks.size == part_count + 1
  claim result.bytes is :held(bytes)
    and every part, own in meaning.parts(bytes, starts_of(result.marks)) {
      fields.all_in(own) == fields_of(counting.chosen(changes, parts, part, changes.size))
    }

  routes = hasher.routes(changes.size, i => changes[i].key)
  marks = marks_for(changes, routes, part_count)
  (bytes, tags) = pack(changes, routes, marks)
  proof packed_parts_read_back(bytes, starts_of(marks), changes, parts)
  Piece { bytes: :held(bytes), marks, tags }
}

inline fn marks_for(changes: [Change], routes: [Route], part_count: Size) -> List<Mark> {
  require routes.size == changes.size
  spec runs = encodings(changes)
  spec parts = parts_of(routes, part_count)
  claim result.size == part_count + 1 and packing.has_room(starts_of(result), runs, parts)
  claim every part in parts { 0 <= part < part_count }

  var marks = List.filled(part_count + 1, Mark {})
  for i, change in changes {
    invariant marks[0].at == 0 and every earlier in 0..i { 0 <= parts[earlier] < part_count }
    invariant every part in 0..part_count {
      marks[part + 1].at == packing.packed(runs, parts, part, i).size
    }

    edit after = marks[part_of(routes[i], part_count) + 1]
    after.at += size_of(change)
    after.count += 1
  }

  for next in 1..marks.size {
    invariant marks[0].at == 0
    invariant every part in 0..part_count {
      marks[part + 1].at
        == packing.packed(runs, parts, part, runs.size).size
          + if part + 1 < next { marks[part].at } else { 0 }
    }

    marks[next].add(marks[next - 1])
  }

  marks
}

// Returns a piece's bytes and its tags.
inline fn pack(changes: [Change], routes: [Route], marks: [Mark]) -> (List<u8>, List<u32>) {
  require routes.size == changes.size, marks.size > 0
  spec runs = encodings(changes)
  spec parts = parts_of(routes, marks.size - 1)
  spec starts = starts_of(marks)
  proved require packing.has_room(starts, runs, parts),
    every part in parts { 0 <= part < marks.size - 1 }
  claim packing.is_packed(result.0, starts, runs, parts)

  part_count = marks.size - 1
  var bytes = List<u8>.filled(marks[part_count].at, 0), ends = copy marks
  var tags = List.filled(changes.size, no_tag)
  for i, change in changes {
    invariant every part in 0..marks.size {
      ends[part].at == packing.end_of(starts, runs, parts, part, i)
    }

    if i + lookahead < changes.size {
      soon = ends[part_of(routes[i + lookahead], part_count)].at
      bytes.prefetch(soon)
      bytes.prefetch(soon + 64)
      changes[i + lookahead].key.prefetch(0)
    }

    spec before = bytes
    edit end = ends[part_of(routes[i], part_count)]
    end.at += store_change(edit bytes[end.at..], change)
    if change.value is not none { tags[end.count] = u32.wrap(routes[i]) }
    end.count += 1
    proof packing.one_more_is_placed(before, bytes, starts, runs, parts, i)
  }

  (bytes, tags)
}

// Returns the bytes of a part that has a line to store each of these entries.
pub fn part_with(entries: [Entry]) -> List<u8> {
  changes = entries.map(entry => Change { key: entry.record.key, value: entry.record.value })
  var bytes = List<u8>.filled(changes.sum(change => size_of(change)), 0), at = 0
  for change in changes { at += store_change(edit bytes[at..], change) }
  bytes
}

inline fn size_of(change: Change) -> Int {
  fields.size_of(change.key) + fields.size_of(change.value else deletion.bytes)
}

// Writes a change at the start of `out`, and returns how many bytes that took.
inline fn store_change(edit out: [u8], change: Change) -> Size {
  claim result <= out.size and out[..result] == encoding(change)
  claim out[result..] == (old out)[result..]

  at = fields.store(edit out, change.key)
  at + fields.store(edit out[at..], change.value else deletion.bytes)
}

pub fn Piece.tags_in(self, part: Size) -> [u32] {
  @tags[@marks[part].count..@marks[part + 1].count]
}

pub fn Piece.drop_tags(edit self) { @tags = [] }

// Spilling only saves memory, so a piece that can't be written stays where it is.
pub fn Piece.move_to(edit self, spill: Spill, place: Place) {
  :held(bytes) = @bytes else return
  if not spill.write(place, bytes) { return }

  var checksums: List<u32> = [0]
  for part in 1..@marks.size {
    checksums.push(crc.crc32c(checksums[part - 1], bytes[@marks[part - 1].at..@marks[part].at]))
  }

  @bytes = :spilled(place, checksums)
}

// Appends each of some parts to its own list.
pub fn Piece.load(self, parts: Span, spill: Spill, edit buffer: List<u8>, edit lists: [List<u8>]) {
  require lists.size == parts.size()

  (start, end) = (@marks[parts.start].at, @marks[parts.end].at)
  if start == end { return }
  bytes = match @bytes {
    :held(held) => held[start..end]
    :spilled(place, checksums) => {
      buffer.grow_to(end - start, 0)
      spill.read(place, start, edit buffer[..end - start])
      if crc.crc32c(checksums[parts.start], buffer[..end - start]) != checksums[parts.end] {
        fail spill.damage(place)
      }

      buffer[..end - start]
    }
  }

  for i, edit list in lists {
    list.extend(bytes[@marks[parts.start + i].at - start..@marks[parts.start + i + 1].at - start])
  }
}

// Returns the changes in some parts that have been loaded.
pub fn changes_in(loaded: [List<u8>]) -> List<Change> {
  claim fields_of(result) == loaded.flat_map(bytes => fields.all_in(bytes))
  claim every change in result { change.value != deletion.bytes }

  var changes = List<Change>()
  for bytes in loaded {
    spec earlier = fields_of(changes)
    var at = 0
    while at < bytes.size {
      invariant fields_of(changes) + fields.all_in(bytes[at..]) == earlier + fields.all_in(bytes)
      invariant every change in changes { change.value != deletion.bytes }

      Record { key, value } = read_record(bytes, edit at)
      changes.push(Change { key, value: if value == deletion.bytes { none } else { value } })
    }
  }

  changes
}

pub inline fn read_record(bytes: [u8], edit at: Int) -> Record {
  from bytes
  claim 0 <= old at < at <= bytes.size
  claim fields.all_in(bytes[old at..]) == [result.key, result.value] + fields.all_in(bytes[at..])

  bytes.prefetch(at + 1024)
  key = fields.read(bytes, edit at)
  value = fields.read(bytes, edit at)
  Record { key, value }
}
