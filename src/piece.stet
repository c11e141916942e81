// A piece of a batch, sorted into parts, which are equal ranges of routes. Within a part, changes
// stay in the order that they were given. Each is a field with its key, and a field with its value.
import crc
import ./batch { Change, Span }
import ./bucket { Record }
import ./fields
import ./hashing { Hasher, Route }
import ./spill { Place, Spill }

// A deletion has this as its value, which no real value can be.
const deletion = "\n"

// How many changes ahead to start fetching from memory.
const lookahead = 12

// Where a part starts, in bytes and in changes. A piece has one for each part, and one for its end.
pub data Mark { at: Size = 0, count: Size = 0 }

pub fn Mark.add(edit self, other: Mark) {
  @at += other.at
  @count += other.count
}

// Each change has a tag, which is the low bits of its route, or else `no_tag` if it's a deletion.
pub type Piece { bytes: Bytes, pub readonly marks: List<Mark>, tags: List<u32> }

// `checksums` has the CRC-32C of the bytes before each mark.
type Bytes = held(List<u8>) | spilled(place: Place, checksums: List<u32>)

pub const no_tag: u32 = 0

pub fn part_of(route: Route, part_count: Size) -> Size {
  Int((u64(route) << 1).mul_high(u64(part_count)))
}

pub fn Piece.of(changes: [Change], hasher: Hasher, part_count: Size) -> Piece {
  routes = hasher.routes(changes.size, i => changes[i].key)
  var marks = List.filled(part_count + 1, Mark {})
  for i, change in changes {
    edit after = marks[part_of(routes[i], part_count) + 1]
    after.at += fields.size_of(change.key) + fields.size_of(change.value else deletion.bytes)
    after.count += 1
  }

  for part in 1..=part_count { marks[part].add(marks[part - 1]) }

  var bytes = List<u8>.filled(marks[part_count].at, 0), ends = copy marks
  var tags = List.filled(changes.size, no_tag)
  for i, change in changes {
    if i + lookahead < changes.size {
      soon = ends[part_of(routes[i + lookahead], part_count)].at
      bytes.prefetch(soon)
      bytes.prefetch(soon + 64)
      changes[i + lookahead].key.prefetch(0)
    }

    edit end = ends[part_of(routes[i], part_count)]
    end.at += fields.store(edit bytes[end.at..], change.key)
    end.at += fields.store(edit bytes[end.at..], change.value else deletion.bytes)
    if change.value is not none { tags[end.count] = u32.wrap(routes[i]) }
    end.count += 1
  }

  Piece { bytes: :held(bytes), marks, tags }
}

pub fn Piece.tags_in(self, part: Size) -> [u32] {
  @tags[@marks[part].count..@marks[part + 1].count]
}

// Spilling only saves memory, so a piece that can't be written stays where it is.
pub fn Piece.move_to(edit self, spill: Spill, place: Place) {
  :held(bytes) = @bytes else return
  if not spill.write(place, bytes) { return }

  var checksums: List<u32> = [0]
  for part in 1..@marks.size {
    checksums.push(crc.crc32c(checksums[part - 1], bytes[@marks[part - 1].at..@marks[part].at]))
  }

  @bytes = :spilled(place, checksums)
}

// Appends each of some parts to its own list.
pub fn Piece.load(self, parts: Span, spill: Spill, edit buffer: List<u8>, edit lists: [List<u8>]) {
  require lists.size == parts.size()

  (start, end) = (@marks[parts.start].at, @marks[parts.end].at)
  if start == end { return }
  bytes = match @bytes {
    :held(held) => held[start..end]
    :spilled(place, checksums) => {
      buffer.grow_to(end - start, 0)
      spill.read(place, start, edit buffer[..end - start])
      if crc.crc32c(checksums[parts.start], buffer[..end - start]) != checksums[parts.end] {
        fail spill.damage(place)
      }

      buffer[..end - start]
    }
  }

  for i, edit list in lists {
    list.extend(bytes[@marks[parts.start + i].at - start..@marks[parts.start + i + 1].at - start])
  }
}

// Returns the changes in some parts that have been loaded.
pub fn changes_in(loaded: [List<u8>]) -> List<Change> {
  var changes = List<Change>()
  for bytes in loaded {
    var at = 0
    while at < bytes.size {
      Record { key, value } = read_record(bytes, edit at)
      changes.push(Change { key, value: if value == deletion.bytes { none } else { value } })
    }
  }

  changes
}

pub inline fn read_record(bytes: [u8], edit at: Int) -> Record {
  from bytes

  bytes.prefetch(at + 1024)
  key = fields.read(bytes, edit at)
  Record { key, value: fields.read(bytes, edit at) }
}
