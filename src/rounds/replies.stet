// A round's last stage, which puts a piece's answers back in order, as lines.
part of rounds

// Appends the line that answers a key.
pub inline fn write_line(edit out: List<u8>, value: [u8]?) {
  claim out == old out + line_for(value)

  if value is some(bytes) {
    out.extend("found\t")
    out.extend(bytes)
    out.push('\n')
  } else {
    out.extend("absent\n")
  }
}

pub spec fn line_for(value: List<u8>?) -> List<u8> {
  if value is some(bytes) { "found\t".bytes + bytes + "\n".bytes } else { "absent\n".bytes }
}

// The lines that answer a piece, but for the deferred keys, each of which has an offset in `text`.
pub data Reply { text: List<u8>, deferred: List<(Size, List<u8>)> }

// The lines for the answers that are known, in order.
pub spec fn text_for(answers: [Answer]) -> List<u8> {
  last = answers.last() else return []
  earlier = text_for(answers[..answers.size - 1])
  if last is :known(value) { earlier + line_for(value) } else { earlier }
}

// Each key that's deferred, and where its line belongs among the others.
pub spec fn deferred_in(answers: [Answer]) -> List<(Int, List<u8>)> {
  last = answers.last() else return []
  earlier = answers[..answers.size - 1]
  :deferred(key) = last else return deferred_in(earlier)
  deferred_in(earlier) + [(text_for(earlier).size, key)]
}

pub spec fn Reply.spells(self, answers: [Answer]) -> Bool {
  @text == text_for(answers) and @deferred == deferred_in(answers)
}

// How a line starts, for an absent key and for one that's found.
const openings = ["absent\0\0".bytes.load_le64(0), "found\t\0\0".bytes.load_le64(0)]
const opening_size = 6

pub simd fn reply(questions: Questions, piece: Size, answers: [Answers]) -> Reply {
  spec groups = as_ints(questions.shards)
  spec given = given_for(piece, answers)
  spec in_order = counting.dealt(given, groups, Answer.known(none))
  claim if counting.are_enough(given, groups) { result.spells(in_order) }

  var unread = answers.map(shard => shard.bytes[shard.starts[piece]..])
  var made = Reply { text: [], deferred: [] }
  values_size = answers.sum(shard => shard.starts[piece + 1] - shard.starts[piece])
  made.text.reserve_exact(values_size + opening_size * questions.shards.size + short_size + 8)

  shards = questions.shards[..]
  for i, shard in shards {
    invariant if counting.are_enough(given, groups) { are_left(unread, given, groups, i) }
    invariant if counting.are_enough(given, groups) { made.spells(in_order[..i]) }

    if i + 24 < shards.size {
      soon = unread[shards[i + 24]]
      soon.prefetch(0)
      soon.prefetch(64)
      soon.prefetch(128)
    }

    bytes = unread[shard]
    unread[shard] = bytes[made.add_first(bytes)..]
  }

  made
}

// Adds the first answer in some bytes, and returns where that ends.
inline fn Reply.add_first(edit self, bytes: [u8]) -> Int {
  claim if first_end(bytes) > 0 {
    result == first_end(bytes) and @has_added(old self, first_answer(bytes))
  }

  kind = Int(bytes[0])
  var at = 1
  if kind < long and bytes.size > short_size {
    at += write_short_line(edit @text, kind, bytes[1..][..short_size])
  } else if kind == deferred {
    @deferred.push((@text.size, copy fields.read(bytes, edit at)))
  } else if kind == long {
    write_line(edit @text, fields.read(bytes, edit at))
  } else if kind == absent {
    write_line(edit @text, none)
  } else {
    at += kind - found
    write_line(edit @text, bytes[1..at])
  }

  at
}

// Like `write_line`, but with no branch. `room` starts with the value, whose size it returns.
inline fn write_short_line(edit text: List<u8>, kind: Size, room: [u8]) -> Size {
  claim result == max(kind - found, 0)
  claim if result <= room.size {
    text == old text + line_for(if kind == absent { none } else { room[..result] })
  }

  size = kind - Int(kind != absent)
  start = text.size
  text.put_le64(openings[Int(kind != absent)])
  text.truncate(start + opening_size)
  text.extend(room)
  text.truncate(start + opening_size + size)
  text.push('\n')
  size
}
