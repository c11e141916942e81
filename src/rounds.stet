// Answers many keys together. A read for each key costs far more than reading a shard whole, once
// it has a few hundred keys to answer. So each piece of the input is sorted by shard, each shard
// answers its keys from all the pieces, and each piece's answers are put back in order.
part rounds/questions, rounds/answers, rounds/replies, proofs/rounds

import cores
import leb128
import ./bucket { Extent, Found }
import ./fields
import ./hashing { Hasher, Route }
import ./input
import ./layout { Snapshot }
import ./manifest { Manifest }
import ./meaning { Shard }
import ./probe { Probe }
import ./proofs/counting
import ./proofs/packing
import ./reader { Reader }
import ./shard { Contents }
import ./sieve { Sieve }

// One small read takes about as long as this many bytes of a long one.
const bytes_per_read = 6000.0

const shards_per_job = 16

// What a job uses for one shard after another.
type Scratch { file: List<u8> = [], answers: List<u8> = [], asked: List<Asked> = [] }

// Asks each shard its questions. An answer is deferred if there's no room for it, since one long
// value may be asked for any number of times. So is one that fails, to fail again in its turn.
// `probe` lends each shard its sieve, and gets it back with whatever has been added.
pub fn answer(
  edition: Reader,
  edit probe: Probe,
  edit pieces: [Questions],
  memory_limit: Size,
) -> List<Answers> {
  claim every disk: Snapshot {
    if succeeds and disk.was_read() and (old probe).agrees(edition, disk) {
      are_right(result, old pieces, edition, disk) and probe.agrees(edition, disk)
    }
  }

  claim every p, piece in pieces { piece.shards == (old pieces)[p].shards }

  var sizes = List<Size>.filled(edition.manifest.shards.size, 0)
  for piece in pieces {
    for at in 0..sizes.size { sizes[at] += piece.for_shard(at).size }
  }

  total = sizes.sum()
  key_count = pieces.sum(piece => piece.shards.size)
  job_size = (sizes.size / 32).clamp(1, shards_per_job)
  firsts = List.filled_by(sizes.size.ceil_div(job_size), job => job * job_size)
  results = cores.map(firsts, first => {
    shares = sizes[first..].first_items(job_size).map(size => F64(size) / F64(total))
    answer_job(edition, probe, first, shares, pieces, key_count, memory_limit)
  })

  prove every disk: Snapshot {
    if disk.was_read() and probe.agrees(edition, disk) {
      every job, first in firsts { are_right_from(first, results[job], pieces, edition, disk) }
    }
  }

  var answers = List<Answers>()
  for job, done in take results {
    invariant answers.size == min(job * job_size, sizes.size)
    invariant every disk: Snapshot {
      if disk.was_read() and probe.agrees(edition, disk) {
        are_right_from(0, answers, pieces, edition, disk)
      }
    }

    prove job * job_size < sizes.size and firsts[job] == answers.size
    answers.append(done)
  }

  keep_sieves(edition, edit probe, answers)
  for edit piece in pieces { piece.keys = [] }  // This makes room for the replies.
  answers
}

fn keep_sieves(edition: Reader, edit probe: Probe, answers: [Answers]) {
  claim every disk: Snapshot {
    if (old probe).agrees(edition, disk) and have_sound_sieves(answers, edition, disk) {
      probe.agrees(edition, disk)
    }
  }

  for at, one in answers {
    if one.sieve is some(its) { probe.keep_sieve(edition, at, its) }
  }
}

// Asks the shards from `first` on. `shares` has each one's part of the round's keys.
fn answer_job(
  edition: Reader,
  probe: Probe,
  first: Size,
  shares: [F64],
  pieces: [Questions],
  key_count: Size,
  memory_limit: Size,
) -> List<Answers> {
  claim result.size == shares.size
  claim every disk: Snapshot {
    if disk.was_read() and probe.agrees(edition, disk) {
      are_right_from(first, result, pieces, edition, disk)
    }
  }

  var scratch = Scratch {}, answers = List<Answers>()
  for i, share in shares {
    room = (share * F64(memory_limit)).to_int_clamped(0, memory_limit)
    size = edition.manifest.shards[first + i].size()
    is_worth_reading = share * F64(key_count) * bytes_per_read >= F64(size)
    answers.push(
      answer_shard(edition, probe, first + i, pieces, room, is_worth_reading, edit scratch)
    )
  }

  answers
}

fn answer_shard(
  edition: Reader,
  probe: Probe,
  at: Size,
  pieces: [Questions],
  room: Size,
  is_worth_reading: Bool,
  edit scratch: Scratch,
) -> Answers {
  claim every disk: Snapshot {
    if disk.was_read() and probe.agrees(edition, disk) {
      result.are_right(at, pieces, edition, disk)
    }
  }

  if is_worth_reading {
    // If this fails, the shard is in the first format, or is damaged and may still answer some.
    {
      return answer_from_whole(edition, at, pieces, room, edit scratch)
    } catch _ {}
  }

  answer_by_probing(edition, probe, at, pieces, room)
}

fn answer_by_probing(
  edition: Reader,
  probe: Probe,
  at: Size,
  pieces: [Questions],
  room: Size,
) -> Answers {
  claim every disk: Snapshot {
    if disk.was_read() and probe.agrees(edition, disk) {
      result.are_right(at, pieces, edition, disk)
    }
  }

  var own_probe = probe.for_shard(edition, at), has_failed = false
  var bytes = List<u8>(), starts: List<Size> = [0]
  for p, piece in pieces {
    invariant starts.last() == bytes.size
    invariant every disk: Snapshot {
      if disk.was_read() and probe.agrees(edition, disk) {
        own_probe.agrees(edition, disk)
          and if can_all_ask(pieces, at, edition, disk) {
            cover(bytes, starts, pieces[..p], at, edition.shard_at(disk, at))
          }
      }
    }

    spec before = bytes
    probe_keys(edit own_probe, edit has_failed, edition, at, piece.for_shard(at), room, edit bytes)
    prove every disk: Snapshot {
      if disk.was_read()
          and probe.agrees(edition, disk)
          and can_all_ask(pieces, at, edition, disk) {
        cover(bytes, starts + [bytes.size], pieces[..p + 1], at, edition.shard_at(disk, at))
      }
    } by {
      one_more_piece(before, bytes, starts, pieces, p, at, edition.shard_at(disk, at))
    }

    starts.push(bytes.size)
  }

  Answers { bytes, starts, sieve: own_probe.sieve_for(edition, at) }
}

fn probe_keys(
  edit probe: Probe,
  edit has_failed: Bool,
  edition: Reader,
  at: Size,
  keys: [u8],
  room: Size,
  edit out: List<u8>,
) {
  spec all = fields.all_in(keys)
  claim every disk: Snapshot {
    if disk.was_read() and (old probe).agrees(edition, disk) {
      probe.agrees(edition, disk)
        and if can_ask(all, at, edition, disk) {
          adds_answers(old out, out, all, edition.shard_at(disk, at))
        }
    }
  }

  var next = 0
  spec var count = 0
  while next < keys.size {
    invariant 0 <= next <= keys.size and 0 <= count <= all.size
    invariant all[count..] == fields.all_in(keys[next..])
    invariant every disk: Snapshot {
      if disk.was_read() and (old probe).agrees(edition, disk) {
        probe.agrees(edition, disk)
          and if can_ask(all, at, edition, disk) {
            adds_answers(old out, out, all[..count], edition.shard_at(disk, at))
          }
      }
    }

    key = fields.read(keys, edit next)
    prove all.get(count) == key
    spec before = out
    probe_key(edit probe, edit has_failed, edition, at, key, room, edit out)
    prove every disk: Snapshot {
      if disk.was_read() and (old probe).agrees(edition, disk) and can_ask(all, at, edition, disk) {
        adds_answers(old out, out, all[..count + 1], edition.shard_at(disk, at))
      }
    } by {
      one_more_answer(old out, before, out, all, count, edition.shard_at(disk, at))
    }

    spec count += 1
  }
}

fn probe_key(
  edit probe: Probe,
  edit has_failed: Bool,
  edition: Reader,
  at: Size,
  key: [u8],
  room: Size,
  edit out: List<u8>,
) {
  claim every disk: Snapshot {
    if disk.was_read() and (old probe).agrees(edition, disk) {
      probe.agrees(edition, disk)
        and if edition.can_ask(disk, at, key) {
          added(old out, out) is some(answer) and answer.suits(key, edition.shard_at(disk, at))
        }
    }
  }

  // A lookup ends at its first failure, so the shard's later keys are unlikely to be needed. And
  // each might read the whole shard, just to fail again.
  if has_failed { return put_field(edit out, deferred, key) }
  value = probe.get(edition, key) catch _ {
    has_failed = true
    return put_field(edit out, deferred, key)
  }

  if value is some(present) {
    put_value(edit out, key, present, room)
  } else {
    put_absent(edit out)
  }
}

fn answer_from_whole(
  edition: Reader,
  at: Size,
  pieces: [Questions],
  room: Size,
  edit scratch: Scratch,
) -> Answers {
  claim every disk: Snapshot {
    if succeeds and disk.was_read() {
      cover(result.bytes, result.starts, pieces, at, edition.shard_at(disk, at))
        and result.sieve is none
    }
  }

  listing = edition.manifest.shards[at]
  size = layout.read_shard(edition.folder, listing, edit scratch.file)
  contents = layout.contents_of(scratch.file[..size], listing)
  answer_pieces(
    contents,
    edition.hasher,
    at,
    pieces,
    room,
    edit scratch.asked,
    edit scratch.answers,
  )
}

fn answer_pieces(
  contents: Contents,
  hasher: Hasher,
  at: Size,
  pieces: [Questions],
  room: Size,
  edit asked: List<Asked>,
  edit out: List<u8>,
) -> Answers {
  claim if succeeds {
    cover(result.bytes, result.starts, pieces, at, contents.shard(hasher)) and result.sieve is none
  }

  var starts: List<Size> = [0]
  starts.reserve_exact(pieces.size)
  out.clear()
  for p, piece in pieces {
    if pieces.get(p + 2) is some(later) { later.starts.prefetch(at) }
    if pieces.get(p + 1) is some(later) {
      keys = later.for_shard(at)
      for offset in 0..min(keys.size, 1024) by 64 { keys.prefetch(offset) }
    }

    spec before = out
    answer_keys(contents, hasher, piece.for_shard(at), room, edit asked, edit out)
    proof one_more_piece(before, out, starts, pieces, p, at, contents.shard(hasher))
    starts.push(out.size)
  }

  Answers { bytes: copy out, starts }
}

// What the three stages of a round come to. A piece's reply has an answer for each of its keys, in
// order, which is the one that `Probe.get` would give, or else is deferred to that.
pub proof fn each_key_gets_its_answer(
  edition: Reader,
  disk: Snapshot,
  keys: [List<List<u8>>],
  pieces: [Questions],
  answers: [Answers],
  piece: Int,
) {
  require 0 <= piece < pieces.size == keys.size, edition.has_nothing_below(disk)
  require every p, questions in pieces {
    questions.is_routed(keys[p], edition.manifest, edition.hasher)
  }

  require are_right(answers, pieces, edition, disk)

  spec groups = as_ints(pieces[piece].shards)
  spec given = given_for(piece, answers)
  claim counting.are_enough(given, groups)
  claim every i, answer in counting.dealt(given, groups, Answer.known(none)) {
    match answer {
      :known(value) => edition.is_answer(disk, keys[piece][i], value)
        or edition.manifest.shards[groups[i]].summary.is_first_format()
      :deferred(key) => key == keys[piece][i]
    }
  }

  prove every i, at in groups {
    given[at].get(counting.seen_in(groups, i, at)) is some(answer)
      and answer.suits(keys[piece][i], edition.shard_at(disk, at))
      and edition.can_ask(disk, at, keys[piece][i])
  } by {
    prove every p, questions in pieces { can_ask(questions.keys_for(at), at, edition, disk) } by {
      routed_keys_can_be_asked(questions, keys[p], at, edition, disk)
    }

    counting.item_is_chosen(keys[piece], groups, i, groups.size)
    piece_comes_first(answers[at], pieces, piece, at, edition.shard_at(disk, at))
  }
}
