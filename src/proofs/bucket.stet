part of bucket

proof fn short_key_follows_its_size(slot: [u8], key: [u8]) {
  require key.size < 128
  claim if slot.size > key.size and slot[0] == key.size and slot[1..][..key.size] == key {
    meaning.pair_in(slot) == Pair { key, value: slot[1 + key.size..] }
  } else {
    meaning.pair_in(slot)?.key != key
  }
}

spec fn encoding(pair: Pair) -> List<u8> { fields.encoding(pair.key) + pair.value }

// The bytes of the first `count` slots.
spec fn encoded(slots: [Pair], count: Int) -> List<u8> {
  if count <= 0 or count > slots.size { return [] }
  encoded(slots, count - 1) + encoding(slots[count - 1])
}

spec fn in_slot_order(placement: Placement, records: [Record], members: [u16]) -> List<Pair> {
  range_list(0, min(members.size, place_count))
    .map(slot => pairs_of(records, members).get(placement.occupants[slot]) else Pair {})
}

spec fn width_for(size: Int) -> Int {
  if size <= max_short_size { 2 } else { 8 }
}

spec fn offsets_end(size: Int, last: Int) -> Int {
  if size <= max_short_size { offsets_at + 2 * (last + 1) } else { offsets_at + 8 * (last + 1) }
}

// The function has been written, and so have the offsets up to that of slot `last`.
spec fn has_start(bytes: [u8], function: PerfectHash, slots: [Pair], last: Int) -> Bool {
  offsets_end(bytes.size, last) <= bytes.size
    and meaning.function_in(bytes) == function
    and every slot in 0..last + 1 {
      meaning.slot_start(bytes, slot)
        == offsets_end(bytes.size, slots.size) + encoded(slots, slot).size
    }
}

spec fn is_laid_out(bytes: [u8], function: PerfectHash, slots: [Pair]) -> Bool {
  first = offsets_end(bytes.size, slots.size)
  all = encoded(slots, slots.size)
  has_start(bytes, function, slots, slots.size)
    and first + all.size <= bytes.size
    and bytes[first..first + all.size] == all
}

proof fn start_is_kept(before: [u8], after: [u8], function: PerfectHash, slots: [Pair], last: Int) {
  require last >= 0, has_start(before, function, slots, last), after.size == before.size
  require after[..offsets_end(before.size, last)][taken_at..]
    == before[..offsets_end(before.size, last)][taken_at..]
  claim has_start(after, function, slots, last)
}

proof fn checksum_is_apart(before: [u8], after: [u8], function: PerfectHash, slots: [Pair]) {
  require is_laid_out(before, function, slots)
  require after.size == before.size, after[taken_at..] == before[taken_at..]
  claim is_laid_out(after, function, slots)
}

proof fn slot_is_within(slots: [Pair], count: Int, slot: Int) {
  require 0 <= slot < count <= slots.size
  claim encoded(slots, slot).size <= encoded(slots, slot + 1).size <= encoded(slots, count).size
  claim encoded(slots, count)[encoded(slots, slot).size..encoded(slots, slot + 1).size]
    == encoding(slots[slot])

  if slot + 1 < count { slot_is_within(slots, count - 1, slot) }
}

proof fn laid_out_reads_back(bytes: [u8], function: PerfectHash, slots: [Pair]) {
  require is_laid_out(bytes, function, slots), bytes.size <= 1 << 56
  claim every slot in 0..slots.size { meaning.pair_at(bytes, slot) == slots[slot] } by {
    slot_is_within(slots, slots.size, slot)
  }
}

proof fn placed_is_held(
  bytes: [u8],
  placement: Placement,
  records: [Record],
  members: [u16],
  hashes: [u64],
) {
  require perfect_hash.is_one_to_one(placement, hashes), members.size == hashes.size
  require meaning.function_in(bytes) == placement.function
  require every slot, pair in in_slot_order(placement, records, members) {
    meaning.pair_at(bytes, slot) == pair
  }

  claim meaning.holds(bytes, pairs_of(records, members), hashes)
}
