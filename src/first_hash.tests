import splitmix
import ./perfect_hash { max_tries }

fn random_hashes(count: Size, seed: u64) -> List<u64> {
  var state = seed
  List.filled_by(count, _ => splitmix.next(edit state))
}

fn expect_a_slot_each(hashes: [u64]) {
  placement = find(hashes, max_tries) else panic("no function was found")
  slots = hashes.map(hash => Int(placement.function.slot(hash)))
  expect placement.function.slot_count == hashes.size
  expect slots.sorted() == List.filled_by(hashes.size, slot => slot)
}

test "the keys fill the slots, one to each, by the second attempt" (extra: u8, seed: u64) {
  first = random_hashes(1 + Int(extra), seed)
  second = random_hashes(first.size, splitmix.mix(seed +% 1))
  expect_a_slot_each(if find(first, max_tries) is not none { first } else { second })
}

// No bucket has just one key, so the last pair has to hit the last two slots, and would need pilot
// 34,386. This is why a shard gets several attempts.
test "an attempt can be unlucky even with every try" {
  expect find(random_hashes(107, 18_439_226_551_642_760_801), max_tries) is none
}

test "a function is found at the largest size" { expect_a_slot_each(random_hashes(max_slots, 1)) }

test "there's no function for no keys, too many, or two with the same hash" {
  expect find([], max_tries) is none
  expect find(random_hashes(max_slots + 1, 1), max_tries) is none
  expect find([7, 99, 7], max_tries) is none
}

test "the search gives up when a bucket runs out of tries" {
  expect find(random_hashes(200, 1), 1) is none
  expect find(random_hashes(1, 1), 1) is not none
}

test "the check refuses a function that puts two keys in one slot" {
  both_in_slot_0 = PerfectHash { slot_count: 2, pilots: [names_slot] }
  expect occupants_of(both_in_slot_0, [1, 2]) is none
}
