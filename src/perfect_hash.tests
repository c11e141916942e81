import splitmix

fn random_hashes(count: Size, seed: u64) -> List<u64> {
  var state = seed
  List.filled_by(count, _ => splitmix.next(edit state))
}

// Up to 24 keys, more than one pilot in 200 works, so the search can't be unlucky.
test "a bucket's keys fill its slots, one to each" (count: u8, seed: u64) {
  hashes = random_hashes(count % 25, seed)
  placement = find(hashes, max_tries) else panic("no function was found")
  slots = hashes.map(hash => Int(placement.function.slot(hash) else panic("a key has no slot")))
  expect placement.function.slot_count() == hashes.size
  expect slots.sorted() == List.filled_by(hashes.size, slot => slot)
}

test "there's no function for too many keys, or two with the same hash" {
  expect find(random_hashes(place_count + 1, 1), max_tries) is none
  expect find([7, 99, 7], max_tries) is none
}

test "the search gives up when it runs out of tries" {
  expect find(random_hashes(30, 1), 1) is none
  expect find(random_hashes(1, 1), 1) is not none
}

test "the check refuses a function that shares a slot, leaves one empty or leaves a key out" {
  good = (find([1, 2], max_tries) else panic("no function was found")).function
  expect check(good, [1, 2]) is not none
  expect check(good, [1, 1]) is none
  expect check(good, [1]) is none
  expect check(good, [1, 3]) is none
}
