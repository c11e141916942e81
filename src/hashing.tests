fn expect_plain_routes(seed: u64, keys: [List<u8>]) {
  hasher = Hasher.new(seed)
  expect hasher.routes(keys.size, i => keys[i]) == keys.map(key => hasher.route(key))

  // Saved tables depend on this.
  for key in keys {
    expect hasher.route(key) == Int(siphash.siphash13(hasher.secret, 0, key) >> 1)
  }
}

// A key of each size, so that a block has a mix of short and long ones.
fn keys_of_sizes(count: Size) -> List<List<u8>> {
  List.filled_by(count, n => List.filled_by(n % 41, at => u8.wrap(200 + n + 7 * at)))
}

test "keys get SipHash's routes, together or one at a time" (seed: u64, keys: List<List<u8>>) {
  expect_plain_routes(seed, keys)
}

test "keys of each size get SipHash's routes, however the last block ends" {
  expect_plain_routes(1, keys_of_sizes(each(0, 1, 63, 64, 65, 200)))
}

test "every byte of a key counts toward its quick hash, and so does its size" {
  hasher = Hasher.new(1)
  var hashes = List<u64>()
  for size in 0..50 {
    hashes.push(hasher.slot_hash(1, List<u8>.filled(size, 0)))
    for at in 0..size {
      hashes.push(hasher.slot_hash(1, List<u8>.filled_by(size, i => if i == at { 1 } else { 0 })))
    }
  }

  expect Set.of(hashes).size == hashes.size
}
