import xxh

fn hash_of(key: [u8]) -> u64 { xxh.xxh64(key) }

fn bucket_of(records: [Record]) -> List<u8> {
  var bytes = List<u8>()
  hashes = records.map(record => hash_of(record.key))
  expect write_all(edit bytes, 7, records, hashes, perfect_hash.max_tries)
  bytes
}

fn get(bytes: [u8], key: [u8]) -> List<u8>? {
  check(bytes, 7, own_checksum(bytes))
  value = look_up(bytes, key, hash_of(key))

  // The two stages have to agree with it, whether or not the file goes on after the bucket.
  for file in [concat(["before", bytes]), concat(["before", bytes, key, key, key])] {
    candidate = candidate_in(file, Extent { at: 6, size: bytes.size }, hash_of(key))
    found = match_in(file, candidate, key)
    expect found.is_present == (value is not none)
    expect file.slice(found.value.at, found.value.at + found.value.size) == (value else "".bytes)
  }

  value.map(present => copy present)
}

type FewPairs = Map<List<u8>, List<u8>> where it.size <= 20

test "a bucket answers as a Map does" (pairs: FewPairs, others: List<List<u8>>) {
  var records = List<Record>()
  for key, value in pairs { records.push(Record { key, value }) }
  bytes = bucket_of(records)
  for key in pairs.keys() + others { expect get(bytes, key) == pairs.get(key) }
  expect records_in(bytes).sorted_by(record => record.key)
    == records.sorted_by(record => record.key)
}

test "a record comes back at each size where its form changes" {
  key = List<u8>.filled(each(0, 127, 128, 16_384), 'k')
  value = List<u8>.filled(each(0, 1, 65_516, 65_517, 65_518), 'v')
  expect get(bucket_of([Record { key, value }]), key) == value
}

test "a key that differs in any one byte, or only in its size, is absent" {
  key = List<u8>.filled(each(7..19), 'k')
  bytes = bucket_of([Record { key, value: "kkkkkkkkkkkk".bytes }])
  expect get(bytes, key) is not none
  expect get(bytes, key[1..]) is none and get(bytes, concat([key, "k"])) is none
  for at in 0..key.size {
    var other = copy key
    other[at] = 'x'
    expect get(bytes, other) is none
  }
}

test "a bucket that's changed, cut short, out of place or out of date is refused" {
  good = bucket_of([Record { key: "a".bytes, value: "1".bytes }])
  listed = own_checksum(good)
  expect check(good, 8, listed) fails Corrupt {}
  expect check(bucket_of([Record { key: "a".bytes, value: "2".bytes }]), 7, listed) fails Corrupt {}
  for at in 0..good.size {
    var flipped = copy good
    flipped[at] ^= 1 << (at % 8)
    expect check(flipped, 7, listed) fails Corrupt {}
    if at > 0 { expect check(good[..at], 7, listed) fails Corrupt {} }
  }
}

test "no bytes make a reader panic, even if they get past the checksum" (
  bytes: List<u8>,
  hash: u64,
) {
  _ = look_up(bytes, "a", hash) catch Corrupt(_) { none }
  _ = match_in(
    bytes,
    candidate_in(bytes, Extent { at: 0, size: bytes.size }, hash),
    "12345678",
  ) catch Corrupt(_) {
    return
  }

  _ = records_in(bytes) catch Corrupt(_) { [] }
}
