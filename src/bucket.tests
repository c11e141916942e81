import xxh

fn hash_of(key: [u8]) -> u64 { xxh.xxh64(key) }

fn bucket_of(records: [Record]) -> List<u8> {
  var bytes = List<u8>()
  hashes = records.map(record => hash_of(record.key))
  expect write(edit bytes, 7, hashes, perfect_hash.max_tries, i => records[i])
  bytes
}

fn get(bytes: [u8], key: [u8]) -> List<u8>? {
  check(bytes, 7)
  look_up(bytes, key, hash_of(key)).map(value => copy value)
}

type FewPairs = Map<List<u8>, List<u8>> where it.size <= 20

test "a bucket answers as a Map does" (pairs: FewPairs, others: List<List<u8>>) {
  var records = List<Record>()
  for key, value in pairs { records.push(Record { key, value }) }
  bytes = bucket_of(records)
  for key in pairs.keys() + others { expect get(bytes, key) == pairs.get(key) }
  expect records_in(bytes).sorted_by(record => record.key)
    == records.sorted_by(record => record.key)
}

test "a record comes back at each size where its form changes" {
  key = List<u8>.filled(each(0, 127, 128, 16_384), 'k')
  value = List<u8>.filled(each(0, 1, 65_516, 65_517, 65_518), 'v')
  expect get(bucket_of([Record { key, value }]), key) == value
}

test "a bucket that's changed, cut short or out of place is refused" {
  good = bucket_of([Record { key: "a".bytes, value: "1".bytes }])
  expect check(good, 8) fails Corrupt {}
  for at in 0..good.size {
    var flipped = copy good
    flipped[at] ^= 1 << (at % 8)
    expect check(flipped, 7) fails Corrupt {}
    if at > 0 { expect check(good[..at], 7) fails Corrupt {} }
  }
}

test "no bytes make a reader panic, even if they get past the checksum" (
  bytes: List<u8>,
  hash: u64,
) {
  _ = look_up(bytes, "a", hash) catch Corrupt(_) { none }
  _ = records_in(bytes) catch Corrupt(_) { [] }
}
