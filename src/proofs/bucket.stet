part of bucket

proof fn short_key_follows_its_size(slot: [u8], key: [u8]) {
  require key.size < 128
  claim if slot.size > key.size and slot[0] == key.size and slot[1..][..key.size] == key {
    meaning.pair_in(slot) == Pair { key, value: slot[1 + key.size..] }
  } else {
    meaning.pair_in(slot)?.key != key
  }
}
