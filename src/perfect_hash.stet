// Minimal perfect hash functions, made a bucket at a time.
//
// A shard's keys fall into buckets of about ten. A bucket's pilot scatters its keys over 64 places,
// and the search tries pilots until no two keys share a place. A key's slot in its bucket is then
// the number of taken places before its own. A shard's slots are those of its buckets, in order.
// No bucket depends on another, so a change to a key needs only one to be solved again.

pub const max_slots = 1 << 15
pub const max_tries = 1 << 15
pub const place_count = 64

// How many keys a shard has.
pub type SlotCount = Int where 1 <= it <= max_slots

// How many pilots the search may try for one bucket.
pub type Tries = Int where 1 <= it <= max_tries

pub type BucketCount = Int where 1 <= it <= 1 << 20
pub type Slot = Int where 0 <= it < place_count

// The function for one bucket. `taken` has a bit for each place.
pub data PerfectHash { pilot: u16, taken: u64 }

// A function, and which key it puts in each slot, as an index into the keys' hashes.
pub data Placement { function: PerfectHash, occupants: [u8; place_count] }

// Maps the top half of a key's hash evenly onto the buckets, with no division.
pub fn bucket_of(hash: u64, count: BucketCount) -> Size {
  claim result < count

  (Int(hash >> 32) * count) >> 32
}

pub fn PerfectHash.slot_count(self) -> Size { @taken.count_ones() }

// Returns the slot for a key's hash. A key that the function wasn't made for may get one too.
pub fn PerfectHash.slot(self, hash: u64) -> Slot? {
  claim if result is some(slot) { slot < @slot_count() }

  place = place_of(hash, @pilot)
  if (@taken >> place) & 1 == 0 { return none }
  (@taken & ((u64(1) << place) - 1)).count_ones()
}

pub inline fn PerfectHash.has_slot(self, hash: u64) -> Bool {
  claim result == (@slot(hash) is not none)

  (@taken >> place_of(hash, @pilot)) & 1 == 1
}

// Like `slot`, but with no branch, and gives 0 in place of none.
pub inline fn PerfectHash.slot_or_first(self, hash: u64) -> Slot {
  claim result == (@slot(hash) else 0)

  place = place_of(hash, @pilot)
  (@taken & (((@taken >> place & 1) << place) -% (@taken >> place & 1))).count_ones()
}

// Looks for a function that gives each hash its own slot. Returns none if it runs out of tries, as
// it always does if two hashes are equal, or if there are too many.
pub fn find(hashes: [u64], tries: Tries) -> Placement? {
  claim if result is some(placement) { is_one_to_one(placement, hashes) }

  if hashes.size > place_count { return none }
  for pilot in 0..tries {
    var taken: u64 = 0
    for hash in hashes { taken |= u64(1) << place_of(hash, u16(pilot)) }
    if taken.count_ones() == hashes.size {
      function = PerfectHash { pilot: u16(pilot), taken }
      return check(function, hashes) else panic("the search put two keys in one slot")
    }
  }

  none
}

// There are as many slots as keys, each key is in the slot that the function gives it, and no slot
// is without a key.
pub spec fn is_one_to_one(placement: Placement, hashes: [u64]) -> Bool {
  Placement { function, occupants } = placement
  function.slot_count() == hashes.size
    and (every key in 0..hashes.size {
      function.slot(hashes[key]) is some(slot) and slot < hashes.size and occupants[slot] == key
    })
    and (every slot in 0..hashes.size {
      occupants[slot] < hashes.size and function.slot(hashes[occupants[slot]]) == slot
    })
}

// Works out which key is in each slot, or returns none unless each has one to itself. It asks the
// function as a reader would, and so takes nothing on trust from the search.
fn check(function: PerfectHash, hashes: [u64]) -> Placement? {
  require hashes.size <= place_count
  claim if result is some(placement) { is_one_to_one(placement, hashes) }

  if function.slot_count() != hashes.size { return none }
  var slots = [u8(0); place_count], occupants = [u8(0); place_count]
  for key, hash in hashes {
    slot = try function.slot(hash)
    slots[key] = u8(slot)
    occupants[slot] = u8(key)
  }

  for i in 0..hashes.size {
    if slots[i] >= hashes.size or occupants[slots[i]] != i { return none }
    if occupants[i] >= hashes.size or slots[occupants[i]] != i { return none }
  }

  Placement { function, occupants }
}

// Sends a hash to a place that has nothing to do with the one for another pilot.
fn place_of(hash: u64, pilot: u16) -> Slot {
  Int(((hash ^ (u64(pilot) *% 0x9e37_79b9_7f4a_7c15)) *% 0xbf58_476d_1ce4_e5b9) >> 58)
}
