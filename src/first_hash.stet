// The minimal perfect hash functions of the first shard format, found by "hash and displace".
//
// Keys fall into buckets of about three. Each bucket has a 16-bit pilot, which decides where its
// keys go. The search takes the fullest buckets first, while most slots are free, and tries pilots
// until all of a bucket's keys land in free slots. Guessing the last few free slots would be slow,
// so the pilot of a bucket with one key just names a slot.
import ./perfect_hash { SlotCount, Tries, max_slots }

// A pilot's top bit says that the other 15 bits are a slot, which limits a function's size.
const names_slot = 1 << 15
const keys_per_bucket = 3

pub data PerfectHash { slot_count: SlotCount, pilots: List<u16> }
  where pilots.size == bucket_count(slot_count)

// A function, and which key it puts in each slot, as an index into the keys' hashes.
pub data Placement { function: PerfectHash, occupants: List<Size> }

pub fn bucket_count(slot_count: SlotCount) -> SlotCount { slot_count.ceil_div(keys_per_bucket) }

// Returns the slot for a key's hash. A key that the function wasn't made for gets a slot too.
pub fn PerfectHash.slot(self, hash: u64) -> Size {
  claim result < @slot_count

  slot_by_pilot(hash, @pilots[bucket_of(hash, @pilots.size)], @slot_count)
}

// Looks for a function that gives each hash its own slot. Returns none if some bucket runs out of
// tries, as it always does if two hashes are equal, or if there are none or too many.
pub fn find(hashes: [u64], tries: Tries) -> Placement? {
  claim if result is some(placement) {
    placement.function.slot_count == hashes.size
      and is_one_to_one(placement.function, hashes, placement.occupants)
  }

  slot_count = try SlotCount.of(hashes.size)
  function = PerfectHash { slot_count, pilots: try find_pilots(hashes, tries) }
  occupants = occupants_of(function, hashes) else panic("the search put two keys in one slot")
  Placement { function, occupants }
}

// There are as many slots as keys, each key is in the slot that the function gives it, and no slot
// is without a key.
pub spec fn is_one_to_one(function: PerfectHash, hashes: [u64], occupants: [Size]) -> Bool {
  occupants.size == hashes.size
    and function.slot_count == hashes.size
    and (every key in 0..hashes.size { occupants[function.slot(hashes[key])] == key })
    and (every slot in 0..occupants.size {
      occupants[slot] < hashes.size and function.slot(hashes[occupants[slot]]) == slot
    })
}

// Works out which key is in each slot, or returns none if two keys share one. It asks the function
// as a reader would, and so takes nothing on trust from the search.
fn occupants_of(function: PerfectHash, hashes: [u64]) -> List<Size>? {
  require function.slot_count == hashes.size
  claim if result is some(occupants) { is_one_to_one(function, hashes, occupants) }

  var occupants = List<Size>.filled(hashes.size, 0)
  for key, hash in hashes { occupants[function.slot(hash)] = key }
  for key, hash in hashes {
    if occupants[function.slot(hash)] != key { return none }
  }

  for slot, key in occupants {
    if function.slot(hashes[key]) != slot { return none }
  }

  occupants
}

fn find_pilots(hashes: [u64], tries: Tries) -> List<u16>? {
  require 1 <= hashes.size <= max_slots

  buckets = Buckets.of(hashes)
  var pilots = List<u16>.filled(bucket_count(hashes.size), 0)
  var is_taken = List.filled(hashes.size, false), first_free = 0

  var fullest_first = List.filled_by(pilots.size, bucket => u16(bucket))
  fullest_first.sort_by_int(bucket => -buckets.members(bucket).size)
  for bucket in fullest_first {
    members = buckets.members(bucket)
    if members.size > 1 {
      pilots[bucket] = try place_bucket(members, edit is_taken, tries)
    } else if members.size == 1 {
      while is_taken[first_free] { first_free += 1 }
      is_taken[first_free] = true
      pilots[bucket] = u16(names_slot + first_free)
    }
  }

  pilots
}

// Takes a free slot for each member of a bucket, and returns the pilot that leads to them.
fn place_bucket(members: [u64], edit is_taken: [Bool], tries: Tries) -> u16? {
  require 1 <= is_taken.size <= max_slots, members.size >= 2

  slot_count = is_taken.size
  for pilot in 0..tries {
    // Most tries end here. Testing two keys together makes the branch easier to predict.
    first = scatter(members[0], u16(pilot), slot_count)
    second = scatter(members[1], u16(pilot), slot_count)
    if is_taken[first] | is_taken[second] { continue }

    var placed = 0
    for hash in members {
      slot = scatter(hash, u16(pilot), slot_count)
      if is_taken[slot] { break }
      is_taken[slot] = true
      placed += 1
    }

    if placed == members.size { return u16(pilot) }
    for hash in members[..placed] { is_taken[scatter(hash, u16(pilot), slot_count)] = false }
  }

  none
}

// Hashes grouped by bucket. Those of bucket b are from `starts[b]` up to `starts[b + 1]`.
type Buckets { hashes: List<u64>, starts: List<u16> }

fn Buckets.of(hashes: [u64]) -> Buckets {
  require 1 <= hashes.size <= max_slots

  count = bucket_count(hashes.size)
  var starts = List<u16>.filled(count + 1, 0)
  for hash in hashes { starts[bucket_of(hash, count)] += 1 }
  for bucket in 1..=count { starts[bucket] += starts[bucket - 1] }

  // Each start is now at its bucket's end, and moves back as the bucket is filled.
  var grouped = List<u64>.filled(hashes.size, 0)
  for hash in hashes {
    edit start = starts[bucket_of(hash, count)]
    start -= 1
    grouped[start] = hash
  }

  Buckets { hashes: grouped, starts }
}

fn Buckets.members(self, bucket: Size) -> [u64] { @hashes[@starts[bucket]..@starts[bucket + 1]] }

fn bucket_of(hash: u64, count: SlotCount) -> Size { scale(hash, count) }

fn slot_by_pilot(hash: u64, pilot: u16, slot_count: SlotCount) -> Size {
  // A pilot that's read from a file can be any number, so this has to give a slot for each.
  if pilot >= names_slot { return (Int(pilot) - names_slot) % slot_count }
  scatter(hash, pilot, slot_count)
}

// Sends a hash to a slot that has nothing to do with the one for another pilot.
fn scatter(hash: u64, pilot: u16, slot_count: SlotCount) -> Size {
  scale((hash ^ (u64(pilot) *% 0x9e37_79b9_7f4a_7c15)) *% 0xbf58_476d_1ce4_e5b9, slot_count)
}

// Maps the top half of `hash` evenly onto `0..count`, with no division.
fn scale(hash: u64, count: SlotCount) -> Size {
  claim result < count

  (Int(hash >> 32) * count) >> 32
}
