// What the controller knows about each hopper in the ring.

import ./rules { agree_above, has_oldest_load, has_waited_longer, is_all_fresher, loads_aged }

part proofs/hopper

// The search can double in time and memory with every two hoppers, and has to fit in a cycle.
export const max_hoppers = 40

pub data Hopper {
  // What the scale reads, in milligrams. Zero or less means that the hopper is empty.
  weight_mg: i32,
  // How long the load has been in the hopper, in milliseconds.
  waited_ms: u32,
  is_in_service: Bool,
}

pub fn Hopper.is_ready(self) -> Bool { @is_in_service and @weight_mg > 0 }

// Gives a load an urgency, so that adding those up compares combinations by their oldest load, then
// by their second oldest, and so on. Loads that have waited equally long are equally urgent, and
// each is more urgent than all the fresher ones together.
pub fn urgency(ring: [Hopper], waited_ms: u32) -> Int {
  require ring.size <= max_hoppers
  claim result == load_urgency(ring, waited_ms)

  1 << ring.count(other => other.waited_ms < waited_ms)
}

pub spec fn load_urgency(ring: [Hopper], waited_ms: Int) -> Int {
  claim result >= 1

  1 << fresher_loads(ring, waited_ms)
}

// The urgencies of the loads behind these gates, added up.
pub spec fn bag_urgency(ring: [Hopper], gates: u64) -> Int {
  range_list(0, ring.size)
    .sum(i => if has_bit(gates, i) { load_urgency(ring, ring[i].waited_ms) } else { 0 })
}
