// The terms that the claims on `pick`, `pick_emptying` and `advise` use. They're worded from the
// requirements, and call none of the code.

import ./hopper { Hopper }

pub spec fn is_good_ring(ring: [Hopper]) -> Bool { ring.size <= 40 }

pub spec fn are_good_limits(label_mg: Int, max_mg: Int) -> Bool { 0 < label_mg <= max_mg }

// All three calls refuse any other request, before they look at anything else.
pub spec fn is_good_request(ring: [Hopper], label_mg: Int, max_mg: Int) -> Bool {
  is_good_ring(ring) and are_good_limits(label_mg, max_mg)
}

// What lands in the bag if these gates open.
pub spec fn bag_weight(ring: [Hopper], gates: u64) -> Int {
  range_list(0, ring.size).sum(i => if has_bit(gates, i) { Int(ring[i].weight_mg) } else { 0 })
}

// Whether each of these gates belongs to a hopper that's in service and has something in it.
pub spec fn may_open(ring: [Hopper], gates: u64) -> Bool {
  every i in 0..64 {
    if has_bit(gates, i) {
      i < ring.size and ring[i].is_in_service and ring[i].weight_mg > 0
    }
  }
}

pub spec fn is_allowed(ring: [Hopper], gates: u64, label_mg: Int, max_mg: Int) -> Bool {
  may_open(ring, gates) and label_mg <= bag_weight(ring, gates) <= max_mg
}

// How many of the loads behind these gates have waited exactly this long.
pub spec fn loads_aged(ring: [Hopper], gates: u64, waited_ms: Int) -> Int {
  range_list(0, ring.size).count(i => has_bit(gates, i) and ring[i].waited_ms == waited_ms)
}

// Whether `a` has waited longer than `b`. Going from the oldest loads to the freshest, at the first
// age where they differ, `a` has more.
pub spec fn has_waited_longer(ring: [Hopper], a: u64, b: u64) -> Bool {
  any age: u32 {
    loads_aged(ring, a, age) > loads_aged(ring, b, age) and agree_above(ring, a, b, age)
  }
}

pub spec fn agree_above(ring: [Hopper], a: u64, b: u64, age: Int) -> Bool {
  every older: u32 {
    if older > age { loads_aged(ring, a, older) == loads_aged(ring, b, older) }
  }
}

// Whether `a` opens a load that's older than all of those that `b` opens.
pub spec fn has_oldest_load(ring: [Hopper], a: u64, b: u64) -> Bool {
  any i in 0..ring.size { has_bit(a, i) and is_all_fresher(ring, b, ring[i].waited_ms) }
}

pub spec fn is_all_fresher(ring: [Hopper], gates: u64, age: Int) -> Bool {
  every i in 0..ring.size {
    if has_bit(gates, i) { ring[i].waited_ms < age }
  }
}

pub spec fn has_a_bag(ring: [Hopper], label_mg: Int, max_mg: Int) -> Bool {
  any gates: u64 { is_allowed(ring, gates, label_mg, max_mg) }
}

pub spec fn has_a_bag_with(ring: [Hopper], hopper: Int, label_mg: Int, max_mg: Int) -> Bool {
  any gates: u64 {
    is_allowed(ring, gates, label_mg, max_mg) and has_bit(gates, hopper)
  }
}

pub spec fn may_top_up(ring: [Hopper], hopper: Int) -> Bool {
  0 <= hopper < ring.size and ring[hopper].is_in_service and ring[hopper].weight_mg > 0
}

// What lands in the bag if these gates open, after a dumpling has been added to this hopper.
pub spec fn topped_up_weight(ring: [Hopper], gates: u64, hopper: Int, dumpling_mg: Int) -> Int {
  bag_weight(ring, gates) + if has_bit(gates, hopper) { dumpling_mg } else { 0 }
}

// Whether any bag would fit, with this hopper or without it, once it had this dumpling.
pub spec fn top_up_helps(
  ring: [Hopper],
  hopper: Int,
  dumpling_mg: Int,
  label_mg: Int,
  max_mg: Int,
) -> Bool {
  any gates: u64 {
    may_open(ring, gates)
      and label_mg <= topped_up_weight(ring, gates, hopper, dumpling_mg) <= max_mg
  }
}

pub spec fn top_up_score(
  ring: [Hopper],
  hopper: Int,
  samples_mg: [i32],
  label_mg: Int,
  max_mg: Int,
) -> Int {
  samples_mg.count(sample => top_up_helps(ring, hopper, sample, label_mg, max_mg))
}
