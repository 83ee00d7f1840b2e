// The terms that the claims on `pick` use. They're worded from the spec, and call none of the code.

import ./hopper { Hopper }

// What lands in the bag if these gates open.
pub spec fn bag_weight(ring: [Hopper], gates: u64) -> Int {
  range_list(0, ring.size).sum(i => if has_bit(gates, i) { Int(ring[i].weight_mg) } else { 0 })
}

// Whether each of these gates belongs to a hopper that's in service and has something in it.
pub spec fn may_open(ring: [Hopper], gates: u64) -> Bool {
  every i in 0..64 {
    if has_bit(gates, i) {
      i < ring.size and ring[i].is_in_service and ring[i].weight_mg > 0
    }
  }
}

pub spec fn is_allowed(ring: [Hopper], gates: u64, label_mg: Int, max_mg: Int) -> Bool {
  may_open(ring, gates) and label_mg <= bag_weight(ring, gates) <= max_mg
}
