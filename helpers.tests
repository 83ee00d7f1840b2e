// Builds the rings that the other .tests files use.

import ./hopper { Hopper }

pub fn load(weight_mg: i32, waited_ms: u32 = 0) -> Hopper {
  Hopper { weight_mg, waited_ms, is_in_service: true }
}

pub fn ring_of(weights: [i32]) -> List<Hopper> { weights.map(weight => load(weight)) }
