// Why exactly the right hoppers are found.

part of reach

// One of the `others` brings this total into low..=high.
spec fn has_partner(total: Total, others: [Total], low: Int, high: Int) -> Bool {
  any other in others { low <= total.weight + other.weight <= high }
}

spec fn is_paired(hopper: Int, own: [Total], others: [Total], low: Int, high: Int) -> Bool {
  any total in own {
    has_bit(total.hoppers, hopper) and has_partner(total, others, low, high)
  }
}

spec fn can_make(ring: [Hopper], from: Int, to: Int, weight: Int) -> Bool {
  any gates: u64 { makes(ring, gates, from, to, weight) }
}

spec fn can_make_with(ring: [Hopper], hopper: Int, from: Int, to: Int, weight: Int) -> Bool {
  any gates: u64 {
    makes(ring, gates, from, to, weight) and has_bit(gates, hopper)
  }
}

// The hoppers in from..to can make this weight, and can do so with each one that `hoppers` names.
spec fn can_make_with_each(ring: [Hopper], hoppers: u64, from: Int, to: Int, weight: Int) -> Bool {
  can_make(ring, from, to, weight) and every i in 0..64 {
    if has_bit(hoppers, i) { can_make_with(ring, i, from, to, weight) }
  }
}

proof fn more_hoppers_can_too(
  ring: [Hopper],
  hoppers: u64,
  from: Int,
  to: Int,
  further: Int,
  weight: Int,
) {
  about can_make_with_each(ring, hoppers, from, to, weight),
    can_make_with_each(ring, hoppers, from, further, weight)

  require to <= further, can_make_with_each(ring, hoppers, from, to, weight)

  claim can_make_with_each(ring, hoppers, from, further, weight)

  prove every gates: u64 {
    if makes(ring, gates, from, to, weight) { makes(ring, gates, from, further, weight) }
  }
}

proof fn totals_add_up(
  ring: [Hopper],
  a: u64,
  b: u64,
  from: Int,
  middle: Int,
  to: Int,
  a_weight: Int,
  b_weight: Int,
) {
  about can_make_with_each(ring, a, from, middle, a_weight),
    can_make_with_each(ring, b, middle, to, b_weight)

  require from <= middle <= to
  require can_make_with_each(ring, a, from, middle, a_weight),
    can_make_with_each(ring, b, middle, to, b_weight)

  claim can_make_with_each(ring, a | b, from, to, a_weight + b_weight)

  prove every x: u64 {
    every y: u64 {
      if makes(ring, x, from, middle, a_weight) and makes(ring, y, middle, to, b_weight) {
        can_make(ring, from, to, a_weight + b_weight) and every i in 0..64 {
          if has_bit(x, i) or has_bit(y, i) {
            can_make_with(ring, i, from, to, a_weight + b_weight)
          }
        }
      }
    }
  } by {
    gates_add_up(ring, x, y, from, middle, to, a_weight, b_weight)
  }
}

spec fn lists_all(list: [Total], ring: [Hopper], from: Int, to: Int, max_weight: Int) -> Bool {
  is_complete(list, ring, from, to, max_weight)
    and every one in list { one.is_true_to(ring, from, to) }
}

proof fn halves_find_all(
  reach: Reach,
  ring: [Hopper],
  middle: Int,
  max_weight: Int,
  hopper: Int,
  low: Int,
  high: Int,
) {
  require 0 <= middle <= ring.size <= 64, 0 <= hopper < 64, high <= max_weight
  require lists_all(reach.lefts, ring, 0, middle, max_weight)
  require lists_all(reach.rights, ring, middle, ring.size, max_weight)
  claim reach.finds(hopper, low, high) == has_a_bag_with(ring, hopper, low, high)

  prove every gates: u64 {
    if is_allowed(ring, gates, low, high) and has_bit(gates, hopper) {
      reach.finds(hopper, low, high)
    }
  } by {
    // Each half of the combination is in its own list, and their weights add up to the whole.
    halves_add_up(ring, gates, middle)
    prove covers(reach.lefts, ring, gates, 0, middle)
    prove covers(reach.rights, ring, gates, middle, ring.size)
  }

  prove every left in reach.lefts {
    every right in reach.rights {
      if low <= left.weight + right.weight <= high
          and (has_bit(left.hoppers, hopper) or has_bit(right.hoppers, hopper)) {
        has_a_bag_with(ring, hopper, low, high)
      }
    }
  } by {
    totals_add_up(
      ring,
      left.hoppers,
      right.hoppers,
      0,
      middle,
      ring.size,
      left.weight,
      right.weight,
    )
  }
}
