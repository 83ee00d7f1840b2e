// Why exactly the right hoppers are found.

part of reach

spec fn is_rising(list: [Total]) -> Bool {
  every i in 0..list.size {
    every j in i + 1..list.size { list[i].weight < list[j].weight }
  }
}

// One of the `others` brings this total into low..=high.
spec fn has_partner(total: Total, others: [Total], low: Int, high: Int) -> Bool {
  any other in others { low <= total.weight + other.weight <= high }
}

spec fn is_paired(hopper: Int, own: [Total], others: [Total], low: Int, high: Int) -> Bool {
  any total in own {
    has_bit(total.hoppers, hopper) and has_partner(total, others, low, high)
  }
}

// No hopper is named wrongly.

// These gates may open, are all in from..to, and make this weight.
spec fn makes(ring: [Hopper], gates: u64, from: Int, to: Int, weight: Int) -> Bool {
  may_open(ring, gates)
    and every i in 0..64 {
      if has_bit(gates, i) { from <= i < to }
    }
    and bag_weight(ring, gates) == weight
}

spec fn can_make(ring: [Hopper], from: Int, to: Int, weight: Int) -> Bool {
  any gates: u64 { makes(ring, gates, from, to, weight) }
}

spec fn can_make_with(ring: [Hopper], hopper: Int, from: Int, to: Int, weight: Int) -> Bool {
  any gates: u64 {
    makes(ring, gates, from, to, weight) and has_bit(gates, hopper)
  }
}

// The hoppers in from..to can make the total's weight, and can do so with each one that it names.
spec fn is_true_to(ring: [Hopper], total: Total, from: Int, to: Int) -> Bool {
  can_make(ring, from, to, total.weight) and every i in 0..64 {
    if has_bit(total.hoppers, i) { can_make_with(ring, i, from, to, total.weight) }
  }
}

proof fn gates_join(
  ring: [Hopper],
  a: u64,
  b: u64,
  from: Int,
  middle: Int,
  to: Int,
  a_weight: Int,
  b_weight: Int,
) {
  require from <= middle <= to
  require makes(ring, a, from, middle, a_weight), makes(ring, b, middle, to, b_weight)
  claim can_make(ring, from, to, a_weight + b_weight)
  claim every i in 0..64 {
    if has_bit(a, i) or has_bit(b, i) { can_make_with(ring, i, from, to, a_weight + b_weight) }
  }

  both = a | b
  prove every i in 0..64 { has_bit(both, i) == (has_bit(a, i) or has_bit(b, i)) }
  prove makes(ring, both, from, to, a_weight + b_weight)
}

proof fn totals_join(ring: [Hopper], a: Total, b: Total, from: Int, middle: Int, to: Int) {
  require from <= middle <= to, is_true_to(ring, a, from, middle), is_true_to(ring, b, middle, to)
  claim can_make(ring, from, to, a.weight + b.weight)
  claim every i in 0..64 {
    if has_bit(a.hoppers, i) or has_bit(b.hoppers, i) {
      can_make_with(ring, i, from, to, a.weight + b.weight)
    }
  }

  prove every x: u64 {
    every y: u64 {
      if makes(ring, x, from, middle, a.weight) and makes(ring, y, middle, to, b.weight) {
        can_make(ring, from, to, a.weight + b.weight) and every i in 0..64 {
          if has_bit(x, i) or has_bit(y, i) {
            can_make_with(ring, i, from, to, a.weight + b.weight)
          }
        }
      }
    }
  } by {
    gates_join(ring, x, y, from, middle, to, a.weight, b.weight)
  }
}

spec fn is_sum(sum: Total, a: Total, b: Total) -> Bool {
  sum.weight == a.weight + b.weight and sum.hoppers == a.hoppers | b.hoppers
}

// It's the sum, with the hoppers of another total of that weight too.
spec fn is_shared_sum(sum: Total, a: Total, b: Total, other: Total) -> Bool {
  sum.weight == a.weight + b.weight
    and sum.weight == other.weight
    and sum.hoppers == a.hoppers | b.hoppers | other.hoppers
}

spec fn comes_from(one: Total, found: [Total], load: Total) -> Bool {
  any base in found {
    one == base
      or is_sum(one, base, load)
      or any other in found { is_shared_sum(one, base, load, other) }
  }
}

proof fn one_load_is_true(ring: [Hopper], load: Total, index: Int) {
  require 0 <= index < ring.size <= 64, ring[index].is_ready()
  require load.weight == ring[index].weight_mg, load.hoppers == u64(1) << index
  claim is_true_to(ring, load, index, index + 1), has_bit(load.hoppers, index)

  one_gate(ring, index)
}

proof fn stays_true(ring: [Hopper], total: Total, from: Int, to: Int) {
  require is_true_to(ring, total, from, to)
  claim is_true_to(ring, total, from, to + 1)
}

proof fn merged_is_true(
  ring: [Hopper],
  one: Total,
  found: [Total],
  load: Total,
  from: Int,
  index: Int,
) {
  require from <= index, comes_from(one, found, load), is_true_to(ring, load, index, index + 1)
  require every base in found { is_true_to(ring, base, from, index) }
  claim is_true_to(ring, one, from, index + 1)
  prove every base in found { is_true_to(ring, base, from, index + 1) }

  prove every base in found {
    if is_sum(one, base, load) { is_true_to(ring, one, from, index + 1) }
  } by {
    totals_join(ring, base, load, from, index, index + 1)
  }

  prove every base in found {
    every other in found {
      if is_shared_sum(one, base, load, other) { is_true_to(ring, one, from, index + 1) }
    }
  } by {
    totals_join(ring, base, load, from, index, index + 1)
  }
}

// No hopper is missed.

spec fn includes(all: u64, some_of: u64) -> Bool {
  every i in 0..64 {
    if has_bit(some_of, i) { has_bit(all, i) }
  }
}

// Some total in the list has this weight, and names at least these hoppers.
spec fn covers(list: [Total], weight: Int, hoppers: u64) -> Bool {
  any one in list { one.weight == weight and includes(one.hoppers, hoppers) }
}

// The total stands for whatever `gates` takes from the hoppers in from..to.
spec fn stands_for(total: Total, ring: [Hopper], gates: u64, from: Int, to: Int) -> Bool {
  total.weight == weight_in(ring, gates, from, to) and every i in 0..64 {
    if from <= i < to and has_bit(gates, i) { has_bit(total.hoppers, i) }
  }
}

spec fn covers_part(list: [Total], ring: [Hopper], gates: u64, from: Int, to: Int) -> Bool {
  any one in list { stands_for(one, ring, gates, from, to) }
}

// No combination of the hoppers in from..to is lost, unless it's too heavy.
spec fn is_complete(list: [Total], ring: [Hopper], from: Int, to: Int, max_weight: Int) -> Bool {
  every gates: u64 {
    if may_open(ring, gates) and weight_in(ring, gates, from, to) <= max_weight {
      covers_part(list, ring, gates, from, to)
    }
  }
}

spec fn keeps_both(merged: [Total], found: [Total], load: Total, max_weight: Int) -> Bool {
  every base in found {
    covers(merged, base.weight, base.hoppers)
      and (base.weight + load.weight > max_weight
        or covers(merged, base.weight + load.weight, base.hoppers | load.hoppers))
  }
}

proof fn merging_stays_complete(
  merged: [Total],
  found: [Total],
  load: Total,
  ring: [Hopper],
  from: Int,
  index: Int,
  max_weight: Int,
) {
  require 0 <= from <= index < ring.size <= 64
  require load.weight == ring[index].weight_mg, load.weight > 0, has_bit(load.hoppers, index)
  require is_complete(found, ring, from, index, max_weight),
    keeps_both(merged, found, load, max_weight)
  claim is_complete(merged, ring, from, index + 1, max_weight)
  prove every gates: u64 {
    if may_open(ring, gates) and weight_in(ring, gates, from, index + 1) <= max_weight {
      covers_part(merged, ring, gates, from, index + 1)
    }
  } by {
    prove covers_part(found, ring, gates, from, index)
  }
}

// The two halves together.

spec fn lists_all(list: [Total], ring: [Hopper], from: Int, to: Int, max_weight: Int) -> Bool {
  is_complete(list, ring, from, to, max_weight)
    and every one in list { is_true_to(ring, one, from, to) }
}

proof fn halves_find_all(
  reach: Reach,
  ring: [Hopper],
  middle: Int,
  max_weight: Int,
  hopper: Int,
  low: Int,
  high: Int,
) {
  require 0 <= middle <= ring.size <= 64, 0 <= hopper < 64, high <= max_weight
  require lists_all(reach.lefts, ring, 0, middle, max_weight)
  require lists_all(reach.rights, ring, middle, ring.size, max_weight)
  claim reach.finds(hopper, low, high) == is_in_some(ring, hopper, low, high)

  prove every gates: u64 {
    if is_allowed(ring, gates, low, high) and has_bit(gates, hopper) {
      reach.finds(hopper, low, high)
    }
  } by {
    // Each half of the combination is in its own list, and their weights add up to the whole.
    halves_add_up(ring, gates, middle)
    prove covers_part(reach.lefts, ring, gates, 0, middle)
    prove covers_part(reach.rights, ring, gates, middle, ring.size)
  }

  prove every left in reach.lefts {
    every right in reach.rights {
      if low <= left.weight + right.weight <= high
          and (has_bit(left.hoppers, hopper) or has_bit(right.hoppers, hopper)) {
        is_in_some(ring, hopper, low, high)
      }
    }
  } by {
    totals_join(ring, left, right, 0, middle, ring.size)
  }
}
