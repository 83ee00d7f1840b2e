// Why the search is right.

part of search

spec fn is_sum(sum: Combination, a: Combination, b: Combination) -> Bool {
  sum.gates == a.gates | b.gates
    and sum.weight == a.weight + b.weight
    and sum.urgency == a.urgency + b.urgency
}

spec fn is_pair_from(pair: Combination, lefts: [Combination], rights: [Combination]) -> Bool {
  any left in lefts {
    any right in rights { is_sum(pair, left, right) }
  }
}

spec fn urgency_in(ring: [Hopper], gates: u64, from: Int, to: Int) -> Int {
  range_list(from, to).sum(i => if has_bit(gates, i) and i < ring.size {
    load_urgency(ring, ring[i].waited_ms)
  } else {
    0
  })
}

proof fn one_urgency(ring: [Hopper], index: Int) {
  require 0 <= index < ring.size <= 64
  claim bag_urgency(ring, u64(1) << index) == load_urgency(ring, ring[index].waited_ms)

  gate = u64(1) << index
  one_gate(ring, index)
  prove urgency_in(ring, gate, 0, index) == 0
}

proof fn sum_is_true(
  ring: [Hopper],
  sum: Combination,
  a: Combination,
  b: Combination,
  from: Int,
  middle: Int,
  to: Int,
) {
  about is_sum(sum, a, b), a.is_true_to(ring, from, middle), b.is_true_to(ring, middle, to)

  require from <= middle <= to, is_sum(sum, a, b)
  require a.is_true_to(ring, from, middle), b.is_true_to(ring, middle, to)

  claim sum.is_true_to(ring, from, to)

  gates_add_up(ring, a.gates, b.gates, from, middle, to, a.weight, b.weight)
}

proof fn urgencies_add_up(ring: [Hopper], gates: u64, middle: Int) {
  require 0 <= middle <= ring.size
  claim bag_urgency(ring, gates)
    == urgency_in(ring, gates, 0, middle) + urgency_in(ring, gates, middle, ring.size)
}

// `others` is the ring with this hopper out of service, and `gates` is `rest` with its gate added.
proof fn load_adds_up(ring: [Hopper], others: [Hopper], hopper: Int, gates: u64, rest: u64) {
  require 0 <= hopper < ring.size <= 64, ring[hopper].is_ready(), others.size == ring.size
  require every i in 0..ring.size {
    others[i] == if i == hopper { Hopper { ..ring[i], is_in_service: false } } else { ring[i] }
  }

  require not has_bit(rest, hopper)
  require every i in 0..64 { has_bit(gates, i) == (has_bit(rest, i) or i == hopper) }
  claim may_open(ring, gates) == may_open(others, rest)
  claim bag_weight(ring, gates) == bag_weight(others, rest) + ring[hopper].weight_mg
  claim bag_urgency(ring, gates)
    == bag_urgency(others, rest) + load_urgency(ring, ring[hopper].waited_ms)

  prove every age: u32 { load_urgency(others, age) == load_urgency(ring, age) }

  one_gate(ring, hopper)
  one_urgency(ring, hopper)
  prove bag_urgency(others, rest) == bag_urgency(ring, rest)
}

// There's a best, and it's no worse than a combination with these totals.
spec fn is_no_worse(best: Combination?, weight: Int, least_urgency: Int) -> Bool {
  best is some(one)
    and (one.weight < weight or (one.weight == weight and one.urgency >= least_urgency))
}

spec fn beats_pairs_with(
  best: Combination?,
  left: Combination,
  rights: [Combination],
  min_weight: Int,
  max_weight: Int,
) -> Bool {
  every right in rights {
    if min_weight <= left.weight + right.weight <= max_weight {
      is_no_worse(best, left.weight + right.weight, left.urgency + right.urgency)
    }
  }
}

// Two such combinations can be added without overflow.
spec fn is_small(one: Combination) -> Bool {
  0 <= one.weight < 1 << 62 and 0 <= one.urgency < 1 << 62
}

proof fn true_is_small(ring: [Hopper], one: Combination, from: Int, to: Int) {
  about one.is_true_to(ring, from, to), is_small(one)

  require ring.size <= max_hoppers, one.is_true_to(ring, from, to)

  claim is_small(one)

  urgency_is_bounded(ring, one.gates)
}
