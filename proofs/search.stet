// Why the search is right.

part of search

// The combination opens only hoppers in from..to that it may, and its totals are theirs.
spec fn is_true_to(ring: [Hopper], combination: Combination, from: Int, to: Int) -> Bool {
  may_open(ring, combination.gates)
    and every i in 0..64 {
      if has_bit(combination.gates, i) { from <= i < to }
    }
    and combination.weight == bag_weight(ring, combination.gates)
    and combination.urgency == bag_urgency(ring, combination.gates)
}

spec fn is_sum(sum: Combination, a: Combination, b: Combination) -> Bool {
  sum.gates == a.gates | b.gates
    and sum.weight == a.weight + b.weight
    and sum.urgency == a.urgency + b.urgency
}

spec fn is_rising(list: [Combination]) -> Bool {
  every i in 0..list.size {
    every j in i + 1..list.size { list[i].weight < list[j].weight }
  }
}

spec fn comes_from(one: Combination, found: [Combination], load: Combination) -> Bool {
  any base in found { one == base or is_sum(one, base, load) }
}

spec fn is_pair_from(pair: Combination, lefts: [Combination], rights: [Combination]) -> Bool {
  any left in lefts {
    any right in rights { is_sum(pair, left, right) }
  }
}

pub spec fn weight_in(ring: [Hopper], gates: u64, from: Int, to: Int) -> Int {
  range_list(from, to)
    .sum(i => if has_bit(gates, i) and i < ring.size { Int(ring[i].weight_mg) } else { 0 })
}

spec fn urgency_in(ring: [Hopper], gates: u64, from: Int, to: Int) -> Int {
  range_list(from, to)
    .sum(i => if has_bit(gates, i) and i < ring.size { score(ring, ring[i].waited_ms) } else { 0 })
}

pub proof fn one_gate(ring: [Hopper], index: Int) {
  require 0 <= index < ring.size <= 64
  claim every i in 0..64 { has_bit(u64(1) << index, i) == (i == index) }
  claim bag_weight(ring, u64(1) << index) == ring[index].weight_mg
  claim bag_urgency(ring, u64(1) << index) == score(ring, ring[index].waited_ms)

  gate = u64(1) << index
  prove every i in 0..64 { has_bit(gate, i) == (i == index) }
  prove urgency_in(ring, gate, 0, index) == 0
  prove urgency_in(ring, gate, 0, ring.size) == score(ring, ring[index].waited_ms)
}

proof fn sum_is_true(
  ring: [Hopper],
  sum: Combination,
  a: Combination,
  b: Combination,
  from: Int,
  middle: Int,
  to: Int,
) {
  about is_sum(sum, a, b), is_true_to(ring, a, from, middle), is_true_to(ring, b, middle, to)

  require from <= middle <= to, is_sum(sum, a, b)
  require is_true_to(ring, a, from, middle), is_true_to(ring, b, middle, to)

  claim is_true_to(ring, sum, from, to)
  prove every i in 0..64 {
    has_bit(sum.gates, i) == (has_bit(a.gates, i) or has_bit(b.gates, i))
  }
}

// Some combination in the list has this weight, and is at least this urgent.
spec fn covers(list: [Combination], weight: Int, least_urgency: Int) -> Bool {
  any one in list { one.weight == weight and one.urgency >= least_urgency }
}

// The list covers whatever `gates` takes from the hoppers in from..to.
spec fn covers_part(list: [Combination], ring: [Hopper], gates: u64, from: Int, to: Int) -> Bool {
  covers(list, weight_in(ring, gates, from, to), urgency_in(ring, gates, from, to))
}

// No combination of the hoppers in from..to is lost, unless it's too heavy.
spec fn is_complete(
  list: [Combination],
  ring: [Hopper],
  from: Int,
  to: Int,
  max_weight: Int,
) -> Bool {
  every gates: u64 {
    if may_open(ring, gates) and weight_in(ring, gates, from, to) <= max_weight {
      covers_part(list, ring, gates, from, to)
    }
  }
}

spec fn keeps_both(
  merged: [Combination],
  found: [Combination],
  load: Combination,
  max_weight: Int,
) -> Bool {
  every base in found {
    covers(merged, base.weight, base.urgency)
      and (base.weight + load.weight > max_weight
        or covers(merged, base.weight + load.weight, base.urgency + load.urgency))
  }
}

proof fn merging_stays_complete(
  merged: [Combination],
  found: [Combination],
  load: Combination,
  ring: [Hopper],
  from: Int,
  index: Int,
  max_weight: Int,
) {
  require 0 <= from <= index < ring.size,
    is_true_to(ring, load, index, index + 1),
    load.weight == ring[index].weight_mg,
    load.urgency == score(ring, ring[index].waited_ms)
  require is_complete(found, ring, from, index, max_weight),
    keeps_both(merged, found, load, max_weight)
  claim is_complete(merged, ring, from, index + 1, max_weight)
  prove every gates: u64 {
    if may_open(ring, gates) and weight_in(ring, gates, from, index + 1) <= max_weight {
      covers_part(merged, ring, gates, from, index + 1)
    }
  } by {
    prove covers_part(found, ring, gates, from, index)
  }
}

pub proof fn halves_add_up(ring: [Hopper], gates: u64, middle: Int) {
  require 0 <= middle <= ring.size, may_open(ring, gates)
  claim bag_weight(ring, gates)
    == weight_in(ring, gates, 0, middle) + weight_in(ring, gates, middle, ring.size)
  claim weight_in(ring, gates, 0, middle) >= 0, weight_in(ring, gates, middle, ring.size) >= 0
  claim bag_urgency(ring, gates)
    == urgency_in(ring, gates, 0, middle) + urgency_in(ring, gates, middle, ring.size)
  prove bag_weight(ring, gates) == weight_in(ring, gates, 0, ring.size)
}

// `others` is the ring with this hopper out of service, and `gates` is `rest` with its gate added.
proof fn load_adds_up(ring: [Hopper], others: [Hopper], hopper: Int, gates: u64, rest: u64) {
  require 0 <= hopper < ring.size <= 64, ring[hopper].is_ready(), others.size == ring.size
  require every i in 0..ring.size {
    others[i] == if i == hopper { Hopper { ..ring[i], is_in_service: false } } else { ring[i] }
  }

  require not has_bit(rest, hopper)
  require every i in 0..64 { has_bit(gates, i) == (has_bit(rest, i) or i == hopper) }
  claim may_open(ring, gates) == may_open(others, rest)
  claim bag_weight(ring, gates) == bag_weight(others, rest) + ring[hopper].weight_mg
  claim bag_urgency(ring, gates) == bag_urgency(others, rest) + score(ring, ring[hopper].waited_ms)

  prove every age: u32 { score(others, age) == score(ring, age) }

  one_gate(ring, hopper)
  prove bag_urgency(others, rest) == bag_urgency(ring, rest)
}

// There's a best, and it's no worse than a combination with these totals.
spec fn is_no_worse(best: Combination?, weight: Int, least_urgency: Int) -> Bool {
  best is some(one)
    and (one.weight < weight or (one.weight == weight and one.urgency >= least_urgency))
}

spec fn beats_pairs_with(
  best: Combination?,
  left: Combination,
  rights: [Combination],
  min_weight: Int,
  max_weight: Int,
) -> Bool {
  every right in rights {
    if min_weight <= left.weight + right.weight <= max_weight {
      is_no_worse(best, left.weight + right.weight, left.urgency + right.urgency)
    }
  }
}

// Two such combinations can be added without overflow.
spec fn is_small(one: Combination) -> Bool {
  0 <= one.weight < 1 << 62 and 0 <= one.urgency < 1 << 62
}

proof fn true_is_small(ring: [Hopper], one: Combination, from: Int, to: Int) {
  about is_true_to(ring, one, from, to), is_small(one)

  require ring.size <= max_hoppers, is_true_to(ring, one, from, to)

  claim is_small(one)

  urgency_is_bounded(ring, one.gates)
}
