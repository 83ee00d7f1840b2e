// Why the search is right.

part of search

// The combination opens only hoppers in from..to that it may, and its weight is what they hold.
spec fn is_true_to(ring: [Hopper], combination: Combination, from: Int, to: Int) -> Bool {
  may_open(ring, combination.gates)
    and every i in 0..64 {
      if has_bit(combination.gates, i) { from <= i < to }
    }
    and combination.weight == bag_weight(ring, combination.gates)
}

spec fn is_sum(sum: Combination, a: Combination, b: Combination) -> Bool {
  sum.gates == a.gates | b.gates
    and sum.weight == a.weight + b.weight
    and sum.urgency == a.urgency + b.urgency
}

spec fn is_rising(list: [Combination]) -> Bool {
  every i in 0..list.size {
    every j in i + 1..list.size { list[i].weight < list[j].weight }
  }
}

spec fn comes_from(one: Combination, found: [Combination], load: Combination) -> Bool {
  any base in found { one == base or is_sum(one, base, load) }
}

spec fn is_pair_from(pair: Combination, lefts: [Combination], rights: [Combination]) -> Bool {
  any left in lefts {
    any right in rights { is_sum(pair, left, right) }
  }
}

spec fn weight_in(ring: [Hopper], gates: u64, from: Int, to: Int) -> Int {
  range_list(from, to)
    .sum(i => if has_bit(gates, i) and i < ring.size { Int(ring[i].weight_mg) } else { 0 })
}

proof fn no_gates_weigh_nothing(ring: [Hopper]) {
  claim bag_weight(ring, 0) == 0

  zero_has_no_bits()
}

proof fn one_gate(ring: [Hopper], index: Int) {
  require 0 <= index < ring.size <= 64
  claim every i in 0..64 { has_bit(u64(1) << index, i) == (i == index) }
  claim bag_weight(ring, u64(1) << index) == ring[index].weight_mg

  gate = u64(1) << index
  prove every i in 0..64 { has_bit(gate, i) == (i == index) }
  prove weight_in(ring, gate, 0, index) == 0
  prove weight_in(ring, gate, index, index + 1) == ring[index].weight_mg
  prove weight_in(ring, gate, index + 1, ring.size) == 0
  prove weight_in(ring, gate, 0, ring.size) == ring[index].weight_mg
}

proof fn sum_is_true(
  ring: [Hopper],
  sum: Combination,
  a: Combination,
  b: Combination,
  from: Int,
  middle: Int,
  to: Int,
) {
  about is_sum(sum, a, b), is_true_to(ring, a, from, middle), is_true_to(ring, b, middle, to)

  require from <= middle <= to, is_sum(sum, a, b)
  require is_true_to(ring, a, from, middle), is_true_to(ring, b, middle, to)

  claim is_true_to(ring, sum, from, to)
  prove every i in 0..64 {
    has_bit(sum.gates, i) == (has_bit(a.gates, i) or has_bit(b.gates, i))
  }
}
