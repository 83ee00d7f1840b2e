// Why a half's list is right, and the terms and lemmas that both searches need.

part of halves

pub spec fn is_rising<T: Entry>(list: [T]) -> Bool {
  every i in 0..list.size {
    every j in i + 1..list.size { list[i].weight_mg() < list[j].weight_mg() }
  }
}

pub spec fn weight_in(ring: [Hopper], gates: u64, from: Int, to: Int) -> Int {
  range_list(from, to)
    .sum(i => if has_bit(gates, i) and i < ring.size { Int(ring[i].weight_mg) } else { 0 })
}

// Some entry in the list stands for whatever `gates` takes from the hoppers in from..to.
pub spec fn covers<T: Entry>(list: [T], ring: [Hopper], gates: u64, from: Int, to: Int) -> Bool {
  any one in list { one.stands_for(ring, gates, from, to) }
}

// No combination of the hoppers in from..to is lost, unless it's too heavy.
pub spec fn is_complete<T: Entry>(
  list: [T],
  ring: [Hopper],
  from: Int,
  to: Int,
  max_weight: Int,
) -> Bool {
  every gates: u64 {
    if may_open(ring, gates) and weight_in(ring, gates, from, to) <= max_weight {
      covers(list, ring, gates, from, to)
    }
  }
}

// `one` stands for all that `base` did, once hopper `index` is opened too, or is left shut.
spec fn follows<T: Entry>(
  one: T,
  base: T,
  ring: [Hopper],
  from: Int,
  index: Int,
  has_load: Bool,
) -> Bool {
  every gates: u64 {
    if base.stands_for(ring, gates, from, index) and has_bit(gates, index) == has_load {
      one.stands_for(ring, gates, from, index + 1)
    }
  }
}

spec fn keeps<T: Entry>(
  list: [T],
  base: T,
  ring: [Hopper],
  from: Int,
  index: Int,
  has_load: Bool,
) -> Bool {
  any one in list { follows(one, base, ring, from, index, has_load) }
}

// These three are what the merge needs of an Entry.

proof fn leaving_the_load<T: Entry>(base: T, ring: [Hopper], from: Size, index: Size) {
  require from <= index < ring.size, base.is_true_to(ring, from, index)
  claim base.is_true_to(ring, from, index + 1)
  claim follows(base, base, ring, from, index, false)
}

proof fn adding_the_load<T: Entry>(base: T, ring: [Hopper], from: Size, index: Size) {
  require from <= index < ring.size <= max_hoppers, ring[index].is_ready()
  require base.is_true_to(ring, from, index),
    base.weight_mg() + ring[index].weight_mg <= i32.max_value()
  claim base.plus(T.only_load(ring, index)).is_true_to(ring, from, index + 1)
  claim follows(base.plus(T.only_load(ring, index)), base, ring, from, index, true)
}

proof fn merging_loses_nothing<T: Entry>(a: T, b: T, ring: [Hopper], from: Int, to: Int) {
  require a.weight_mg() == b.weight_mg(), a.is_true_to(ring, from, to), b.is_true_to(ring, from, to)
  claim a.merged_with(b).is_true_to(ring, from, to)
  claim every gates: u64 {
    if a.stands_for(ring, gates, from, to) or b.stands_for(ring, gates, from, to) {
      a.merged_with(b).stands_for(ring, gates, from, to)
    }
  }
}

// The rest are about gates and weights, whatever the entries are.

// These gates may open, are all in from..to, and make this weight.
pub spec fn makes(ring: [Hopper], gates: u64, from: Int, to: Int, weight: Int) -> Bool {
  may_open(ring, gates)
    and every i in 0..64 {
      if has_bit(gates, i) { from <= i < to }
    }
    and bag_weight(ring, gates) == weight
}

pub proof fn one_gate(ring: [Hopper], index: Int) {
  require 0 <= index < ring.size <= 64
  claim every i in 0..64 { has_bit(u64(1) << index, i) == (i == index) }
  claim bag_weight(ring, u64(1) << index) == ring[index].weight_mg

  gate = u64(1) << index
  prove every i in 0..64 { has_bit(gate, i) == (i == index) }
  prove weight_in(ring, gate, 0, index) == 0
}

pub proof fn gates_add_up(
  ring: [Hopper],
  a: u64,
  b: u64,
  from: Int,
  middle: Int,
  to: Int,
  a_weight: Int,
  b_weight: Int,
) {
  require from <= middle <= to
  require makes(ring, a, from, middle, a_weight), makes(ring, b, middle, to, b_weight)
  claim every i in 0..64 { has_bit(a | b, i) == (has_bit(a, i) or has_bit(b, i)) }
  claim makes(ring, a | b, from, to, a_weight + b_weight)
}

pub proof fn halves_add_up(ring: [Hopper], gates: u64, middle: Int) {
  require 0 <= middle <= ring.size, may_open(ring, gates)
  claim bag_weight(ring, gates)
    == weight_in(ring, gates, 0, middle) + weight_in(ring, gates, middle, ring.size)
  claim weight_in(ring, gates, 0, middle) >= 0, weight_in(ring, gates, middle, ring.size) >= 0
  prove bag_weight(ring, gates) == weight_in(ring, gates, 0, ring.size)
}
