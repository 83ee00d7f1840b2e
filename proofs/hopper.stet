// Why adding up urgencies puts the oldest loads first.

part of hopper

spec fn fresher_loads(ring: [Hopper], age: Int) -> Int {
  ring.count(other => other.waited_ms < age)
}

// The urgency of just those loads behind `gates` that are fresher than `age`.
spec fn urgency_below(ring: [Hopper], gates: u64, age: Int) -> Int {
  urgency_below_in(ring, gates, age, ring.size)
}

spec fn urgency_below_in(ring: [Hopper], gates: u64, age: Int, to: Int) -> Int {
  range_list(0, to).sum(i => if i < ring.size and has_bit(gates, i) and ring[i].waited_ms < age {
    load_urgency(ring, ring[i].waited_ms)
  } else {
    0
  })
}

spec fn loads_aged_in(ring: [Hopper], gates: u64, age: Int, to: Int) -> Int {
  range_list(0, to).count(i => i < ring.size and has_bit(gates, i) and ring[i].waited_ms == age)
}

proof fn one_age_more_in(ring: [Hopper], gates: u64, age: Int, to: Int) {
  require 0 <= to <= ring.size
  claim urgency_below_in(ring, gates, age + 1, to)
    == urgency_below_in(ring, gates, age, to)
      + loads_aged_in(ring, gates, age, to) * load_urgency(ring, age)
  claim fresher_loads(ring[..to], age) + loads_aged_in(ring, gates, age, to)
    <= fresher_loads(ring[..to], age + 1)

  if to > 0 { one_age_more_in(ring, gates, age, to - 1) }
}

proof fn one_age_more(ring: [Hopper], gates: u64, age: Int) {
  claim urgency_below(ring, gates, age + 1)
    == urgency_below(ring, gates, age) + loads_aged(ring, gates, age) * load_urgency(ring, age)
  claim fresher_loads(ring, age) + loads_aged(ring, gates, age) <= fresher_loads(ring, age + 1)

  one_age_more_in(ring, gates, age, ring.size)
}

proof fn doubling_outgrows_adding(start: Int, steps: Int, end: Int) {
  require 0 <= start, 0 <= steps, start + steps <= end
  claim (steps + 1) * (1 << start) <= 1 << end
  decreases steps

  if steps > 0 { doubling_outgrows_adding(start, steps - 1, end - 1) }
}

// One load is more urgent than all the fresher ones together.
proof fn outranks_fresher(ring: [Hopper], gates: u64, age: Int) {
  require age >= 0
  claim 0 <= urgency_below(ring, gates, age) < load_urgency(ring, age)

  if age > 0 {
    outranks_fresher(ring, gates, age - 1)
    one_age_more(ring, gates, age - 1)
    doubling_outgrows_adding(
      fresher_loads(ring, age - 1),
      loads_aged(ring, gates, age - 1),
      fresher_loads(ring, age),
    )
  }
}

// The lead that `a` takes at `age` is kept through all the older loads, where the two agree.
proof fn keeps_lead(ring: [Hopper], a: u64, b: u64, age: u32, up_to: Int) {
  require age <= up_to <= u32.max_value()
  require loads_aged(ring, a, age) > loads_aged(ring, b, age), agree_above(ring, a, b, age)
  claim urgency_below(ring, a, up_to + 1) > urgency_below(ring, b, up_to + 1)
  decreases up_to

  one_age_more(ring, a, up_to)
  one_age_more(ring, b, up_to)
  if up_to == age {
    outranks_fresher(ring, a, age)
    outranks_fresher(ring, b, age)
  } else {
    keeps_lead(ring, a, b, age, up_to - 1)
  }
}

pub proof fn longer_wait_is_more_urgent(ring: [Hopper], a: u64, b: u64) {
  claim if has_waited_longer(ring, a, b) { bag_urgency(ring, a) > bag_urgency(ring, b) }
  prove every age: u32 {
    if loads_aged(ring, a, age) > loads_aged(ring, b, age) and agree_above(ring, a, b, age) {
      bag_urgency(ring, a) > bag_urgency(ring, b)
    }
  } by {
    keeps_lead(ring, a, b, age, u32.max_value())
  }
}

pub proof fn urgency_is_bounded(ring: [Hopper], gates: u64) {
  require ring.size <= max_hoppers
  claim 0 <= bag_urgency(ring, gates) < 1 << max_hoppers

  outranks_fresher(ring, gates, 1 << 32)
}

pub proof fn oldest_load_is_more_urgent(ring: [Hopper], a: u64, b: u64) {
  claim if has_oldest_load(ring, a, b) { bag_urgency(ring, a) > bag_urgency(ring, b) }
  prove every i in 0..ring.size {
    if has_bit(a, i) and is_all_fresher(ring, b, ring[i].waited_ms) {
      bag_urgency(ring, a) > bag_urgency(ring, b)
    }
  } by {
    outranks_fresher(ring, b, ring[i].waited_ms)
    prove bag_urgency(ring, b) == urgency_below(ring, b, ring[i].waited_ms)
  }
}
