// Finds every hopper that can be part of a given weight, by meeting in the middle. The picker's
// search can't say, since it keeps only one of the combinations that weigh the same.

import ./hopper { Hopper, max_hoppers }
import ./rules { bag_weight, is_allowed, may_open }
import ./search { halves_add_up, one_gate, weight_in }

part proofs/reach

// A weight that some combinations make. Bit i of `hoppers` says that hopper i is in any of them.
data Total { weight: i32 = 0, hoppers: u64 = 0 }

// What each half of a ring can make. It's listed once, and can then be asked about many weights.
pub type Reach { lefts: List<Total>, rights: List<Total> }
  claim is_rising(@lefts), is_rising(@rights)

// Whether the hopper is in some combination of ready ones whose weight is in low..=high.
pub spec fn is_in_some(ring: [Hopper], hopper: Int, low: Int, high: Int) -> Bool {
  any gates: u64 {
    is_allowed(ring, gates, low, high) and has_bit(gates, hopper)
  }
}

// The same, going by the lists.
pub spec fn Reach.finds(self, hopper: Int, low: Int, high: Int) -> Bool {
  is_paired(hopper, @lefts, @rights, low, high) or is_paired(hopper, @rights, @lefts, low, high)
}

pub spec fn Reach.is_right_for(self, ring: [Hopper], low: Int, high: Int) -> Bool {
  every hopper in 0..64 {
    @finds(hopper, low, high) == is_in_some(ring, hopper, low, high)
  }
}

// Covers the combinations of ready hoppers that weigh up to `max_weight`.
pub fn Reach.new(ring: [Hopper], max_weight: i32) -> Reach {
  require ring.size <= max_hoppers, max_weight >= 0
  claim every low: Int {
    every high: Int {
      if high <= max_weight { result.is_right_for(ring, low, high) }
    }
  }

  middle = ring.size / 2
  reach = Reach {
    lefts: totals(ring, 0, middle, max_weight),
    rights: totals(ring, middle, ring.size, max_weight),
  }

  prove every low: Int {
    every high: Int {
      if high <= max_weight { reach.is_right_for(ring, low, high) }
    }
  } by {
    prove every hopper in 0..64 {
      reach.finds(hopper, low, high) == is_in_some(ring, hopper, low, high)
    } by {
      halves_find_all(reach, ring, middle, max_weight, hopper, low, high)
    }
  }

  reach
}

// Returns a bit for each hopper that's in some combination whose weight is in low..=high.
pub fn Reach.hoppers_between(self, low: Int, high: Int) -> u64 {
  claim every hopper in 0..64 { has_bit(result, hopper) == @finds(hopper, low, high) }

  paired_hoppers(@lefts, @rights, low, high) | paired_hoppers(@rights, @lefts, low, high)
}

// Gathers the hoppers of each total that one of the `others` brings into low..=high. A heavier
// total needs a lighter partner, so one pass up the totals and down the others is enough.
fn paired_hoppers(own: [Total], others: [Total], low: Int, high: Int) -> u64 {
  proved require is_rising(own), is_rising(others)
  claim every i in 0..64 { has_bit(result, i) == is_paired(i, own, others, low, high) }

  var hoppers: u64 = 0, lightest = others.size
  for at, total in own {
    invariant every i in 0..64 {
      has_bit(hoppers, i) == is_paired(i, own[..at], others, low, high)
    }

    invariant if at < own.size and lightest < others.size {
      own[at].weight + others[lightest].weight >= low
    }

    weight = Int(total.weight)
    while lightest > 0 and weight + others[lightest - 1].weight >= low { lightest -= 1 }
    prove has_partner(total, others, low, high)
      == (lightest < others.size and weight + others[lightest].weight <= high)
    if lightest < others.size and weight + others[lightest].weight <= high {
      hoppers |= total.hoppers
    }
  }

  hoppers
}

// Lists each weight up to `max_weight` that the hoppers in from..to can make, lightest first.
fn totals(ring: [Hopper], from: Size, to: Size, max_weight: i32) -> List<Total> {
  require from <= to <= ring.size <= max_hoppers, max_weight >= 0
  claim is_rising(result)
  claim lists_all(result, ring, from, to, max_weight)

  var found: List<Total> = [Total {}]
  for index in from..to {
    // No hopper is named wrongly.
    invariant every one in found { is_true_to(ring, one, from, index) }

    // No hopper is missed.
    invariant is_complete(found, ring, from, index, max_weight)

    if ring[index].is_ready() {
      load = Total { weight: ring[index].weight_mg, hoppers: u64(1) << index }
      proof one_load_is_true(ring, load, index)
      merged = with_and_without(found, load, max_weight)
      prove every one in merged { is_true_to(ring, one, from, index + 1) } by {
        merged_is_true(ring, one, found, load, from, index)
      }

      proof merging_stays_complete(merged, found, load, ring, from, index, max_weight)
      found = merged
    } else {
      prove every one in found { is_true_to(ring, one, from, index + 1) } by {
        stays_true(ring, one, from, index)
      }
    }
  }

  found
}

// Merges `found` with a copy of it that has `load` added to each. Where both have a weight, it gets
// the hoppers of both.
fn with_and_without(found: [Total], load: Total, max_weight: i32) -> List<Total> {
  proved require is_rising(found), load.weight > 0
  claim is_rising(result)
  claim every one in result { comes_from(one, found, load) }
  claim keeps_both(result, found, load, max_weight)

  var merged = List<Total>(), next = 0
  merged.reserve(2 * found.size)
  for at, base in found {
    // Nothing that's been passed is lost, either without the load or with it.
    invariant every i in 0..next { covers(merged, found[i].weight, found[i].hoppers) }
    invariant every i in 0..at {
      covers(merged, found[i].weight + load.weight, found[i].hoppers | load.hoppers)
    }

    invariant every one in merged {
      (next >= found.size or one.weight < found[next].weight)
        and (at >= found.size or one.weight < found[at].weight + load.weight)
    }

    weight = Int(base.weight) + load.weight
    if weight > max_weight { break }

    while next < found.size and found[next].weight < weight {
      // Copying the lighter totals across loses none of them.
      invariant every i in 0..next { covers(merged, found[i].weight, found[i].hoppers) }

      // It keeps the order too.
      invariant is_rising(merged)

      merged.push(found[next])
      next += 1
    }

    var hoppers = base.hoppers | load.hoppers
    if next < found.size and found[next].weight == weight {
      hoppers |= found[next].hoppers
      next += 1
    }

    merged.push(Total { weight: i32(weight), hoppers })
  }

  merged.extend(found[next..])
  merged
}
