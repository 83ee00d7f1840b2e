// Finds every hopper that can be part of a given weight, by meeting in the middle. The picker's
// search can't say, since it keeps only one of the combinations that weigh the same.

import ./halves {
  Entry, covers, gates_add_up, halves_add_up, is_complete, is_rising, list_weights, makes, one_gate,
  weight_in,
}
import ./hopper { Hopper, max_hoppers }
import ./rules { bag_weight, has_a_bag_with, is_allowed, may_open }

part proofs/reach

// A weight that some combinations make. Bit i of `hoppers` says that hopper i is in any of them.
data Total { weight: i32 = 0, hoppers: u64 = 0 }

// Of the combinations that weigh the same, a half's list keeps the hoppers of them all.
Total is Entry {
  fn empty() -> Total { Total {} }

  fn only_load(ring: [Hopper], index: Size) -> Total {
    claim if ring[index].is_ready() { result.is_true_to(ring, index, index + 1) }
    claim has_bit(result.hoppers, index)

    proof one_gate(ring, index)

    Total { weight: ring[index].weight_mg, hoppers: u64(1) << index }
  }

  fn weight_mg(self) -> Int { @weight }

  fn plus(self, other: Total) -> Total {
    Total { weight: @weight + other.weight, hoppers: @hoppers | other.hoppers }
  }

  fn merged_with(self, other: Total) -> Total {
    Total { weight: @weight, hoppers: @hoppers | other.hoppers }
  }

  spec fn is_true_to(self, ring: [Hopper], from: Int, to: Int) -> Bool {
    can_make_with_each(ring, @hoppers, from, to, @weight)
  }

  spec fn stands_for(self, ring: [Hopper], gates: u64, from: Int, to: Int) -> Bool {
    @weight == weight_in(ring, gates, from, to) and every i in 0..64 {
      if from <= i < to and has_bit(gates, i) { has_bit(@hoppers, i) }
    }
  }
}

// What each half of a ring can make. It's listed once, and can then be asked about many weights.
pub type Reach { lefts: List<Total>, rights: List<Total> }
  claim is_rising(@lefts), is_rising(@rights)

// Whether the lists put this hopper in some combination whose weight is in low..=high.
pub spec fn Reach.finds(self, hopper: Int, low: Int, high: Int) -> Bool {
  is_paired(hopper, @lefts, @rights, low, high) or is_paired(hopper, @rights, @lefts, low, high)
}

pub spec fn Reach.is_right_for(self, ring: [Hopper], low: Int, high: Int) -> Bool {
  every hopper in 0..64 {
    @finds(hopper, low, high) == has_a_bag_with(ring, hopper, low, high)
  }
}

// Covers the combinations of ready hoppers that weigh up to `max_weight`.
pub fn Reach.new(ring: [Hopper], max_weight: i32) -> Reach {
  require ring.size <= max_hoppers, max_weight >= 0
  claim every low: Int {
    every high: Int {
      if high <= max_weight { result.is_right_for(ring, low, high) }
    }
  }

  middle = ring.size / 2
  reach = Reach {
    lefts: list_weights<Total>(ring, 0, middle, max_weight),
    rights: list_weights<Total>(ring, middle, ring.size, max_weight),
  }

  prove every low: Int {
    every high: Int {
      if high <= max_weight { reach.is_right_for(ring, low, high) }
    }
  } by {
    prove every hopper in 0..64 {
      reach.finds(hopper, low, high) == has_a_bag_with(ring, hopper, low, high)
    } by {
      halves_find_all(reach, ring, middle, max_weight, hopper, low, high)
    }
  }

  reach
}

// Returns a bit for each hopper that's in some combination whose weight is in low..=high.
pub fn Reach.hoppers_between(self, low: Int, high: Int) -> u64 {
  claim every hopper in 0..64 { has_bit(result, hopper) == @finds(hopper, low, high) }

  paired_hoppers(@lefts, @rights, low, high) | paired_hoppers(@rights, @lefts, low, high)
}

// Gathers the hoppers of each total that one of the `others` brings into low..=high. A heavier
// total needs a lighter partner, so one pass up the totals and down the others is enough.
fn paired_hoppers(own: [Total], others: [Total], low: Int, high: Int) -> u64 {
  proved require is_rising(own), is_rising(others)
  claim every i in 0..64 { has_bit(result, i) == is_paired(i, own, others, low, high) }

  var hoppers: u64 = 0, lightest = others.size
  for at, total in own {
    invariant every i in 0..64 {
      has_bit(hoppers, i) == is_paired(i, own[..at], others, low, high)
    }

    invariant if at < own.size and lightest < others.size {
      own[at].weight + others[lightest].weight >= low
    }

    weight = Int(total.weight)
    while lightest > 0 and weight + others[lightest - 1].weight >= low { lightest -= 1 }
    prove has_partner(total, others, low, high)
      == (lightest < others.size and weight + others[lightest].weight <= high)
    if lightest < others.size and weight + others[lightest].weight <= high {
      hoppers |= total.hoppers
    }
  }

  hoppers
}
