// Finds the best combination of hoppers for a bag, by meeting in the middle.

import ./halves {
  Entry, gates_add_up, halves_add_up, is_rising, list_weights, makes, one_gate, weight_in,
}
import ./hopper { Hopper, bag_urgency, max_hoppers, load_urgency, urgency, urgency_is_bounded }
import ./rules { bag_weight, is_allowed, may_open }

part proofs/search

// Some hoppers, and what they hold together. Bit i of `gates` stands for hopper i.
pub data Combination { gates: u64 = 0, weight: Int = 0, urgency: Int = 0 }

// Of the combinations that weigh the same, a half's list keeps just the most urgent.
Combination is Entry {
  fn empty() -> Combination { Combination {} }

  fn only_load(ring: [Hopper], index: Size) -> Combination {
    claim if ring[index].is_ready() { result.is_true_to(ring, index, index + 1) }

    proof one_gate(ring, index)
    proof one_urgency(ring, index)

    Combination {
      gates: u64(1) << index,
      weight: ring[index].weight_mg,
      urgency: urgency(ring, ring[index].waited_ms),
    }
  }

  fn weight_mg(self) -> Int { @weight }

  fn plus(self, other: Combination) -> Combination {
    claim is_sum(result, self, other)

    Combination {
      gates: @gates | other.gates,
      weight: @weight + other.weight,
      urgency: @urgency + other.urgency,
    }
  }

  fn merged_with(self, other: Combination) -> Combination {
    if other.beats(self) { other } else { self }
  }

  spec fn is_true_to(self, ring: [Hopper], from: Int, to: Int) -> Bool {
    makes(ring, @gates, from, to, @weight) and @urgency == bag_urgency(ring, @gates)
  }

  spec fn stands_for(self, ring: [Hopper], gates: u64, from: Int, to: Int) -> Bool {
    @weight == weight_in(ring, gates, from, to) and @urgency >= urgency_in(ring, gates, from, to)
  }
}

fn Combination.beats(self, other: Combination) -> Bool {
  @weight < other.weight or (@weight == other.weight and @urgency > other.urgency)
}

// Returns the lightest combination of ready hoppers whose weight is in min_weight..=max_weight,
// and the most urgent of those that tie. If min_weight isn't above zero, that's the empty one.
pub fn best_between(ring: [Hopper], min_weight: i32, max_weight: i32) -> Combination? {
  require ring.size <= max_hoppers, max_weight >= 0
  claim if result is some(best) {
    may_open(ring, best.gates)
      and best.weight == bag_weight(ring, best.gates)
      and best.urgency == bag_urgency(ring, best.gates)
      and min_weight <= best.weight <= max_weight
  }

  claim every gates: u64 {
    if is_allowed(ring, gates, min_weight, max_weight) {
      is_no_worse(result, bag_weight(ring, gates), bag_urgency(ring, gates))
    }
  }

  middle = ring.size / 2
  lefts = list_weights<Combination>(ring, 0, middle, max_weight)
  rights = list_weights<Combination>(ring, middle, ring.size, max_weight)
  prove every one in lefts { is_small(one) } by { true_is_small(ring, one, 0, middle) }
  prove every one in rights { is_small(one) } by { true_is_small(ring, one, middle, ring.size) }
  best = best_pair(lefts, rights, min_weight, max_weight)
  prove every gates: u64 {
    if is_allowed(ring, gates, min_weight, max_weight) {
      is_no_worse(best, bag_weight(ring, gates), bag_urgency(ring, gates))
    }
  } by {
    halves_add_up(ring, gates, middle)
    urgencies_add_up(ring, gates, middle)
  }

  best
}

// The same, among the combinations that open this hopper. Its load adds as much weight and urgency
// to each of them, so the best is that load and the best of the rest.
pub fn best_with(ring: [Hopper], hopper: Size, min_weight: i32, max_weight: i32) -> Combination? {
  require hopper < ring.size <= max_hoppers, min_weight > 0
  claim if result is some(best) {
    may_open(ring, best.gates)
      and has_bit(best.gates, hopper)
      and best.weight == bag_weight(ring, best.gates)
      and best.urgency == bag_urgency(ring, best.gates)
      and min_weight <= best.weight <= max_weight
  }

  claim every gates: u64 {
    if is_allowed(ring, gates, min_weight, max_weight) and has_bit(gates, hopper) {
      is_no_worse(result, bag_weight(ring, gates), bag_urgency(ring, gates))
    }
  }

  weight = ring[hopper].weight_mg
  if not ring[hopper].is_ready() or weight > max_weight { return none }

  // The rest mustn't hold this load again, and the search skips a hopper that's out of service.
  // Removing it instead would renumber the gates, and change the other loads' urgencies.
  var others = copy ring
  others[hopper].is_in_service = false
  rest = best_between(others, min_weight - weight, max_weight - weight)
  prove every gates: u64 {
    if is_allowed(ring, gates, min_weight, max_weight) and has_bit(gates, hopper) {
      is_no_worse(
        rest,
        bag_weight(ring, gates) - weight,
        bag_urgency(ring, gates) - load_urgency(ring, ring[hopper].waited_ms),
      )
    }
  } by {
    load_adds_up(ring, others, hopper, gates, gates & ~(u64(1) << hopper))
    prove is_allowed(others, gates & ~(u64(1) << hopper), min_weight - weight, max_weight - weight)
  }

  best_rest = try rest
  proof urgency_is_bounded(others, best_rest.gates)
  best = best_rest.plus(Combination.only_load(ring, hopper))
  proof load_adds_up(ring, others, hopper, best.gates, best_rest.gates)
  best
}

// Pairs each left with the lightest right that brings it up to `min_weight`. A heavier left needs
// a lighter right, so one pass up the lefts and down the rights is enough.
fn best_pair(
  lefts: [Combination],
  rights: [Combination],
  min_weight: i32,
  max_weight: i32,
) -> Combination? {
  proved require is_rising(lefts), is_rising(rights)
  proved require lefts.all(is_small), rights.all(is_small)
  claim if result is some(best) {
    min_weight <= best.weight <= max_weight and is_pair_from(best, lefts, rights)
  }

  claim every left in lefts {
    beats_pairs_with(result, left, rights, min_weight, max_weight)
  }

  var best: Combination? = none, lightest = rights.size
  for at, left in lefts {
    // No pair with an earlier left is better than the best so far.
    invariant every i in 0..at {
      beats_pairs_with(best, lefts[i], rights, min_weight, max_weight)
    }

    invariant if at < lefts.size and lightest < rights.size {
      lefts[at].weight + rights[lightest].weight >= min_weight
    }

    while lightest > 0 and left.weight + rights[lightest - 1].weight >= min_weight { lightest -= 1 }
    if lightest == rights.size { continue }

    pair = left.plus(rights[lightest])
    if pair.weight > max_weight { continue }
    if best is some(so_far) and not pair.beats(so_far) { continue }
    best = pair
  }

  best
}
