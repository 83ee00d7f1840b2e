// Searches combinations of hoppers by meeting in the middle.

import ./hopper { Hopper, bag_urgency, max_hoppers, score, urgency, urgency_is_bounded }
import ./rules { bag_weight, is_allowed, may_open }

part proofs/search

// Some hoppers, and what they hold together. Bit i of `gates` stands for hopper i.
pub data Combination { gates: u64 = 0, weight: Int = 0, urgency: Int = 0 }

fn Combination.plus(self, other: Combination) -> Combination {
  Combination {
    gates: @gates | other.gates,
    weight: @weight + other.weight,
    urgency: @urgency + other.urgency,
  }
}

fn Combination.beats(self, other: Combination) -> Bool {
  @weight < other.weight or (@weight == other.weight and @urgency > other.urgency)
}

// Returns the lightest combination of ready hoppers whose weight is in min_weight..=max_weight,
// and the most urgent of those that tie. If min_weight isn't above zero, that's the empty one.
pub fn best_between(ring: [Hopper], min_weight: i32, max_weight: i32) -> Combination? {
  require ring.size <= max_hoppers, max_weight >= 0
  claim if result is some(best) {
    may_open(ring, best.gates)
      and best.weight == bag_weight(ring, best.gates)
      and best.urgency == bag_urgency(ring, best.gates)
      and min_weight <= best.weight <= max_weight
  }

  claim every gates: u64 {
    if is_allowed(ring, gates, min_weight, max_weight) {
      is_no_worse(result, bag_weight(ring, gates), bag_urgency(ring, gates))
    }
  }

  middle = ring.size / 2
  lefts = combinations(ring, 0, middle, max_weight)
  rights = combinations(ring, middle, ring.size, max_weight)
  best = best_pair(lefts, rights, min_weight, max_weight)
  prove every gates: u64 {
    if is_allowed(ring, gates, min_weight, max_weight) {
      is_no_worse(best, bag_weight(ring, gates), bag_urgency(ring, gates))
    }
  } by {
    halves_add_up(ring, gates, middle)
  }

  best
}

// The same, among the combinations that open this hopper. Its load adds as much weight and urgency
// to each of them, so the best is that load and the best of the rest.
pub fn best_with(ring: [Hopper], hopper: Size, min_weight: i32, max_weight: i32) -> Combination? {
  require hopper < ring.size <= max_hoppers, min_weight > 0
  claim if result is some(best) {
    may_open(ring, best.gates)
      and has_bit(best.gates, hopper)
      and best.weight == bag_weight(ring, best.gates)
      and best.urgency == bag_urgency(ring, best.gates)
      and min_weight <= best.weight <= max_weight
  }

  claim every gates: u64 {
    if is_allowed(ring, gates, min_weight, max_weight) and has_bit(gates, hopper) {
      is_no_worse(result, bag_weight(ring, gates), bag_urgency(ring, gates))
    }
  }

  weight = ring[hopper].weight_mg
  if not ring[hopper].is_ready() or weight > max_weight { return none }

  var others = copy ring
  others[hopper].is_in_service = false
  rest = best_between(others, min_weight - weight, max_weight - weight)
  prove every gates: u64 {
    if is_allowed(ring, gates, min_weight, max_weight) and has_bit(gates, hopper) {
      is_no_worse(
        rest,
        bag_weight(ring, gates) - weight,
        bag_urgency(ring, gates) - score(ring, ring[hopper].waited_ms),
      )
    }
  } by {
    load_adds_up(ring, others, hopper, gates, gates & ~(u64(1) << hopper))
    prove is_allowed(others, gates & ~(u64(1) << hopper), min_weight - weight, max_weight - weight)
  }

  best_rest = try rest
  best = best_rest.plus(only_load(ring, hopper))
  proof load_adds_up(ring, others, hopper, best.gates, best_rest.gates)
  best
}

fn only_load(ring: [Hopper], index: Size) -> Combination {
  require index < ring.size <= max_hoppers

  Combination {
    gates: u64(1) << index,
    weight: ring[index].weight_mg,
    urgency: urgency(ring, ring[index].waited_ms),
  }
}

// Pairs each left with the lightest right that brings it up to `min_weight`. A heavier left needs
// a lighter right, so one pass up the lefts and down the rights is enough.
fn best_pair(
  lefts: [Combination],
  rights: [Combination],
  min_weight: i32,
  max_weight: i32,
) -> Combination? {
  proved require is_rising(lefts), is_rising(rights)
  proved require lefts.all(is_small), rights.all(is_small)
  claim if result is some(best) {
    min_weight <= best.weight <= max_weight and is_pair_from(best, lefts, rights)
  }

  claim every left in lefts {
    beats_pairs_with(result, left, rights, min_weight, max_weight)
  }

  var best: Combination? = none, lightest = rights.size
  for at, left in lefts {
    // No pair with an earlier left is better than the best so far.
    invariant every i in 0..at {
      beats_pairs_with(best, lefts[i], rights, min_weight, max_weight)
    }

    invariant if at < lefts.size and lightest < rights.size {
      lefts[at].weight + rights[lightest].weight >= min_weight
    }

    while lightest > 0 and left.weight + rights[lightest - 1].weight >= min_weight { lightest -= 1 }
    if lightest == rights.size { continue }

    pair = left.plus(rights[lightest])
    if pair.weight > max_weight { continue }
    if best is some(so_far) and not pair.beats(so_far) { continue }
    best = pair
  }

  best
}

// Lists each weight up to `max_weight` that the hoppers in from..to can make, lightest first, with
// the most urgent combination that makes it. The first is the empty combination.
fn combinations(ring: [Hopper], from: Size, to: Size, max_weight: i32) -> List<Combination> {
  require from <= to <= ring.size <= max_hoppers, max_weight >= 0
  claim every one in result { is_true_to(ring, one, from, to) }
  claim is_rising(result)
  claim is_complete(result, ring, from, to, max_weight)

  var found: List<Combination> = [Combination {}]
  for index in from..to {
    invariant every one in found { is_true_to(ring, one, from, index) }
    invariant is_complete(found, ring, from, index, max_weight)

    if ring[index].is_ready() {
      load = only_load(ring, index)
      proof one_gate(ring, index)
      merged = with_and_without(found, load, max_weight)
      proof merging_stays_complete(merged, found, load, ring, from, index, max_weight)
      found = merged
    }
  }

  found
}

// Merges `found` with a copy of it that has `load` added to each. Both are in order of weight, so
// nothing ever has to be sorted.
fn with_and_without(found: [Combination], load: Combination, max_weight: i32) -> List<Combination> {
  proved require is_rising(found), load.weight > 0
  proved require found.all(is_small), is_small(load)
  claim is_rising(result)
  claim every one in result { comes_from(one, found, load) }
  claim keeps_both(result, found, load, max_weight)

  var merged = List<Combination>(), next = 0
  merged.reserve(2 * found.size)
  for at, base in found {
    // Nothing that's been passed is lost, either without the load or with it.
    invariant every i in 0..next { covers(merged, found[i].weight, found[i].urgency) }

    invariant every one in merged {
      (next >= found.size or one.weight < found[next].weight)
        and (at >= found.size or one.weight < found[at].weight + load.weight)
    }

    heavier = base.plus(load)
    if heavier.weight > max_weight { break }

    while next < found.size and found[next].weight < heavier.weight {
      invariant every i in 0..next { covers(merged, found[i].weight, found[i].urgency) }

      // Copying the lighter combinations across loses none of those that have the load.
      invariant every i in 0..at {
        covers(merged, found[i].weight + load.weight, found[i].urgency + load.urgency)
      }

      // It keeps the order too.
      invariant is_rising(merged)

      merged.push(found[next])
      next += 1
    }

    if next < found.size and found[next].weight == heavier.weight {
      merged.push(if heavier.beats(found[next]) { heavier } else { found[next] })
      next += 1
    } else {
      merged.push(heavier)
    }
  }

  merged.extend(found[next..])
  merged
}
