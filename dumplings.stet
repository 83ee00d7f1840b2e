// Chooses which hoppers of frozen dumplings to open, so that a bag reaches its weight with the
// least giveaway, even if one of them has to be emptied, and which to top up when nothing fits.

import ./hopper {
  Hopper, bag_urgency, longer_wait_is_more_urgent, max_hoppers, oldest_load_is_more_urgent,
}
import ./reach { Reach }
import ./rules {
  are_good_limits, bag_weight, has_a_bag, has_a_bag_with, has_oldest_load, has_waited_longer,
  is_allowed, is_good_request, is_good_ring, may_open, may_top_up, top_up_helps, top_up_score,
  topped_up_weight,
}
import ./search

part proofs/dumplings

// A bag may weigh from `label_mg` to `max_mg` milligrams, including both.
pub data BagLimits { label_mg: i32, max_mg: i32 }

fn BagLimits.are_good(self) -> Bool { 0 < @label_mg <= @max_mg }

pub data Bag {
  // The hoppers to open. Bit i stands for hopper i.
  gates: u64,
  // How far over the label weight the bag should be, in milligrams.
  excess_mg: i32,
}

// Why the gates have to stay shut.
pub type NoBag =
  // No combination of the hoppers in service makes an allowed weight. For `pick_emptying`, none
  // that holds the named load does.
  | nothing_fits
  // The label weight isn't above zero, or is above the maximum.
  | bad_limits
  // There are more than `max_hoppers`.
  | too_many_hoppers
  // The hopper to empty isn't in the ring. Only `pick_emptying` says this.
  | no_such_hopper
  // The hopper to empty is out of service, whether it's loaded or not. Only `pick_emptying` says
  // this.
  | out_of_service

// Chooses the hoppers that fill a bag with the least giveaway. If several combinations tie, it
// takes the one with the oldest load, then the second oldest, and so on.
export fn pick(ring: [Hopper], limits: BagLimits) -> Bag fails NoBag uses nothing {
  spec label = limits.label_mg
  spec most = limits.max_mg
  spec is_sensible = is_good_request(ring, label, most)

  // No bag is under the label weight, or over the maximum.
  claim if succeeds { label <= bag_weight(ring, result.gates) <= most }

  // A hopper that's out of service is never opened.
  claim if succeeds { may_open(ring, result.gates) }

  // No other allowed combination would have given away less.
  claim if succeeds {
    every other: u64 {
      if is_allowed(ring, other, label, most) {
        bag_weight(ring, result.gates) <= bag_weight(ring, other)
      }
    }
  }

  // When two tie, the dumplings that have waited longest go first.
  claim if succeeds {
    every other: u64 {
      if may_open(ring, other) and bag_weight(ring, other) == bag_weight(ring, result.gates) {
        not has_waited_longer(ring, other, result.gates)
      }
    }
  }

  // No load that's older than all those in the bag could have gone into one just as light. This
  // follows from the claim above. It's here because it doesn't use `has_waited_longer`, and so
  // would catch a slip in that.
  claim if succeeds {
    every other: u64 {
      if may_open(ring, other) and has_oldest_load(ring, other, result.gates) {
        bag_weight(ring, other) != bag_weight(ring, result.gates)
      }
    }
  }

  // It refuses a ring that's too large, and then bad limits.
  claim (fails :too_many_hoppers) == (not is_good_ring(ring))
  claim (fails :bad_limits) == (is_good_ring(ring) and not are_good_limits(label, most))

  // It's given no hopper to empty, so it never blames one.
  claim not (fails :no_such_hopper) and not (fails :out_of_service)

  // In every other case it picks a bag if one fits, and otherwise says so.
  claim succeeds == (is_sensible and has_a_bag(ring, label, most))
  claim (fails :nothing_fits) == (is_sensible and not has_a_bag(ring, label, most))

  // The excess is what the opened hoppers weigh, less the label weight.
  claim if succeeds { result.excess_mg == bag_weight(ring, result.gates) - label }

  claim never panics
  claim terminates

  if ring.size > max_hoppers { fail :too_many_hoppers }
  if not limits.are_good() { fail :bad_limits }

  best = search.best_between(ring, limits.label_mg, limits.max_mg) else fail :nothing_fits
  prove every other: u64 {
    if has_waited_longer(ring, other, best.gates) or has_oldest_load(ring, other, best.gates) {
      bag_urgency(ring, other) > best.urgency
    }
  } by {
    longer_wait_is_more_urgent(ring, other, best.gates)
    oldest_load_is_more_urgent(ring, other, best.gates)
  }

  Bag { gates: best.gates, excess_mg: i32(best.weight - limits.label_mg) }
}

// Chooses as `pick` does, but only among the bags that hold this hopper's load, so that the hopper
// can be cleaned. Hoppers count from 0. One that's out of service is refused, and nothing fits for
// any other that's empty.
export fn pick_emptying(ring: [Hopper], limits: BagLimits, hopper: Int) -> Bag fails NoBag
    uses nothing {
  spec label = limits.label_mg
  spec most = limits.max_mg
  spec is_sensible = is_good_request(ring, label, most) and 0 <= hopper < ring.size

  // The bag holds the named hopper's load, and is within the limits.
  claim if succeeds {
    0 <= hopper < ring.size
      and has_bit(result.gates, hopper)
      and label <= bag_weight(ring, result.gates) <= most
  }

  // A hopper that's out of service, or empty, is never opened, even if it's the named one.
  claim if succeeds { may_open(ring, result.gates) }

  // No other bag with that load would have given away less.
  claim if succeeds {
    every other: u64 {
      if is_allowed(ring, other, label, most) and has_bit(other, hopper) {
        bag_weight(ring, result.gates) <= bag_weight(ring, other)
      }
    }
  }

  // When two such bags tie, the dumplings that have waited longest go first.
  claim if succeeds {
    every other: u64 {
      if may_open(ring, other)
          and has_bit(other, hopper)
          and bag_weight(ring, other) == bag_weight(ring, result.gates) {
        not has_waited_longer(ring, other, result.gates)
      }
    }
  }

  // The excess is what the opened hoppers weigh, less the label weight.
  claim if succeeds { result.excess_mg == bag_weight(ring, result.gates) - label }

  // It refuses what a pick refuses, and then a number that isn't in the ring.
  claim (fails :too_many_hoppers) == (not is_good_ring(ring))
  claim (fails :bad_limits) == (is_good_ring(ring) and not are_good_limits(label, most))
  claim (fails :no_such_hopper)
    == (is_good_request(ring, label, most) and not 0 <= hopper < ring.size)

  // Next it says so if the hopper is out of service, whatever it holds.
  claim (fails :out_of_service) == (is_sensible and not ring[hopper].is_in_service)

  // In every other case it picks a bag if one with that load fits, and otherwise says so.
  claim succeeds == (is_sensible and has_a_bag_with(ring, hopper, label, most))
  claim (fails :nothing_fits)
    == (is_sensible
      and ring[hopper].is_in_service
      and not has_a_bag_with(ring, hopper, label, most))

  claim never panics
  claim terminates

  if ring.size > max_hoppers { fail :too_many_hoppers }
  if not limits.are_good() { fail :bad_limits }
  if not 0 <= hopper < ring.size { fail :no_such_hopper }
  if not ring[hopper].is_in_service { fail :out_of_service }

  best = search.best_with(ring, hopper, limits.label_mg, limits.max_mg) else fail :nothing_fits
  prove every other: u64 {
    if has_waited_longer(ring, other, best.gates) { bag_urgency(ring, other) > best.urgency }
  } by {
    longer_wait_is_more_urgent(ring, other, best.gates)
  }

  Bag { gates: best.gates, excess_mg: i32(best.weight - limits.label_mg) }
}

// The most sample weights that one request for advice may have.
export const max_samples = 16

pub data TopUp {
  // The hopper that should get one more dumpling, counting from 0.
  hopper: u8,
  // How many of the samples would then make a bag. It's at least 1.
  score: u8,
}

// Why no hopper is named.
pub type NoTopUp =
  // No sample would make a bag, whichever hopper it was added to.
  | nothing_helps
  // A bag fits as the ring stands.
  | already_fits
  // The label weight isn't above zero, or is above the maximum.
  | bad_limits
  // There are more than `max_hoppers`.
  | too_many_hoppers
  // There are no samples, or more than `max_samples`, or one isn't above zero.
  | bad_samples

// Says which hopper to give one more dumpling when nothing fits. Each sample is a weight that the
// dumpling might have, and the hopper that would make a bag for the most samples is named. If
// several tie, it's the one that has waited longest, and then the one with the lowest number.
export fn advise(ring: [Hopper], limits: BagLimits, samples_mg: [i32]) -> TopUp fails NoTopUp
    uses nothing {
  spec label = limits.label_mg
  spec most = limits.max_mg
  spec has_good_samples = 1 <= samples_mg.size <= 16 and every sample in samples_mg { sample > 0 }
  spec is_sensible = is_good_request(ring, label, most) and has_good_samples

  // It never names a hopper that's empty or out of service.
  claim if succeeds { may_top_up(ring, result.hopper) }

  // The score is the number of samples that would make a bag in that hopper, and some would.
  claim if succeeds {
    result.score == top_up_score(ring, result.hopper, samples_mg, label, most) and result.score > 0
  }

  // No other hopper would have made a bag for more of the samples.
  claim if succeeds {
    every other in 0..ring.size {
      if may_top_up(ring, other) {
        top_up_score(ring, other, samples_mg, label, most) <= result.score
      }
    }
  }

  // On a tie it's the load that has waited longest, and then the lowest hopper number.
  claim if succeeds {
    every other in 0..ring.size {
      if may_top_up(ring, other)
          and top_up_score(ring, other, samples_mg, label, most) == result.score {
        ring[other].waited_ms < ring[result.hopper].waited_ms
          or (ring[other].waited_ms == ring[result.hopper].waited_ms and other >= result.hopper)
      }
    }
  }

  // It says that no top-up helps only when none does.
  claim if fails :nothing_helps {
    every hopper in 0..ring.size {
      every sample in samples_mg { not top_up_helps(ring, hopper, sample, label, most) }
    }
  }

  // It refuses what a pick refuses, and then bad samples. Next it says if a bag already fits.
  claim (fails :too_many_hoppers) == (not is_good_ring(ring))
  claim (fails :bad_limits) == (is_good_ring(ring) and not are_good_limits(label, most))
  claim (fails :bad_samples) == (is_good_request(ring, label, most) and not has_good_samples)
  claim (fails :already_fits) == (is_sensible and has_a_bag(ring, label, most))

  // In every other case it answers, and gives no other reason, which would stop the line.
  claim (succeeds or fails :nothing_helps) == (is_sensible and not has_a_bag(ring, label, most))

  claim never panics
  claim terminates

  if ring.size > max_hoppers { fail :too_many_hoppers }
  if not limits.are_good() { fail :bad_limits }
  if not 1 <= samples_mg.size <= max_samples or samples_mg.any(sample => sample <= 0) {
    fail :bad_samples
  }

  reach = Reach(ring, limits.max_mg)
  fitting = reach.hoppers_between(limits.label_mg, limits.max_mg)
  proof a_bag_has_a_hopper(ring, fitting, label, most)
  if fitting != 0 { fail :already_fits }

  // Nothing fits yet, so a bag would have to hold the new dumpling. It helps in any hopper that's
  // part of a combination which is short by that much.
  helpful = samples_mg.map(sample => {
    reach.hoppers_between(Int(limits.label_mg) - sample, Int(limits.max_mg) - sample)
  })

  prove every k in 0..samples_mg.size {
    every hopper in 0..64 {
      has_bit(helpful[k], hopper) == top_up_helps(ring, hopper, samples_mg[k], label, most)
    }
  } by {
    prove reach.is_right_for(ring, label - samples_mg[k], most - samples_mg[k])
  }

  prove every hopper in 0..ring.size {
    times_named(helpful, hopper) == top_up_score(ring, hopper, samples_mg, label, most)
  }

  prove every hopper in 0..ring.size {
    if not may_top_up(ring, hopper) { top_up_score(ring, hopper, samples_mg, label, most) == 0 }
  }

  best_top_up(ring, helpful) else fail :nothing_helps
}

// `helpful` has a set of hoppers for each sample. Returns none if they're all empty.
fn best_top_up(ring: [Hopper], helpful: [u64]) -> TopUp? {
  require ring.size <= max_hoppers, helpful.size <= max_samples
  claim if result is some(top_up) {
    top_up.hopper < ring.size
      and top_up.score == times_named(helpful, top_up.hopper)
      and top_up.score > 0
      and every other in 0..ring.size { is_no_better(ring, helpful, other, top_up.hopper) }
  } else {
    every other in 0..ring.size { times_named(helpful, other) == 0 }
  }

  var best = 0, best_score = 0
  for index, hopper in ring {
    invariant 0 <= best <= index and (best < ring.size or ring.size == 0)
    invariant best_score == if index == 0 { 0 } else { times_named(helpful, best) }
    invariant every other in 0..index { is_no_better(ring, helpful, other, best) }

    score = helpful.count(hoppers => (hoppers >> index) & 1 == 1)
    if score > best_score or (score == best_score and hopper.waited_ms > ring[best].waited_ms) {
      best = index
      best_score = score
    }
  }

  if best_score == 0 { return none }
  TopUp { hopper: u8(best), score: u8(best_score) }
}
