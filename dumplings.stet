// Chooses which hoppers of frozen dumplings to open, so that a bag reaches its weight with the
// least giveaway, and which to top up when nothing fits.

import ./hopper {
  Hopper, bag_urgency, longer_wait_is_more_urgent, max_hoppers, oldest_load_is_more_urgent,
}
import ./reach { Reach }
import ./rules { bag_weight, has_oldest_load, has_waited_longer, is_allowed, may_open }
import ./search

// A bag may weigh from `label_mg` to `max_mg` milligrams, including both.
pub data BagLimits { label_mg: i32, max_mg: i32 }

pub data Bag {
  // The hoppers to open. Bit i stands for hopper i.
  gates: u64,
  // How far over the label weight the bag should be, in milligrams.
  excess_mg: i32,
}

// Why the gates have to stay shut.
pub type NoBag =
  // No combination of the hoppers in service makes an allowed weight.
  | nothing_fits
  // The label weight isn't above zero, or is above the maximum.
  | bad_limits
  // There are more than `max_hoppers`.
  | too_many_hoppers

// Chooses the hoppers that fill a bag with the least giveaway. If several combinations tie, it
// takes the one with the oldest load, then the second oldest, and so on.
export fn pick(ring: [Hopper], limits: BagLimits) -> Bag fails NoBag uses nothing {
  // No bag is under the label weight, or over the maximum.
  claim if succeeds {
    limits.label_mg <= bag_weight(ring, result.gates) <= limits.max_mg
  }

  // A hopper that's out of service is never opened.
  claim if succeeds { may_open(ring, result.gates) }

  // No other allowed combination would have given away less.
  claim if succeeds {
    every other: u64 {
      if is_allowed(ring, other, limits.label_mg, limits.max_mg) {
        bag_weight(ring, result.gates) <= bag_weight(ring, other)
      }
    }
  }

  // When two tie, the dumplings that have waited longest go first.
  claim if succeeds {
    every other: u64 {
      if may_open(ring, other) and bag_weight(ring, other) == bag_weight(ring, result.gates) {
        not has_waited_longer(ring, other, result.gates)
      }
    }
  }

  // No load that's older than all those in the bag could have gone into one just as light.
  claim if succeeds {
    every other: u64 {
      if may_open(ring, other) and has_oldest_load(ring, other, result.gates) {
        bag_weight(ring, other) != bag_weight(ring, result.gates)
      }
    }
  }

  // A sensible request gets a bag, unless nothing fits.
  claim (fails :too_many_hoppers) == (ring.size > 40)
  claim (fails :bad_limits) == (ring.size <= 40 and not 0 < limits.label_mg <= limits.max_mg)
  claim if fails :nothing_fits {
    every gates: u64 { not is_allowed(ring, gates, limits.label_mg, limits.max_mg) }
  }

  // If a bag fits, one is picked, whatever refusals are added later.
  claim every gates: u64 {
    if ring.size <= 40
        and limits.label_mg > 0
        and is_allowed(ring, gates, limits.label_mg, limits.max_mg) {
      succeeds
    }
  }

  // If nothing fits, it says so, and gives no other reason, which would stop the line.
  claim if ring.size <= 40
      and 0 < limits.label_mg <= limits.max_mg
      and every gates: u64 { not is_allowed(ring, gates, limits.label_mg, limits.max_mg) } {
    fails :nothing_fits
  }

  // The excess is what the opened hoppers weigh, less the label weight.
  claim if succeeds {
    result.excess_mg == bag_weight(ring, result.gates) - limits.label_mg
  }

  claim never panics
  claim terminates

  if ring.size > max_hoppers { fail :too_many_hoppers }
  if not 0 < limits.label_mg <= limits.max_mg { fail :bad_limits }

  best = search.best_between(ring, limits.label_mg, limits.max_mg) else fail :nothing_fits
  prove every other: u64 {
    if has_waited_longer(ring, other, best.gates) or has_oldest_load(ring, other, best.gates) {
      bag_urgency(ring, other) > best.urgency
    }
  } by {
    longer_wait_is_more_urgent(ring, other, best.gates)
    oldest_load_is_more_urgent(ring, other, best.gates)
  }

  Bag { gates: best.gates, excess_mg: i32(best.weight - limits.label_mg) }
}

// The most sample weights that one request for advice may have.
export const max_samples = 16

pub data TopUp {
  // The hopper that should get one more dumpling, counting from 0.
  hopper: u8,
  // How many of the samples would then make a bag. It's at least 1.
  score: u8,
}

// Why no hopper is named.
pub type NoTopUp =
  // No sample would make a bag, whichever hopper it was added to.
  | nothing_helps
  // A bag fits as the ring stands.
  | already_fits
  // The label weight isn't above zero, or is above the maximum.
  | bad_limits
  // There are more than `max_hoppers`.
  | too_many_hoppers
  // There are no samples, or more than `max_samples`, or one isn't above zero.
  | bad_samples

// Says which hopper to give one more dumpling when nothing fits. Each sample is a weight that the
// dumpling might have, and the hopper that would make a bag for the most samples is named. If
// several tie, it's the one that has waited longest, and then the one with the lowest number.
export fn advise(ring: [Hopper], limits: BagLimits, samples_mg: [i32]) -> TopUp fails NoTopUp
    uses nothing {
  if ring.size > max_hoppers { fail :too_many_hoppers }
  if not 0 < limits.label_mg <= limits.max_mg { fail :bad_limits }
  if not 1 <= samples_mg.size <= max_samples or samples_mg.any(sample => sample <= 0) {
    fail :bad_samples
  }

  reach = Reach(ring, limits.max_mg)
  if reach.hoppers_between(limits.label_mg, limits.max_mg) != 0 { fail :already_fits }

  // Nothing fits yet, so a bag would have to hold the new dumpling. It helps in any hopper that's
  // part of a combination which is short by that much.
  helpful = samples_mg.map(sample => {
    reach.hoppers_between(Int(limits.label_mg) - sample, Int(limits.max_mg) - sample)
  })

  best_top_up(ring, helpful) else fail :nothing_helps
}

// `helpful` has a set of hoppers for each sample. Returns none if they're all empty.
fn best_top_up(ring: [Hopper], helpful: [u64]) -> TopUp? {
  require ring.size <= max_hoppers, helpful.size <= max_samples

  var best = 0, best_score = 0
  for index, hopper in ring {
    score = helpful.count(hoppers => (hoppers >> index) & 1 == 1)
    if score > best_score or (score == best_score and hopper.waited_ms > ring[best].waited_ms) {
      best = index
      best_score = score
    }
  }

  if best_score == 0 { return none }
  TopUp { hopper: u8(best), score: u8(best_score) }
}
