// Why counting the hoppers that are short by each sample gives the scores that the rules define.

part of dumplings

spec fn times_named(helpful: [u64], hopper: Int) -> Int {
  helpful.count(hoppers => has_bit(hoppers, hopper))
}

spec fn is_no_better(ring: [Hopper], helpful: [u64], other: Int, best: Int) -> Bool {
  0 <= other < ring.size
    and 0 <= best < ring.size
    and times_named(helpful, other) <= times_named(helpful, best)
    and (times_named(helpful, other) < times_named(helpful, best)
      or ring[other].waited_ms < ring[best].waited_ms
      or (ring[other].waited_ms == ring[best].waited_ms and other >= best))
}

proof fn a_bag_has_a_hopper(ring: [Hopper], fitting: u64, label: Int, most: Int) {
  require label > 0, ring.size <= 64
  require every hopper in 0..64 {
    has_bit(fitting, hopper) == is_in_some(ring, hopper, label, most)
  }

  claim (fitting != 0) == has_a_bag(ring, label, most)
  prove every gates: u64 {
    if is_allowed(ring, gates, label, most) {
      any hopper in 0..64 { has_bit(gates, hopper) }
    }
  }

  prove (fitting != 0) == any hopper in 0..64 { has_bit(fitting, hopper) }
}

proof fn helps_if_short(ring: [Hopper], hopper: Int, sample: Int, label: Int, most: Int) {
  require 0 <= hopper < 64, not has_a_bag(ring, label, most)
  claim top_up_helps(ring, hopper, sample, label, most)
    == is_in_some(ring, hopper, label - sample, most - sample)
  prove every gates: u64 {
    (may_open(ring, gates) and label <= topped_up_weight(ring, gates, hopper, sample) <= most)
      == (is_allowed(ring, gates, label - sample, most - sample) and has_bit(gates, hopper))
  } by {
    prove not is_allowed(ring, gates, label, most)
  }
}

proof fn counts_agree(
  ring: [Hopper],
  hopper: Int,
  helpful: [u64],
  samples: [i32],
  label: Int,
  most: Int,
) {
  require 0 <= hopper < 64, helpful.size == samples.size
  require every k in 0..samples.size {
    has_bit(helpful[k], hopper) == top_up_helps(ring, hopper, samples[k], label, most)
  }

  claim times_named(helpful, hopper) == top_up_score(ring, hopper, samples, label, most)
}

proof fn idle_hopper_scores_nothing(
  ring: [Hopper],
  hopper: Int,
  samples: [i32],
  label: Int,
  most: Int,
) {
  require 0 <= hopper < 64, not has_a_bag(ring, label, most), not may_top_up(ring, hopper)
  claim top_up_score(ring, hopper, samples, label, most) == 0
  prove every sample in samples { not top_up_helps(ring, hopper, sample, label, most) } by {
    helps_if_short(ring, hopper, sample, label, most)
  }
}
