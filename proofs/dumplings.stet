// The terms and lemmas that the proof of `advise` needs.

part of dumplings

spec fn times_named(helpful: [u64], hopper: Int) -> Int {
  helpful.count(hoppers => has_bit(hoppers, hopper))
}

spec fn is_no_better(ring: [Hopper], helpful: [u64], other: Int, best: Int) -> Bool {
  0 <= other < ring.size
    and 0 <= best < ring.size
    and times_named(helpful, other) <= times_named(helpful, best)
    and (times_named(helpful, other) < times_named(helpful, best)
      or ring[other].waited_ms < ring[best].waited_ms
      or (ring[other].waited_ms == ring[best].waited_ms and other >= best))
}

proof fn a_bag_has_a_hopper(ring: [Hopper], fitting: u64, label: Int, most: Int) {
  require label > 0, ring.size <= 64
  require every hopper in 0..64 {
    has_bit(fitting, hopper) == has_a_bag_with(ring, hopper, label, most)
  }

  claim (fitting != 0) == has_a_bag(ring, label, most)
}
