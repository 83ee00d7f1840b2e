// Finds every hopper that can be part of a given weight, by meeting in the middle. The picker's
// search can't say, since it keeps only one of the combinations that weigh the same.

import ./hopper { Hopper, max_hoppers }

// A weight that some combinations make. Bit i of `hoppers` says that hopper i is in any of them.
data Total { weight: Int = 0, hoppers: u64 = 0 }

// What each half of a ring can make. It's listed once, and can then be asked about many weights.
pub type Reach { lefts: List<Total>, rights: List<Total> }

// Covers the combinations of ready hoppers that weigh up to `max_weight`.
pub fn Reach.new(ring: [Hopper], max_weight: i32) -> Reach {
  require ring.size <= max_hoppers, max_weight >= 0

  middle = ring.size / 2
  Reach {
    lefts: totals(ring, 0, middle, max_weight),
    rights: totals(ring, middle, ring.size, max_weight),
  }
}

// Returns a bit for each hopper that's in some combination whose weight is in low..=high.
pub fn Reach.hoppers_between(self, low: Int, high: Int) -> u64 {
  paired_hoppers(@lefts, @rights, low, high) | paired_hoppers(@rights, @lefts, low, high)
}

// Gathers the hoppers of each total that one of the `others` brings into low..=high. A heavier
// total needs a lighter partner, so one pass up the totals and down the others is enough.
fn paired_hoppers(own: [Total], others: [Total], low: Int, high: Int) -> u64 {
  var hoppers: u64 = 0, lightest = others.size
  for total in own {
    while lightest > 0 and total.weight + others[lightest - 1].weight >= low { lightest -= 1 }
    if lightest < others.size and total.weight + others[lightest].weight <= high {
      hoppers |= total.hoppers
    }
  }

  hoppers
}

// Lists each weight up to `max_weight` that the hoppers in from..to can make, lightest first.
fn totals(ring: [Hopper], from: Size, to: Size, max_weight: i32) -> List<Total> {
  require from <= to <= ring.size <= max_hoppers, max_weight >= 0

  var found: List<Total> = [Total {}]
  for index in from..to {
    if ring[index].is_ready() {
      load = Total { weight: ring[index].weight_mg, hoppers: u64(1) << index }
      found = with_and_without(found, load, max_weight)
    }
  }

  found
}

// Merges `found` with a copy of it that has `load` added to each. Where both have a weight, it gets
// the hoppers of both.
fn with_and_without(found: [Total], load: Total, max_weight: i32) -> List<Total> {
  var merged = List<Total>(), next = 0
  merged.reserve(2 * found.size)
  for base in found {
    weight = base.weight + load.weight
    if weight > max_weight { break }

    while next < found.size and found[next].weight < weight {
      merged.push(found[next])
      next += 1
    }

    var hoppers = base.hoppers | load.hoppers
    if next < found.size and found[next].weight == weight {
      hoppers |= found[next].hoppers
      next += 1
    }

    merged.push(Total { weight, hoppers })
  }

  merged.extend(found[next..])
  merged
}
