// Searches combinations of hoppers by meeting in the middle.

import ./hopper { Hopper, max_hoppers }

// Some hoppers, and what they hold together. Bit i of `gates` stands for hopper i.
pub data Combination { gates: u64 = 0, weight: Int = 0 }

fn Combination.plus(self, other: Combination) -> Combination {
  Combination { gates: @gates | other.gates, weight: @weight + other.weight }
}

// Lists each weight up to `max_weight` that the hoppers in from..to can make, lightest first, with
// one combination that makes it. The first is the empty combination.
fn combinations(ring: [Hopper], from: Size, to: Size, max_weight: i32) -> List<Combination> {
  require from <= to <= ring.size <= max_hoppers, max_weight >= 0

  var found: List<Combination> = [Combination {}]
  for index in from..to {
    if ring[index].is_ready() {
      load = Combination { gates: u64(1) << index, weight: ring[index].weight_mg }
      found = with_and_without(found, load, max_weight)
    }
  }

  found
}

// Merges `found` with a copy of it that has `load` added to each. Both are in order of weight, so
// nothing ever has to be sorted.
fn with_and_without(found: [Combination], load: Combination, max_weight: i32) -> List<Combination> {
  var merged = List<Combination>(), next = 0
  merged.reserve(2 * found.size)
  for base in found {
    heavier = base.plus(load)
    if heavier.weight > max_weight { break }

    while next < found.size and found[next].weight < heavier.weight {
      merged.push(found[next])
      next += 1
    }

    if next < found.size and found[next].weight == heavier.weight {
      merged.push(found[next])
      next += 1
    } else {
      merged.push(heavier)
    }
  }

  merged.extend(found[next..])
  merged
}
