// Lists the weights that each half of a ring can make. Both search.stet and reach.stet meet in the
// middle of these lists, and they differ in what they remember about a weight.

import ./hopper { Hopper, max_hoppers }
import ./rules { bag_weight, may_open }

part proofs/halves

// What a list remembers about the combinations of hoppers that make one weight. The lemmas in
// proofs/halves.stet say what these members have to do, and are proved for each kind of entry.
pub trait Entry: Plain {
  // The entry for opening no hoppers.
  empty() -> Self

  // The entry for opening just this hopper.
  only_load(ring: [Hopper], index: Size) -> Self
    require index < ring.size <= max_hoppers

  weight_mg(self) -> Int

  // The entry for opening the hoppers of both, which have none in common.
  plus(self, other: Self) -> Self

  // The one entry that's kept in place of two that weigh the same.
  merged_with(self, other: Self) -> Self

  // All that the entry says is true of the ready hoppers in from..to.
  spec is_true_to(self, ring: [Hopper], from: Int, to: Int) -> Bool

  // The entry loses nothing that matters about the hoppers that `gates` opens in from..to.
  spec stands_for(self, ring: [Hopper], gates: u64, from: Int, to: Int) -> Bool
}

// Lists each weight up to `max_weight` that the hoppers in from..to can make, lightest first.
pub fn list_weights<T: Entry>(ring: [Hopper], from: Size, to: Size, max_weight: i32) -> List<T> {
  require from <= to <= ring.size <= max_hoppers, max_weight >= 0
  claim is_rising(result)
  claim every one in result { one.is_true_to(ring, from, to) }
  claim is_complete(result, ring, from, to, max_weight)

  var found: List<T> = [T.empty()]
  for index in from..to {
    invariant is_rising(found)
    invariant every one in found { one.is_true_to(ring, from, index) }
    invariant is_complete(found, ring, from, index, max_weight)

    if ring[index].is_ready() {
      found = with_and_without(found, ring, from, index, max_weight)
    }
  }

  found
}

// Merges `found` with a copy of it that has this hopper's load added to each. Both are in order of
// weight, so nothing ever has to be sorted.
fn with_and_without<T: Entry>(
  found: [T],
  ring: [Hopper],
  from: Size,
  index: Size,
  max_weight: i32,
) -> List<T> {
  proved require from <= index < ring.size <= max_hoppers, ring[index].is_ready()
  proved require is_rising(found), every one in found { one.is_true_to(ring, from, index) }
  claim is_rising(result)
  claim every one in result { one.is_true_to(ring, from, index + 1) }
  claim every base in found {
    keeps(result, base, ring, from, index, false)
      and (base.weight_mg() + ring[index].weight_mg > max_weight
        or keeps(result, base, ring, from, index, true))
  }

  load = T.only_load(ring, index)
  room = max_weight - load.weight_mg()
  prove every base in found {
    base.is_true_to(ring, from, index + 1) and follows(base, base, ring, from, index, false)
  } by {
    leaving_the_load(base, ring, from, index)
  }

  var merged = List<T>(), next = 0
  merged.reserve(2 * found.size)
  for at, base in found {
    invariant is_rising(merged)
    invariant every one in merged { one.is_true_to(ring, from, index + 1) }

    // Nothing that's been passed is lost, either without the load or with it.
    invariant every i in 0..next { keeps(merged, found[i], ring, from, index, false) }
    invariant every i in 0..at { keeps(merged, found[i], ring, from, index, true) }

    // All that's still to come is heavier.
    invariant every one in merged {
      (next >= found.size or one.weight_mg() < found[next].weight_mg())
        and (at >= found.size or one.weight_mg() < found[at].weight_mg() + load.weight_mg())
    }

    if base.weight_mg() > room { break }
    heavier = base.plus(load)
    proof adding_the_load(base, ring, from, index)

    while next < found.size and found[next].weight_mg() < heavier.weight_mg() {
      invariant is_rising(merged)
      invariant every one in merged { one.is_true_to(ring, from, index + 1) }
      invariant every i in 0..next { keeps(merged, found[i], ring, from, index, false) }
      invariant every i in 0..at { keeps(merged, found[i], ring, from, index, true) }

      merged.push(found[next])
      next += 1
    }

    if next < found.size and found[next].weight_mg() == heavier.weight_mg() {
      proof merging_loses_nothing(found[next], heavier, ring, from, index + 1)
      merged.push(found[next].merged_with(heavier))
      next += 1
    } else {
      merged.push(heavier)
    }
  }

  merged.extend(found[next..])
  merged
}
