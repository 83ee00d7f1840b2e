import random
import ./helpers { load, ring_of }

fn between(label_mg: i32, max_mg: i32) -> BagLimits { BagLimits { label_mg, max_mg } }

test "the bag with the least giveaway is picked" {
  ring = ring_of([260, 130, 245, 128, 251])
  expect pick(ring, between(500, 520)) == Bag { gates: 0b01110, excess_mg: 3 }
}

test "a bag may weigh exactly the label or the maximum, and nothing beyond them" {
  expect pick(ring_of([250, 250]), between(500, 520)) == Bag { gates: 0b11, excess_mg: 0 }
  expect pick(ring_of([250, 270]), between(500, 520)) == Bag { gates: 0b11, excess_mg: 20 }
  expect pick(ring_of([250, each(249, 271)]), between(500, 520)) fails :nothing_fits
}

// Tries every rotation of the ring, so that no tie is settled by position.
fn expect_waits_opened(ring: [Hopper], waits: [u32]) {
  turn = each(0..ring.size)
  turned = ring[turn..] + ring[..turn]
  expect oldest_first(opened(turned, pick(turned, between(500, 520)).gates)) == waits
}

test "in a tie, one old load goes before several that add up to a longer wait" {
  expect_waits_opened([load(100, 9), load(400, 0), load(250, 8), load(250, 8)], [9, 0])
}

test "if the oldest loads tie too, the second oldest decides" {
  expect_waits_opened([load(100, 9), load(400, 1), load(200, 9), load(300, 2)], [9, 2])
}

test "two of the oldest loads go before one" {
  ring = [load(100, 9), load(400, 9), load(150, 9), load(170, 8), load(180, 8)]
  expect_waits_opened(ring, [9, 9])
}

test "if one combination runs out of loads first, the other goes" {
  expect_waits_opened([load(500, 9), load(200, 9), load(300, 0)], [9, 0])
}

test "no wait is long enough to excuse more giveaway" {
  expect_waits_opened([load(501, u32.max_value()), load(500, 0)], [0])
}

test "the oldest loads go first in a full ring where every wait differs" {
  ring = List.filled_by(40, index => load(100, u32(index * 7 % 40)))
  expect_waits_opened(ring, [39, 38, 37, 36, 35])
}

test "a hopper that's out of service stays shut, even if it would make a perfect bag" {
  var ring = ring_of([500, 510])
  ring[0].is_in_service = false
  expect pick(ring, between(500, 520)) == Bag { gates: 0b10, excess_mg: 10 }
  ring[1].is_in_service = false
  expect pick(ring, between(500, 520)) fails :nothing_fits
}

test "an empty hopper stays shut, and a reading below zero doesn't trim the excess" {
  ring = [load(0, 900), load(-5, 900), load(505)]
  expect pick(ring, between(500, 520)) == Bag { gates: 0b100, excess_mg: 5 }
}

test "nothing fits in a ring with no hoppers" {
  expect pick([], between(500, 520)) fails :nothing_fits
}

test "limits that make no sense are refused" {
  limits = each(between(0, 520), between(-1, 520), between(521, 520))
  expect pick(ring_of([520]), limits) fails :bad_limits
}

test "a ring may have 40 hoppers, and no more" {
  var ring = List.filled(40, load(600))
  ring[39] = load(500)
  expect pick(ring, between(500, 520)) == Bag { gates: 1 << 39, excess_mg: 0 }
  ring.push(load(500))
  expect pick(ring, between(500, 520)) fails :too_many_hoppers
}

test "the largest readings don't overflow" {
  most = i32.max_value()
  ring = ring_of([most - 1, most - 1, i32.min_value(), most - 1, most])
  expect pick(ring, between(most, most)) == Bag { gates: 0b10000, excess_mg: 0 }
}

// The model tries every combination, and shares no code with the search.
fn opened(ring: [Hopper], gates: u64) -> List<Hopper> {
  var hoppers = List<Hopper>()
  for index, each_hopper in ring {
    if (gates >> index) & 1 == 1 { hoppers.push(each_hopper) }
  }

  hoppers
}

fn total(hoppers: [Hopper]) -> Int { hoppers.sum(one => Int(one.weight_mg)) }

fn oldest_first(hoppers: [Hopper]) -> List<u32> {
  hoppers.map(one => one.waited_ms).sorted().reversed()
}

fn allowed_gates(ring: [Hopper], limits: BagLimits) -> List<u64> {
  List.filled_by(1 << ring.size, gates => u64(gates)).filter(gates => {
    hoppers = opened(ring, gates)
    hoppers.all(one => one.is_in_service and one.weight_mg > 0)
      and limits.label_mg <= total(hoppers) <= limits.max_mg
  })
}

fn expect_as_model(ring: [Hopper], limits: BagLimits) {
  allowed = allowed_gates(ring, limits)
  if allowed.is_empty() {
    expect pick(ring, limits) fails :nothing_fits
    return
  }

  expect_best_of(allowed, pick(ring, limits), ring, limits)
}

fn expect_best_of(allowed: [u64], bag: Bag, ring: [Hopper], limits: BagLimits) {
  chosen = opened(ring, bag.gates)
  expect allowed.has(bag.gates)
  expect bag.excess_mg == total(chosen) - limits.label_mg
  for gates in allowed {
    other = opened(ring, gates)
    expect total(chosen) <= total(other)
    if total(chosen) == total(other) { expect oldest_first(chosen) >= oldest_first(other) }
  }
}

// So few values make ties common.
type SmallWeight = i32 where -1 <= it <= 8
type SmallWait = u32 where it <= 3
type SmallLabel = i32 where 1 <= it <= 24
type SmallSlack = i32 where 0 <= it <= 4
type SmallRing = List<(SmallWeight, SmallWait, Bool)> where it.size <= 10

fn hoppers_of(loads: SmallRing) -> List<Hopper> {
  loads.map(((weight_mg, waited_ms, is_in_service)) => {
    Hopper { weight_mg, waited_ms, is_in_service }
  })
}

test "small rings agree with the model" (loads: SmallRing, label: SmallLabel, slack: SmallSlack) {
  expect_as_model(hoppers_of(loads), between(label, label + slack))
}

fn real_ring(seed: Int) -> List<Hopper> {
  var rng = random.new(seed)
  var ring = List<Hopper>()
  for _ in 0..12 {
    ring.push(Hopper {
      weight_mg: i32(500 * (160 + rng.below(100))),
      waited_ms: u32(750 * rng.below(4)),
      is_in_service: rng.below(10) > 0,
    })
  }

  ring
}

test "rings of real dumplings agree with the model" {
  expect_as_model(real_ring(each(0..40)), between(500_000, 515_000))
}

const usual_limits = between(500_000, 510_000)

// Each load is given as its grams, and the seconds that it has waited.
fn ring_in_grams(loads: [(i32, u32)]) -> List<Hopper> {
  loads.map(((grams, seconds)) => load(1000 * grams, 1000 * seconds))
}

const four_loads = ring_in_grams([(250, 1), (250, 2), (256, 3), (120, 4)])

test "the hopper to empty is opened, even where a pick would give away less" {
  expect pick(four_loads, usual_limits) == Bag { gates: 0b0011, excess_mg: 0 }
  expect pick_emptying(four_loads, usual_limits, 0) == Bag { gates: 0b0011, excess_mg: 0 }
  expect pick_emptying(four_loads, usual_limits, 2) == Bag { gates: 0b0110, excess_mg: 6000 }
  expect pick_emptying(four_loads, usual_limits, 3) fails :nothing_fits
}

test "the load to empty may be a whole bag, or be added to one" {
  ring = ring_in_grams([(505, 1), (3, 1), (250, 1), (250, 1)])
  expect pick_emptying(ring, usual_limits, 0) == Bag { gates: 0b0001, excess_mg: 5000 }
  expect pick_emptying(ring, usual_limits, 1) == Bag { gates: 0b1110, excess_mg: 3000 }
}

fn empty_beside_a_bag(weight_mg: i32) -> Bag {
  pick_emptying([load(weight_mg, 1000), load(250_000, 1000), load(250_000, 1000)], usual_limits, 0)
}

test "the load to empty goes alone if it's exactly the label or the maximum" {
  expect empty_beside_a_bag(500_000) == Bag { gates: 0b001, excess_mg: 0 }
  expect empty_beside_a_bag(510_000) == Bag { gates: 0b001, excess_mg: 10_000 }
}

test "nothing fits if the hopper to empty is over the maximum, or is empty" {
  expect empty_beside_a_bag(each(510_001, 0, -200)) fails :nothing_fits
}

fn jammed(weight_mg: i32) -> Hopper { Hopper { ..load(weight_mg), is_in_service: false } }

test "a hopper that's out of service stays shut, and a request to empty it says why" {
  ring = [jammed(each(250_000, 500_000, 510_001, 0, -200)), load(250_000), load(250_000)]
  expect pick_emptying(ring, usual_limits, 0) fails :out_of_service
}

test "a hopper that's out of service doesn't stop another from being emptied" {
  ring = [jammed(250_000), load(250_000), load(250_000)]
  expect pick_emptying(ring, usual_limits, 1) == Bag { gates: 0b110, excess_mg: 0 }
  expect pick_emptying(ring[..2], usual_limits, 1) fails :nothing_fits
}

test "every other refusal comes before a hopper that's out of service" {
  ring = [jammed(250_000), load(250_000), load(250_000)]
  expect pick_emptying(ring, usual_limits, 3) fails :no_such_hopper
  expect pick_emptying(ring, between(0, 510_000), 0) fails :bad_limits
  expect pick_emptying(List.filled(41, jammed(250_000)), usual_limits, 0) fails :too_many_hoppers
}

test "a plain pick says that nothing fits if every hopper is out of service" {
  expect pick(List.filled(3, jammed(250_000)), usual_limits) fails :nothing_fits
}

test "the load to empty counts once" {
  expect pick_emptying(ring_in_grams([(250, 1), (100, 1)]), usual_limits, 0) fails :nothing_fits
}

test "bags that empty a hopper go by the waits when they tie" {
  longer = ring_in_grams([(200, 9), (300, 5), (150, 5), (150, 1)])
  expect pick_emptying(longer, usual_limits, 0) == Bag { gates: 0b1101, excess_mg: 0 }
  fresher = ring_in_grams([(200, 9), (300, 5), (150, 4), (150, 4)])
  expect pick_emptying(fresher, usual_limits, 0) == Bag { gates: 0b0011, excess_mg: 0 }
}

test "the last of 40 hoppers is emptied along with the oldest loads" {
  ring = List.filled_by(39, index => load(100_000, u32(1000 * index))) + [load(104_000, 0)]
  expect pick_emptying(ring, usual_limits, 39) == Bag { gates: 0b11111 << 35, excess_mg: 4000 }
}

test "a hopper to empty that isn't in the ring is refused" {
  hopper = each(4, 64, 256, -1, Int.max_value(), Int.min_value())
  expect pick_emptying(four_loads, usual_limits, hopper) fails :no_such_hopper
  expect pick_emptying([], usual_limits, 0) fails :no_such_hopper
}

test "what a pick refuses comes before a hopper that isn't in the ring" {
  expect pick_emptying(four_loads, between(each(0, -1, 510_001), 510_000), 4) fails :bad_limits
  crowded = List.filled(41, load(250_000, 1000))
  expect pick_emptying(crowded, between(each(0, 500_000), 510_000), 41) fails :too_many_hoppers
}

test "the largest readings don't overflow when a hopper is emptied" {
  most = i32.max_value()
  ring = ring_of([most - 1, i32.min_value(), 1, most])
  expect pick_emptying(ring, between(most, most), 0) == Bag { gates: 0b0101, excess_mg: 0 }
  expect pick_emptying(ring, between(most, most), 1) fails :nothing_fits
  expect pick_emptying(ring, between(1, most), 3) == Bag { gates: 0b1000, excess_mg: most - 1 }
}

// Empties each hopper in turn. The model keeps just the allowed combinations that open it.
fn expect_emptying_as_model(ring: [Hopper], limits: BagLimits) {
  allowed = allowed_gates(ring, limits)
  for hopper in 0..ring.size {
    with_load = allowed.filter(gates => (gates >> hopper) & 1 == 1)
    if not ring[hopper].is_in_service {
      expect pick_emptying(ring, limits, hopper) fails :out_of_service
    } else if with_load.is_empty() {
      expect pick_emptying(ring, limits, hopper) fails :nothing_fits
    } else {
      expect_best_of(with_load, pick_emptying(ring, limits, hopper), ring, limits)
    }
  }
}

test "emptying agrees with the model in small rings" (
  loads: SmallRing,
  label: SmallLabel,
  slack: SmallSlack,
) {
  expect_emptying_as_model(hoppers_of(loads), between(label, label + slack))
}

test "emptying agrees with the model in rings of real dumplings" {
  expect_emptying_as_model(real_ring(each(0..40)), between(500_000, 515_000))
}

const usual_samples: List<i32> = [20, 22, 24]

fn advice_for(ring: [Hopper], samples: [i32] = usual_samples) -> TopUp {
  advise(ring, between(500, 510), samples)
}

test "the advice is the hopper that makes a bag for the most samples, among those in service" {
  var ring = [load(300, 9), load(177, 2), load(250, 4), load(232, 3)]
  expect advice_for(ring) == TopUp { hopper: 2, score: 3 }
  ring[3].is_in_service = false
  expect advice_for(ring) == TopUp { hopper: 0, score: 1 }
  ring[1].is_in_service = false
  expect advice_for(ring) fails :nothing_helps
}

test "different samples may use different combinations" {
  expect advice_for([load(78, 9), load(90, 5), load(400, 1)]) == TopUp { hopper: 2, score: 3 }
}

test "a repeated sample counts each time, and a tie goes to the oldest, then the lowest number" {
  ring = [load(240, 2), load(240, 7), load(240, 7)]
  expect advice_for(ring, [22, 19, 22]) == TopUp { hopper: 1, score: 2 }
}

test "an empty hopper isn't topped up, even if one dumpling would be a bag" {
  empty = load(each(0, -1), 9)
  expect advice_for([empty, load(480, 1)]) == TopUp { hopper: 1, score: 3 }
  expect advise([empty], between(20, 25), usual_samples) fails :nothing_helps
}

test "no hopper is named if a bag already fits" {
  expect advice_for(ring_of([250, each(250, 260)])) fails :already_fits
}

const real_samples: List<i32> = [20_000, 22_000, 24_000]

test "a bag that needs a hopper out of service doesn't fit until that hopper is back" {
  var ring = ring_in_grams([(250, 1), (250, 9), (229, 2)])
  ring[1].is_in_service = false
  expect advise(ring, usual_limits, real_samples) == TopUp { hopper: 2, score: 2 }
  ring[1].is_in_service = true
  expect advise(ring, usual_limits, real_samples) fails :already_fits
}

test "a sample counts if it makes exactly the label or the maximum, and not a milligram beyond" {
  samples: List<i32> = [19_999, 20_000, 30_000, 30_001]
  expect advise([load(480_000)], usual_limits, samples) == TopUp { hopper: 0, score: 2 }
}

test "bad samples are refused, even if a bag already fits" {
  ring = ring_of([250, 250])
  expect advice_for(ring, []) fails :bad_samples
  expect advice_for(ring, List.filled(17, i32(22))) fails :bad_samples
  expect advice_for(ring, [20, each(0, -1, i32.min_value()), 24]) fails :bad_samples
}

test "what a pick refuses comes before bad samples" {
  expect advise(ring_of([250, 250]), between(each(0, -1, 511), 510), []) fails :bad_limits
  expect advise(List.filled(41, load(250)), between(each(0, 500), 510), []) fails :too_many_hoppers
}

test "any of 40 hoppers can be named, for all of 16 samples" {
  index = each(0..40)
  var ring = List.filled(40, load(600, 9))
  ring[index] = load(480)
  expect advice_for(ring, List.filled(16, i32(22))) == TopUp { hopper: u8(index), score: 16 }
}

test "no top-up helps a ring with no hoppers" { expect advice_for([]) fails :nothing_helps }

test "the largest readings and samples don't overflow" {
  most = i32.max_value()
  ring = ring_of([most - 1, i32.min_value(), most - 2, 2])
  expect advise(ring[..3], between(most, most), [most, 2, 3]) == TopUp { hopper: 2, score: 1 }
  expect advise(ring, between(1, 1), [most]) fails :nothing_helps
}

test "hoppers that are out of service count toward the limit of 40, in all three calls" {
  ring = ring_of([250_000, 250_000]) + List.filled(39, jammed(250_000))
  expect pick(ring, usual_limits) fails :too_many_hoppers
  expect pick_emptying(ring, usual_limits, 0) fails :too_many_hoppers
  expect advise(ring, usual_limits, [22_000]) fails :too_many_hoppers

  expect pick(ring[..40], usual_limits) == Bag { gates: 0b11, excess_mg: 0 }
  expect pick_emptying(ring[..40], usual_limits, 0) == Bag { gates: 0b11, excess_mg: 0 }
  expect advise(ring[..40], usual_limits, [22_000]) fails :already_fits
}

test "the longest waits keep their order, in all three calls" {
  waits: List<u32> = [0, 2_147_483_647, 4_294_967_295, 2_147_483_648]
  ring = waits.map(wait => load(250_000, wait))
  expect pick(ring, usual_limits) == Bag { gates: 0b1100, excess_mg: 0 }
  expect pick_emptying(ring, usual_limits, 0) == Bag { gates: 0b0101, excess_mg: 0 }

  lighter = waits.map(wait => load(240_000, wait))
  expect advise(lighter, usual_limits, [22_000]) == TopUp { hopper: 2, score: 1 }
}

// The model adds each sample to each hopper in turn, and asks for a pick.
fn fits(ring: [Hopper], limits: BagLimits) -> Bool {
  _ = pick(ring, limits) catch :nothing_fits { return false }
  true
}

fn model_score(ring: [Hopper], index: Int, limits: BagLimits, samples: [i32]) -> Int {
  if not ring[index].is_in_service or ring[index].weight_mg <= 0 { return 0 }

  var score = 0
  for sample in samples {
    var topped_up = copy ring
    topped_up[index].weight_mg += sample
    if fits(topped_up, limits) { score += 1 }
  }

  score
}

fn expect_advice_as_model(ring: [Hopper], limits: BagLimits, samples: [i32]) {
  if fits(ring, limits) {
    expect advise(ring, limits, samples) fails :already_fits
    return
  }

  var ranks = List<(Int, u32, Int)>()
  for index, one in ring {
    ranks.push((model_score(ring, index, limits, samples), one.waited_ms, -index))
  }

  if ranks.sorted().last() is some((score, _, minus_index)) and score > 0 {
    expect advise(ring, limits, samples) == TopUp { hopper: u8(-minus_index), score: u8(score) }
  } else {
    expect advise(ring, limits, samples) fails :nothing_helps
  }
}

type SmallSample = i32 where 1 <= it <= 8
type SmallSamples = List<SmallSample> where 1 <= it.size <= 16

test "advice for small rings agrees with the model" (
  loads: SmallRing,
  label: SmallLabel,
  slack: SmallSlack,
  samples: SmallSamples,
) {
  expect_advice_as_model(
    hoppers_of(loads),
    between(label, label + slack),
    samples.map(sample => i32(sample)),
  )
}

// Loads come in steps of 4 g and no bag does, so nothing fits, and many combinations weigh the
// same.
test "advice for rings in which nothing fits agrees with the model" {
  var rng = random.new(each(0..200))
  var ring = List<Hopper>(), samples = List<i32>()
  for _ in 0..4 + rng.below(9) {
    ring.push(Hopper {
      weight_mg: i32(4000 * rng.below(60)),
      waited_ms: u32(1000 * rng.below(3)),
      is_in_service: rng.below(10) > 0,
    })
  }

  for _ in 0..=rng.below(16) { samples.push(i32(500 * (1 + rng.below(60)))) }
  expect_advice_as_model(ring, between(501_000, 503_000), samples)
}
