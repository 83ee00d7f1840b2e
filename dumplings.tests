import random

fn load(weight_mg: i32, waited_ms: u32 = 0) -> Hopper {
  Hopper { weight_mg, waited_ms, is_in_service: true }
}

fn ring_of(weights: [i32]) -> List<Hopper> { weights.map(weight => load(weight)) }

fn between(label_mg: i32, max_mg: i32) -> BagLimits { BagLimits { label_mg, max_mg } }

test "the bag with the least giveaway is picked" {
  ring = ring_of([260, 130, 245, 128, 251])
  expect pick(ring, between(500, 520)) == Bag { gates: 0b01110, excess_mg: 3 }
}

test "a bag may weigh exactly the label or the maximum, and nothing beyond them" {
  expect pick(ring_of([250, 250]), between(500, 520)) == Bag { gates: 0b11, excess_mg: 0 }
  expect pick(ring_of([250, 270]), between(500, 520)) == Bag { gates: 0b11, excess_mg: 20 }
  expect pick(ring_of([250, each(249, 271)]), between(500, 520)) fails :nothing_fits
}

// Tries every rotation of the ring, so that no tie is settled by position.
fn expect_waits_opened(ring: [Hopper], waits: [u32]) {
  turn = each(0..ring.size)
  turned = ring[turn..] + ring[..turn]
  expect oldest_first(opened(turned, pick(turned, between(500, 520)).gates)) == waits
}

test "in a tie, one old load goes before several that add up to a longer wait" {
  expect_waits_opened([load(100, 9), load(400, 0), load(250, 8), load(250, 8)], [9, 0])
}

test "if the oldest loads tie too, the second oldest decides" {
  expect_waits_opened([load(100, 9), load(400, 1), load(200, 9), load(300, 2)], [9, 2])
}

test "two of the oldest loads go before one" {
  ring = [load(100, 9), load(400, 9), load(150, 9), load(170, 8), load(180, 8)]
  expect_waits_opened(ring, [9, 9])
}

test "if one combination runs out of loads first, the other goes" {
  expect_waits_opened([load(500, 9), load(200, 9), load(300, 0)], [9, 0])
}

test "no wait is long enough to excuse more giveaway" {
  expect_waits_opened([load(501, u32.max_value()), load(500, 0)], [0])
}

test "the oldest loads go first in a full ring where every wait differs" {
  ring = List.filled_by(40, index => load(100, u32(index * 7 % 40)))
  expect_waits_opened(ring, [39, 38, 37, 36, 35])
}

test "a hopper that's out of service stays shut, even if it would make a perfect bag" {
  var ring = ring_of([500, 510])
  ring[0].is_in_service = false
  expect pick(ring, between(500, 520)) == Bag { gates: 0b10, excess_mg: 10 }
  ring[1].is_in_service = false
  expect pick(ring, between(500, 520)) fails :nothing_fits
}

test "an empty hopper stays shut, and a reading below zero doesn't trim the excess" {
  ring = [load(0, 900), load(-5, 900), load(505)]
  expect pick(ring, between(500, 520)) == Bag { gates: 0b100, excess_mg: 5 }
}

test "nothing fits in a ring with no hoppers" {
  expect pick([], between(500, 520)) fails :nothing_fits
}

test "limits that make no sense are refused" {
  limits = each(between(0, 520), between(-1, 520), between(521, 520))
  expect pick(ring_of([520]), limits) fails :bad_limits
}

test "a ring may have 40 hoppers, and no more" {
  var ring = List.filled(40, load(600))
  ring[39] = load(500)
  expect pick(ring, between(500, 520)) == Bag { gates: 1 << 39, excess_mg: 0 }
  ring.push(load(500))
  expect pick(ring, between(500, 520)) fails :too_many_hoppers
}

test "the largest readings don't overflow" {
  most = i32.max_value()
  ring = ring_of([most - 1, most - 1, i32.min_value(), most - 1, most])
  expect pick(ring, between(most, most)) == Bag { gates: 0b10000, excess_mg: 0 }
}

// The model tries every combination, and shares no code with the search.
fn opened(ring: [Hopper], gates: u64) -> List<Hopper> {
  var hoppers = List<Hopper>()
  for index, each_hopper in ring {
    if (gates >> index) & 1 == 1 { hoppers.push(each_hopper) }
  }

  hoppers
}

fn total(hoppers: [Hopper]) -> Int { hoppers.sum(one => Int(one.weight_mg)) }

fn oldest_first(hoppers: [Hopper]) -> List<u32> {
  hoppers.map(one => one.waited_ms).sorted().reversed()
}

fn allowed_gates(ring: [Hopper], limits: BagLimits) -> List<u64> {
  List.filled_by(1 << ring.size, gates => u64(gates)).filter(gates => {
    hoppers = opened(ring, gates)
    hoppers.all(one => one.is_in_service and one.weight_mg > 0)
      and limits.label_mg <= total(hoppers) <= limits.max_mg
  })
}

fn expect_as_model(ring: [Hopper], limits: BagLimits) {
  allowed = allowed_gates(ring, limits)
  if allowed.is_empty() {
    expect pick(ring, limits) fails :nothing_fits
    return
  }

  bag = pick(ring, limits)
  chosen = opened(ring, bag.gates)
  expect allowed.has(bag.gates)
  expect bag.excess_mg == total(chosen) - limits.label_mg
  for gates in allowed {
    other = opened(ring, gates)
    expect total(chosen) <= total(other)
    if total(chosen) == total(other) { expect oldest_first(chosen) >= oldest_first(other) }
  }
}

// So few values make ties common.
type SmallWeight = i32 where -1 <= it <= 8
type SmallWait = u32 where it <= 3
type SmallLabel = i32 where 1 <= it <= 24
type SmallSlack = i32 where 0 <= it <= 4
type SmallRing = List<(SmallWeight, SmallWait, Bool)> where it.size <= 10

test "small rings agree with the model" (loads: SmallRing, label: SmallLabel, slack: SmallSlack) {
  ring = loads.map(((weight_mg, waited_ms, is_in_service)) => {
    Hopper { weight_mg, waited_ms, is_in_service }
  })

  expect_as_model(ring, between(label, label + slack))
}

test "rings of real dumplings agree with the model" {
  var rng = random.new(each(0..40))
  var ring = List<Hopper>()
  for _ in 0..12 {
    ring.push(Hopper {
      weight_mg: i32(500 * (160 + rng.below(100))),
      waited_ms: u32(750 * rng.below(4)),
      is_in_service: rng.below(10) > 0,
    })
  }

  expect_as_model(ring, between(500_000, 515_000))
}
