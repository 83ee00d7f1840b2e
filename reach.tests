import ./helpers { ring_of }

test "each weight up to the maximum is listed once, with the hoppers of every way to make it" {
  found = list_weights<Total>(ring_of([30, 10, 20, 41]), 0, 4, 40)
  expect found.map(total => total.weight) == [0, 10, 20, 30, 40]
  expect found.map(total => total.hoppers) == [0, 0b010, 0b100, 0b111, 0b011]
}

test "hoppers are found in both halves, and at both ends of the range" {
  reach = Reach(ring_of([1, 2, 4, 8]), 100)
  expect reach.hoppers_between(9, 9) == 0b1001
  expect reach.hoppers_between(8, 10) == 0b1011
  expect reach.hoppers_between(16, 100) == 0
}

test "one hopper may pair with several of the other half" {
  expect Reach(ring_of([400, 1000, 78, 90]), 510).hoppers_between(478, 490) == 0b1101
}

test "a range may start or end below zero" {
  reach = Reach(ring_of([1, 2, 4, 8]), 100)
  expect reach.hoppers_between(-5, 2) == 0b0011
  expect reach.hoppers_between(-5, each(-1, 0)) == 0
}

test "hoppers that are empty or out of service are in no combination" {
  var ring = ring_of([0, -3, 7, 5])
  ring[2].is_in_service = false
  expect Reach(ring, 100).hoppers_between(-100, 100) == 0b1000
}
