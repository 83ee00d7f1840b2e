import ./helpers { ring_of }

fn weights_made(ring: [Hopper], max_weight: i32) -> List<Int> {
  list_weights<Combination>(ring, 0, ring.size, max_weight).map(combination => combination.weight)
}

test "each weight is listed once, lightest first" {
  expect weights_made(ring_of([30, 10, 20]), 100) == [0, 10, 20, 30, 40, 50, 60]
}

test "weights over the maximum are left out" {
  expect weights_made(ring_of([30, 10, 20, 41]), 40) == [0, 10, 20, 30, 40]
}

test "hoppers that are empty or out of service are left out" {
  var ring = ring_of([0, -3, 7, 5])
  ring[2].is_in_service = false
  expect list_weights<Combination>(ring, 0, 4, 100).map(combination => combination.gates)
    == [0, 0b1000]
}

test "gates are numbered by their place in the whole ring" {
  found = list_weights<Combination>(ring_of([1, 2, 4, 8]), 1, 3, 100)
  expect found.map(combination => combination.gates) == [0, 0b010, 0b100, 0b110]
}
