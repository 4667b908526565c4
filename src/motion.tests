test "speed is rounded up" {
  expect Move { distance: 3000, duration: 2000 }.speed() == 1500
  expect Move { distance: 1000, duration: 3000 }.speed() == 334
  expect Move { distance: 0, duration: 1 }.speed() == 0
}

test "the stopping distance is v² / 2a, rounded up" {
  expect Move { distance: 1000, duration: 1000 }.stopping_distance(500) == 1000
  expect Move { distance: 2000, duration: 1000 }.stopping_distance(500) == 4000
  expect Move { distance: 1, duration: 60_000 }.stopping_distance(500) == 1
  expect Move { distance: 0, duration: 1000 }.stopping_distance(500) == 0
}

test "the stopping distance comes from the exact speed" {
  // From the rounded speed, 334 mm/s, it would be 55,778 mm.
  expect Move { distance: 1000, duration: 3000 }.stopping_distance(1) == 55_556
}

test "the largest numbers don't overflow" {
  most = 1_000_000_000
  expect Move { distance: most, duration: 1 }.stopping_distance(1) == i128(most) * most * 500_000
  expect Move { distance: most, duration: most }.stopping_distance(most) == 1
}
