import ./fixtures { fork, place }

test "an inflow changes evenly between its points, and then holds" {
  rising = Place { ..place(0, "Spring", :gauge), inflow: [0, 12, 6] }
  expect rising.hourly_inflow()[..7] == [3600, 10_800, 18_000, 25_200, 32_400, 39_600, 41_400]
  expect rising.hourly_inflow()[12..].all(volume => volume == 21_600)
}

test "water skips the other branch on its way down" {
  expect fork().river.course(0) == [0, 2, 3]
  expect fork().river.course(3) == [3]
}

test "a loop, a second mouth, a dead end or a repeated id isn't a river" {
  mouth = place(2, "Mouth", :gauge)
  expect drains_to_last([place(0, "A", :gauge, to: 2), mouth])
  expect not drains_to_last([place(0, "A", :gauge, to: 1), place(1, "B", :gauge, to: 0), mouth])
  expect not drains_to_last([place(0, "A", :gauge), mouth])
  expect not drains_to_last([place(0, "A", :gauge, to: 7), mouth])
  expect not drains_to_last([place(2, "A", :gauge, to: 2), mouth])
}
