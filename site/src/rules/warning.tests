import ./units { hour_of }

// The week begins with these flows, and the last of them holds.
fn week(flows: [Int]) -> Hourly {
  List.filled_by(hours, hour => hour_of(flows[min(hour, flows.size - 1)]))
}

test "an hour at the threshold splits a warning in two" {
  expect spells_above(week([101, 100, 120, 130, 0]), 100)
    == [Spell { start: 0, end: 1 }, Spell { start: 2, end: 4 }]
}

test "a warning can run to the end of the week" {
  expect spells_above(week([0, 5]), 4) == [Spell { start: 1, end: hours }]
  expect spells_above(week([0]), 0).is_empty()
}

test "each wave has one peak, and a ripple has none" {
  expect peaks(week([0, 100, 98, 99, 20, 60, 60, 60, 0])) == [1, 6]
}

test "a dip of more than a twentieth of the range divides two waves" {
  expect peaks(week([0, 100, 95, 99, 0])) == [1]
  expect peaks(week([0, 100, 94, 100, 0])) == [1, 3]
}

test "a peak can be at either end of the week, but a steady flow has none" {
  expect peaks(week([50, 10])) == [0]
  expect peaks(List.filled_by(hours, hour => hour_of(hour))) == [hours - 1]
  expect peaks(week([50])).is_empty()
}
