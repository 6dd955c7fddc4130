import ./units { Hour }

fn pulse(at: Int, volume: Volume) -> Hourly {
  List.filled_by(hours, hour => if hour == at { volume } else { 0 })
}

test "an hour's water arrives as a triangle around the travel time" {
  passage = Stretch { travel: 4, smoothing: 2 }.convey(pulse(1, 900), Past {})
  expect passage.arriving[..9] == [0, 0, 0, 100, 200, 300, 200, 100, 0]
  expect passage.in_transit[..9] == [0, 0, 900, 900, 800, 600, 300, 100, 0]
}

test "with no smoothing, water is only delayed" (travel: Travel) {
  expect Stretch { travel, smoothing: 0 }.convey(pulse(3, 77), Past {}).arriving
    == pulse(3 + travel, 77)
}

test "water that hasn't arrived when the week ends is still in transit" {
  passage = Stretch { travel: 2, smoothing: 1 }.convey(pulse(hours - 2, 400), Past {})
  expect passage.arriving.sum() == 100
  expect passage.in_transit[hours] == 300
}

test "water that left before the week arrives as it was due" {
  passage = Stretch { travel: 4, smoothing: 2 }.convey(pulse(0, 0), Past { recent: [900, 0, 0] })
  expect passage.arriving[..5] == [200, 300, 200, 100, 0]
  expect passage.in_transit[..5] == [800, 600, 300, 100, 0]
}

test "a steady flow is unchanged from the first hour" (stretch: Stretch, volume: u32) {
  steady = List<Volume>.filled(hours, volume)
  expect stretch.convey(steady, Past { before: volume }).arriving == steady
}

test "a stretch starts with a travel time's worth of what was entering before" (
  stretch: Stretch,
  before: u32,
) {
  surplus =
    stretch.convey(pulse(0, 0), Past { before }).in_transit[0] - Int(before) * stretch.travel
  expect 0 <= surplus <= stretch.smoothing
}

test "each hour gets its part of the triangle" (stretch: Stretch, at: Hour, volume: u32) {
  side = stretch.smoothing + 1
  for hour, arrived in stretch.convey(pulse(at, volume), Past {}).arriving {
    weight = max(0, side - (hour - at - stretch.travel).abs())
    expect (F64(arrived) - F64(volume) * F64(weight) / F64(side * side)).abs() < 1.0
  }
}
