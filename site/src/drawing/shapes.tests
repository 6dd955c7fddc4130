expect flow_scale(0).top_flow() == 10
expect flow_scale(170 * 3600).top_flow() == 200
expect flow_scale(171 * 3600).top_flow() == 250

test "each shape puts its values at the right times" {
  scale = Scale { top: 10 }
  expect scale.line(:steps, [2, 2, 5]) == "0.0,80.0 2.0,80.0 2.0,50.0 3.0,50.0"
  expect scale.line(:curve, [2, 5]) == "0.0,80.0 0.5,80.0 1.5,50.0 2.0,50.0"
  expect scale.line(:levels, [2, 5]) == "0.0,80.0 1.0,50.0"
}

test "a band stands on its base, and an empty one has no outline" {
  base = List.filled(hours, 1)
  block = Band.on(base, List.filled_by(hours, hour => if 3 <= hour < 6 { 4 } else { 0 }))
  expect Scale { top: 10 }.outline(:steps, block) == "3.0,50.0 6.0,50.0 6.0,90.0 3.0,90.0"
  expect Scale { top: 10 }.outline(:steps, Band.on(base, List.filled(hours, 0))) == ""
}
