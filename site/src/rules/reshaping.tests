const block = Release { id: 0, dam: 0, start: 10, length: 4, flow: 100 }

fn drag(grip: Grip, from: (F64, F64), to: (F64, F64)) -> (Int, Int, Int) {
  after =
    dragged(block, grip, Spot { time: from.0, flow: from.1 }, Spot { time: to.0, flow: to.1 }, 5)
  (after.start, after.end(), after.flow)
}

test "a block stops at the ends of the week, and can't be turned inside out" {
  expect drag(:body, (12.0, 50.0), (-90.0, 0.0)) == (0, 4, 100)
  expect drag(:body, (12.0, 50.0), (900.0, 0.0)) == (164, 168, 100)
  expect drag(:start, (10.0, 50.0), (30.0, 50.0)) == (13, 14, 100)
  expect drag(:end, (14.0, 50.0), (2.0, 50.0)) == (10, 11, 100)
  expect drag(:top, (12.0, 100.0), (12.0, -40.0)) == (10, 14, 1)
}

test "a block is the same whichever way it's drawn" {
  expect drag(:corner, (20.2, 61.0), (29.8, 3.0)) == (20, 30, 60)
  expect drag(:corner, (29.8, 3.0), (20.2, 61.0)) == (20, 30, 60)
}
