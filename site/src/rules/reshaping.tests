import ./plan { ReleaseFlow }

const block = Release { id: 0, dam: 0, start: 10, length: 4, flow: 100 }

fn drag(grip: Grip, from: (F64, F64), to: (F64, F64)) -> (Int, Int, Int) {
  after =
    dragged(block, grip, Spot { time: from.0, flow: from.1 }, Spot { time: to.0, flow: to.1 }, 5)
  (after.start, after.end(), after.flow)
}

test "a block stops at the ends of the week, and can't be turned inside out" {
  expect drag(:body, (12.0, 50.0), (-90.0, 0.0)) == (0, 4, 100)
  expect drag(:body, (12.0, 50.0), (900.0, 0.0)) == (164, 168, 100)
  expect drag(:start, (10.0, 50.0), (30.0, 50.0)) == (13, 14, 100)
  expect drag(:end, (14.0, 50.0), (2.0, 50.0)) == (10, 11, 100)
  expect drag(:top, (12.0, 100.0), (12.0, -40.0)) == (10, 14, 1)
}

test "a block is the same whichever way it's drawn" {
  expect drag(:corner, (20.2, 61.0), (29.8, 3.0)) == (20, 30, 60)
  expect drag(:corner, (29.8, 3.0), (20.2, 61.0)) == (20, 30, 60)
}

type Rise = Int where -100 <= it <= 100
type Slide = Int where -20 <= it <= 20

test "a top edge goes the pointer's way, and as far as it does to within half a step" (
  flow: ReleaseFlow,
  rise: Rise,
  slide: Slide,
) {
  step = each(1, 5, 10, 50)
  from = Spot { time: 12.0, flow: F64(flow) }
  to = Spot { time: 12.0 + F64(slide), flow: F64(flow + rise) }
  after = dragged(Release { ..block, flow }, :top, from, to, step)
  expect after == Release { ..block, flow: after.flow }
  expect (after.flow - (flow + rise).clamp(1, max_flow)).abs() * 2 <= step
  if rise >= 0 { expect after.flow >= flow }
  if rise <= 0 { expect after.flow <= flow }
}
