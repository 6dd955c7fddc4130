import ./layers { Source }

fn steady_layer(source: Source, flow: Int) -> Layer {
  Layer { source, origin: 0, volumes: List.filled(hours, hour_of(flow)) }
}

// The first four hours of a source's outflow, in m³/s.
fn flows(outflow: Outflow, source: Source) -> List<Int> {
  layer = outflow.layers.first_where(it => it.source == source) else panic("no such layer")
  layer.volumes[..4].map(volume => volume / 3600)
}

test "when water runs short, the steady outflow comes first, and then the older release" {
  // This holds 250 m³/s for an hour.
  dam = Dam { capacity: 0.90, percent_full: 100, steady: 10 }
  older = Release { id: 4, dam: 1, start: 1, length: 3, flow: 100 }
  newer = Release { id: 2, dam: 1, start: 0, length: 4, flow: 50 }
  outflow = pass_dam(dam, 1, [older, newer], [steady_layer(:inflow, 4)])
  expect flows(outflow, :steady) == [10, 10, 10, 4]
  expect flows(outflow, :release(4)) == [0, 100, 32, 0]
  expect flows(outflow, :release(2)) == [50, 50, 0, 0]
}

test "a release from upstream is held until the reservoir is full, and then goes on" {
  dam = Dam { capacity: 0.90, percent_full: 40, steady: 0 }
  outflow = pass_dam(dam, 1, [], [steady_layer(:inflow, 20), steady_layer(:release(0), 80)])
  expect flows(outflow, :release(0)) == [0, 40, 80, 80]
  expect flows(outflow, :spill) == [0, 10, 20, 20]
}

test "what an empty dam lets through is divided as its inflow is, but a block keeps its own name" {
  dam = Dam { capacity: 9.00, percent_full: 0, steady: 50 }
  block = Release { id: 2, dam: 1, start: 0, length: 2, flow: 30 }
  arriving = [
    steady_layer(:release(0), 60), steady_layer(:release(1), 30), steady_layer(:inflow, 10),
  ]
  outflow = pass_dam(dam, 1, [block], arriving)

  // As these hours begin, it holds enough for 0, 20, 40 and 90 m³/s.
  expect flows(outflow, :release(0)) == [30, 18, 6, 0]
  expect flows(outflow, :release(1)) == [15, 9, 3, 0]
  expect flows(outflow, :steady) == [5, 23, 41, 50]
  expect flows(outflow, :release(2)) == [30, 30, 0, 0]
}

test "a limit serves the steady outflow and then the older release, and makes nothing up later" {
  dam = Dam { capacity: 9.00, percent_full: 100, steady: 10, limit: 120 }
  older = Release { id: 4, dam: 1, start: 1, length: 1, flow: 100 }
  newer = Release { id: 2, dam: 1, start: 0, length: 3, flow: 50 }
  outflow = pass_dam(dam, 1, [older, newer], [steady_layer(:inflow, 0)])
  expect flows(outflow, :steady) == [10, 10, 10, 10]
  expect flows(outflow, :release(4)) == [0, 100, 0, 0]
  expect flows(outflow, :release(2)) == [50, 10, 50, 0]
  expect outflow.operation.stored[4] == 9_000_000 - hour_of(250)
}

test "a reservoir that its limit lets fill spills just what it has no room for" {
  // This has room for 75 m³/s for an hour.
  dam = Dam { capacity: 0.90, percent_full: 70, steady: 10, limit: 150 }
  block = Release { id: 0, dam: 1, start: 0, length: 4, flow: 300 }
  outflow = pass_dam(dam, 1, [block], [steady_layer(:inflow, 200)])
  expect flows(outflow, :release(0)) == [140, 140, 140, 140]
  expect flows(outflow, :spill) == [0, 25, 50, 50]
}
