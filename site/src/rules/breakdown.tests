import ./fixtures { largest }
import ./seeds { Seed }
import ./units { tenths }

test "the figures that are shown add up, and no water left after it arrived" (
  seed: Seed,
  hour: Hour,
) {
  grown = seed.plan()
  run = Forecast(grown)
  for index, at in run.stations {
    parts = break_down(run, grown.river, index, hour)
    shown = parts.traced.sum(it => it.share.reading) + parts.background.sum(it => it.reading)
    expect shown == tenths(at.flow[hour])
    expect parts.traced.all(it => it.volumes.sum() == it.share.volume and it.end <= hour + 1)
  }
}

test "the largest plan can be forecast and traced" {
  run = Forecast(largest())
  expect break_down(run, largest().river, 3, 100).traced.size == 26
  expect break_down(run, largest().river, 11, 0).traced[0].share.source == :spill
}
