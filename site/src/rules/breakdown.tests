import ./fixtures { largest }
import ./model
import ./seeds { Seed }
import ./units { tenths }
import ./warning { crest }

test "the figures that are shown add up, and no water left after it arrived" (
  seed: Seed,
  hour: Hour,
) {
  grown = seed.plan()
  run = Forecast(grown)
  for index, at in run.stations {
    parts = break_down(run, grown.river, index, hour)
    shown = parts.traced.sum(it => it.share.reading) + parts.background.sum(it => it.reading)
    expect shown == tenths(at.flow[hour])
    expect parts.traced.all(it => it.volumes.sum() == it.share.volume and it.end <= hour + 1)
  }
}

// 180 m³ in an hour is 0.05 m³/s, which is the least that would show.
test "the hours that a share left its dam are a plain model's" (seed: Seed, other: Hour) {
  grown = seed.plan()
  (run, expected) = (Forecast(grown), model.run(grown))
  for index, at in run.stations {
    for hour in [crest(at.flow), other] {
      for water in break_down(run, grown.river, index, hour).traced {
        whose = (water.share.source, grown.river.places[water.share.origin].id)
        var whole = 0.0
        for offset, volume in water.volumes {
          modeled = model.passing(expected, whose, water.start + offset, at.place.id, hour)
          expect (F64(volume) - modeled).abs() < 180.0
          whole += modeled
        }

        // So no hour was left out.
        expect (whole - expected[index].share(whose).at(hour)).abs() < 180.0
      }
    }
  }
}

test "a breakdown has each share that registers, with its first, last and busiest hours" (
  seed: Seed,
  hour: Hour,
) {
  grown = seed.plan()
  run = Forecast(grown)
  for index, at in run.stations {
    parts = break_down(run, grown.river, index, hour)
    for layer in at.layers.filter(it => it.volumes[hour] >= 360) {
      listed = if layer.source is :inflow | :steady {
        parts.background
      } else {
        parts.traced.map(it => it.share)
      }

      expect listed.any(
        it => (it.source, it.origin, it.volume) == (layer.source, layer.origin, layer.volumes[hour])
      )
    }

    for position, water in parts.traced {
      expect position == 0 or parts.traced[position - 1].share.volume >= water.share.volume
      expect water.volumes.size == water.end - water.start
      expect water.volumes[0] > 0 and water.volumes[water.volumes.size - 1] > 0
      expect water.volumes.max() == water.volumes[water.busiest - water.start]
    }
  }
}

test "the largest plan can be forecast and traced" {
  run = Forecast(largest())
  expect break_down(run, largest().river, 3, 100).traced.size == 26
  expect break_down(run, largest().river, 11, 0).traced[0].share.source == :spill
}
