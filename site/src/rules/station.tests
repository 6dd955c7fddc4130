import ./fixtures { held_and_then_dry, limited_to, over_the_limit_together }
import ./forecast { Forecast }
import ./river { Dam }
import ./seeds { Seed }

fn readings(volumes: [Int]) -> List<Int> { volumes.map(volume => tenths(volume)) }

test "what a limit holds back stays in the reservoir, and never reaches the town" {
  run = Forecast(limited_to(150))
  (upper, ford) = (run.stations[0], run.stations[1])
  expect readings(ford.flow)
    == List.filled_by(hours, hour => if 14 <= hour < 19 { 1500 } else { 100 })
  expect readings(ford.flow_from(:release(0))[13..20]) == [0, 1400, 1400, 1400, 1400, 1400, 0]
  expect ford.warning().is_empty() and upper.operation.stored[hours] == 7_432_000
  expect upper.held_hours(limited_to(150)) == [10, 11, 12, 13, 14]
}

test "of two blocks that are too much together, the one that was drawn later is short" {
  both = over_the_limit_together()
  run = Forecast(both)
  (upper, ford) = (run.stations[0], run.stations[1])
  expect upper.held_hours(both) == [10, 11]
  expect both.releases.map(it => upper.shortfall(it)) == [0, 432_000]
  expect readings([ford.flow[14], ford.flow_from(:release(0))[14], ford.flow_from(:release(1))[14]])
    == [1500, 1000, 400]
}

test "a dam isn't held once it has less to give than its limit" {
  run = Forecast(held_and_then_dry())
  expect readings(run.stations[1].flow[3..9]) == [0, 1500, 1500, 889, 0, 0]
  expect run.stations[0].held_hours(held_and_then_dry()) == [0, 1]
}

// Three hours at the limit are 1,620,000 m³.
test "a dam that has exactly its limit left isn't held, but one with a cubic meter more is" {
  (volume, held) = each((1_620_000, 2), (1_620_001, 3))
  var low = held_and_then_dry()
  if edit low.river.places[0].kind is :dam(dam) { dam = dam.with_midnight_volume(volume) }
  expect Forecast(low).stations[0].held_hours(low).size == held
}

test "a dam is held in just the hours that it would let out more with no limit" (seed: Seed) {
  grown = Seed { ..seed, has_limits: true }.plan()
  for index, at in Forecast(grown).stations {
    :dam(dam) = at.place.kind else continue
    held = at.held_hours(grown)
    for hour in [0, 12, 83, hours - 1] + held[..min(3, held.size)] {
      // The same dam, with no limit, begins a week with this hour.
      free = Dam { ..dam, carried: at.operation.stored[hour], limit: none }
      open = grown.releases_at(at.place.id).filter(it => it.asks(hour) > 0)
      inflow = Layer {
        source: :inflow,
        origin: index,
        volumes: List.filled(hours, at.arriving[hour]),
      }

      freed = pass_dam(free, index, open.map(it => Release { ..it, start: 0 }), [inflow])
      expect held.has(hour) == (freed.operation.released[0] > at.operation.released[hour])
    }
  }
}

test "a release doesn't run dry just because its reservoir is empty after it has ended" {
  low = limited_to(150, percent_full: 20)
  upper = Forecast(low).stations[0]
  expect upper.operation.stored[hours] == 0 and upper.shortfall(low.releases[0]) == 1_080_000
  expect not upper.runs_dry(low.releases[0])
}

test "a release that's short runs dry or is held back, and with no limit it runs dry" (seed: Seed) {
  grown = seed.plan()
  for at in Forecast(grown).stations {
    held = at.held_hours(grown)
    for release in grown.releases_at(at.place.id) {
      given = at.flow_from(:release(release.id))
      short = List.filled_by(hours, n => n).filter(hour => given[hour] < release.asks(hour))
      expect at.runs_dry(release) == short.any(hour => not held.has(hour))
    }
  }
}
