import ./fixtures { fork }
import ./river { Place, PlaceId }
import ./seeds { Seed }

test "two releases that leave 14 hours apart add up at the town" {
  ford = Forecast(fork()).stations[2]
  expect ford.flow[28..36].map(volume => volume / 3600) == [10, 55, 145, 190, 190, 145, 55, 10]
}

test "the account finds the first release in transit, and later gone" {
  forecast = Forecast(fork())

  // Ten hours of Ford's 10 m³/s, or 360,000 m³, are always on the way to Mouth.
  expect forecast.account(19) == Account {
    at_start: 10_360_000,
    flowed_in: 720_000,
    stored: 8_560_000,
    in_transit: 1_800_000,
    gone: 720_000,
  }

  expect forecast.account(167) == Account {
    at_start: 10_360_000,
    flowed_in: 6_048_000,
    stored: 7_408_000,
    in_transit: 360_000,
    gone: 8_640_000,
  }
}

test "what's gone is just what passed the last gauge" (seed: Seed) {
  forecast = Forecast(seed.plan())
  expect forecast.stations.last()?.flow == forecast.gone
}

// The model below has no layers, no queues and no rounding. It looks back upstream for each hour.
data ModelFlow { before: F64, during: List<F64> }

fn model_arriving(places: [Place], done: [ModelFlow], hour: Int) -> F64 {
  var total = 0.0
  for index, flow in done {
    if places[index].flows_to != places[done.size].id { continue }
    (travel, side) = (places[index].stretch.travel, places[index].stretch.smoothing + 1)
    for offset in -side..=side {
      left = hour - travel + offset
      if offset.abs() == side { continue }
      volume = if left < 0 { flow.before } else { flow.during[left] }
      total += volume * F64(side - offset.abs()) / F64(side * side)
    }
  }

  total
}

fn model_flow(of: Plan, done: [ModelFlow]) -> ModelFlow {
  place = of.river.places[done.size]
  inflow = place.hourly_inflow()
  before = F64(place.inflow[0] * 3600) + model_arriving(of.river.places, done, -1)
  arriving =
    List.filled_by(hours, hour => F64(inflow[hour]) + model_arriving(of.river.places, done, hour))
  :dam(dam) = place.kind else return ModelFlow { before, during: arriving }

  capacity = F64(dam.capacity.units) * 10_000.0
  steady = F64(dam.steady * 3600)
  var level = capacity * F64(dam.percent_full) / 100.0
  leaving_before = if dam.percent_full == 100 and before > steady {
    before
  } else {
    min(steady, level + before)
  }

  var during = List<F64>()
  for hour, volume in arriving {
    open = of.releases.filter(it => it.dam == place.id and it.start <= hour < it.start + it.length)
    level += volume
    leaving = max(min(steady + F64(open.sum(it => it.flow * 3600)), level), level - capacity)
    level -= leaving
    during.push(leaving)
  }

  ModelFlow { before: leaving_before, during }
}

// Rounding to whole cubic meters holds back less than one of them, for each layer on a stretch and
// each hour that it's spread over. This is the most that can be held back above a place.
fn rounding_above(run: Forecast, id: PlaceId) -> Int {
  run.stations
    .filter(it => it.place.flows_to == id)
    .sum(it => it.layers.size * it.place.stretch.smoothing * 2 + rounding_above(run, it.place.id))
}

// A reservoir gathers that rounding, and it all shows in the hour that it fills or runs dry.
fn rounding_gathered(run: Forecast, at: Place) -> Int {
  if at.kind is :dam(_) { return rounding_above(run, at.id) }
  run.stations.filter(it => it.place.flows_to == at.id).sum(it => rounding_gathered(run, it.place))
}

fn expect_flows_like_the_model(of: Plan) {
  run = Forecast(of)
  var done = List<ModelFlow>()
  for actual in run.stations {
    expected = model_flow(of, done)
    var beyond = 0.0
    for hour in 0..hours {
      beyond += max(0.0, (F64(actual.flow[hour]) - expected.during[hour]).abs() - 72.0)
    }

    expect beyond <= F64(rounding_gathered(run, actual.place))
    done.push(expected)
  }
}

test "every flow is within 0.02 m³/s of a plain model's, but for gathered rounding" (seed: Seed) {
  expect_flows_like_the_model(seed.plan())
}

test "a reservoir that fills below two wide stretches starts to spill 77 m³ late" {
  expect_flows_like_the_model(Seed { number: 11010060 }.plan())
}
