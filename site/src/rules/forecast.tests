import ./fixtures { days_later, fork, largest }
import ./model { Modeled, Whose }
import ./river { Place, PlaceId }
import ./seeds { Seed }

test "two releases that leave 14 hours apart add up at the town" {
  ford = Forecast(fork()).stations[2]
  expect ford.flow[28..36].map(volume => volume / 3600) == [10, 55, 145, 190, 190, 145, 55, 10]
}

test "the account finds the first release in transit, and later gone" {
  forecast = Forecast(fork())

  // Ten hours of Ford's 10 m³/s, or 360,000 m³, are always on the way to Mouth.
  expect forecast.account(19) == Account {
    at_start: 10_360_000,
    flowed_in: 720_000,
    stored: 8_560_000,
    in_transit: 1_800_000,
    gone: 720_000,
  }

  expect forecast.account(167) == Account {
    at_start: 10_360_000,
    flowed_in: 6_048_000,
    stored: 7_408_000,
    in_transit: 360_000,
    gone: 8_640_000,
  }
}

test "what's gone is just what passed the last gauge" (seed: Seed) {
  forecast = Forecast(seed.plan())
  expect forecast.stations.last()?.flow == forecast.gone
}

test "no more water bears a release's name than that release let out" (seed: Seed) {
  grown = seed.plan()
  run = Forecast(grown)
  for release in grown.releases {
    dam = run.stations.first_where(it => it.place.id == release.dam) else panic("it has a dam")
    let_out = dam.flow_from(:release(release.id))
    for at in run.stations {
      var to_spare = 0
      for hour, volume in at.flow_from(:release(release.id)) {
        to_spare += let_out[hour] - volume
        expect to_spare >= 0
      }
    }
  }
}

// Rounding to whole cubic meters holds back less than one of them, for each layer on a stretch and
// each hour that it's spread over.
fn rounding_below(at: Station) -> Int { at.layers.size * at.place.stretch.smoothing * 2 }

fn rounding_above(run: Forecast, id: PlaceId) -> Int {
  run.stations
    .filter(it => it.place.flows_to == id)
    .sum(it => rounding_below(it) + rounding_above(run, it.place.id))
}

// A reservoir gathers that rounding, and it all shows in the hour that it fills or runs dry.
fn rounding_gathered(run: Forecast, at: Place) -> Int {
  if at.kind is :dam(_) { return rounding_above(run, at.id) }
  run.stations.filter(it => it.place.flows_to == at.id).sum(it => rounding_gathered(run, it.place))
}

// How far a series is from the model's, not counting the first `slack` m³ in each hour.
fn excess(actual: [Int], expected: [F64], slack: F64) -> F64 {
  expect actual.size == expected.size
  var beyond = 0.0
  for hour, volume in actual {
    beyond += max(0.0, (F64(volume) - expected[hour]).abs() - slack)
  }

  beyond
}

// 72 m³ in an hour is 0.02 m³/s.
fn expect_the_same_water(run: Forecast, modeled: [Modeled], slack: F64 = 72.0) {
  expect run.stations.map(it => it.place) == modeled.map(it => it.place)
  for index, expected in modeled {
    actual = run.stations[index]
    gathered = F64(rounding_gathered(run, actual.place))
    expect actual.inflow.map(volume => F64(volume)) == expected.inflow
    expect excess(actual.flow, expected.flow.during, slack) <= gathered

    // The model keeps the names that a plan forgets as it moves on, and those must have no water.
    for whose, share in expected.shares {
      of_that_name = actual.layers.filter(it => name_of(run, it) == whose)
      expect excess(totals(of_that_name), share.during, slack) <= gathered
    }

    held_back = rounding_above(run, actual.place.id) + rounding_below(actual)
    for elapsed in 0..=hours {
      stored = F64(actual.operation.stored[elapsed])
      in_transit = F64(actual.delivery.in_transit[elapsed])
      expect (stored - expected.stored[elapsed]).abs() <= F64(held_back) + 0.01
      expect (in_transit - expected.in_transit(elapsed)).abs() <= F64(held_back) + 0.01
    }
  }
}

// A share goes by its source, and the id of the place that it came from.
fn name_of(run: Forecast, layer: Layer) -> Whose {
  (layer.source, run.stations[layer.origin].place.id)
}

// A new plan has forgotten nothing, so it has each of the model's names once, and no others.
fn expect_like_the_model(of: Plan, slack: F64 = 72.0) {
  (run, modeled) = (Forecast(of), model.run(of))
  expect_the_same_water(run, modeled, slack: slack)
  for index, expected in modeled {
    names = run.stations[index].layers.map(it => name_of(run, it))
    expect names.size == expected.shares.size and Set.of(names) == Set.of(expected.shares.keys())
  }
}

test "flows, shares, levels and water in transit are a plain model's" (seed: Seed) {
  expect_like_the_model(seed.plan())
}

test "on small rivers, every hour's flow is within 72 m³ of the model's, even as a dam fills" {
  has_limits = each(false, true)
  var dams_that_fill = 0
  for number in 0..400 {
    small = Seed { number: u64(number), has_limits }.small_plan()
    run = Forecast(small)
    for index, expected in model.run(small) {
      actual = run.stations[index]
      expect excess(actual.flow, expected.flow.during, 72.0) == 0.0

      is_fed = not small.river.feeders(actual.place.id).is_empty()
      spilled = actual.operation.spilled
      dams_that_fill += Int(is_fed and spilled[0] == 0 and spilled.sum() > 0)
    }
  }

  expect dams_that_fill >= 100
}

test "a reservoir that fills below two wide stretches starts to spill 77 m³ late" {
  expect_like_the_model(Seed { number: 11010060 }.plan())
}

// Its 26 releases are alike, so their rounding adds up, though not to the 0.05 m³/s that would
// show.
test "the largest plan is forecast as the plain model has it" {
  expect_like_the_model(largest(), slack: 179.0)
}

test "the largest plan is forecast as the plain model has it when its dams have limits too" {
  var limited = largest()
  for edit place in limited.river.places {
    if edit place.kind is :dam(dam) { (dam.steady, dam.limit) = (5000, 9999) }
  }

  expect_like_the_model(limited, slack: 179.0)
}

test "day after day, with edits between, flows, shares and levels are a plain model's" (
  seed: Seed,
) {
  set_time_limit(180s)
  var today = seed.small_plan()
  var expected = model.run(today)
  for day in 0..5 {
    today = seed.edited(days_later(today, 1), day)
    expected = model.run(today, yesterday: expected)
    expect_the_same_water(Forecast(today), expected)
  }
}
