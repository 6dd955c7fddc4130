import ./fixtures {
  days_later, fork, little_to_spare, over_the_limit_together, through_an_empty_dam,
}
import ./model
import ./seeds { Seed }

fn late_for(of: Plan, release: Int, start: Int) -> Text {
  town_not_passed(of.river, Release { ..of.releases[release], start })?.name else "nowhere"
}

// Each release runs for 4 hours. Ford is up to 21 hours below North, and up to 7 below South.
test "a release is late from the first start at which any of it could miss the week" {
  expect [143, 144].map(start => late_for(fork(), 0, start)) == ["nowhere", "Ford"]
  expect [157, 158].map(start => late_for(fork(), 1, start)) == ["nowhere", "Ford"]
}

test "the town that's named is the first that the water may not have passed" {
  var longer = fork()
  longer.river.places[3].kind = :town(500)
  expect [133, 134, 143, 144].map(start => late_for(longer, 0, start))
    == ["nowhere", "Mouth", "Mouth", "Ford"]
}

test "a release that isn't late has no water left above any town as the week ends" (seed: Seed) {
  grown = seed.plan()
  run = Forecast(grown)
  for release in grown.releases.filter(it => town_not_passed(grown.river, it) is none) {
    for at in run.stations.filter(it => leads_to_a_town(grown.river, it.place)) {
      arrived = at.delivery.layers.filter(it => it.source == :release(release.id))
      expect arrived.sum(it => it.volumes.sum()) == at.flow_from(:release(release.id)).sum()
    }
  }
}

fn leads_to_a_town(on: River, from: Place) -> Bool {
  on.places.any(it => from.flows_to == it.id and (it.kind is :town(_) or leads_to_a_town(on, it)))
}

test "a start isn't safe if it takes the water that another release needs" {
  // North holds enough for one release, and takes 80 hours to gather as much again.
  var shared = fork()
  shared.river.places[0].kind = :dam(river.Dam { capacity: 1.44, percent_full: 100, steady: 0 })
  shared.river.places[0].inflow = [5]
  moved = Release { ..shared.releases[0], id: 1 }
  shared.releases[0].start = 100
  outlooks = [10, 60, 100].map(start => Trial(shared, moved).outlook_for(start))
  expect outlooks == [:safe, :falls_short, :floods]
}

fn by_start(of: Plan) -> List<Outlook> {
  trial = Trial(of, of.releases[0])
  List.filled_by(hours + 1 - of.releases[0].length, start => trial.outlook_for(start))
}

fn strip(first: Outlook, count: Int, then: Outlook, more: Int) -> List<Outlook> {
  List.filled(count, first) + List.filled(more, then)
}

test "a cut in the steady outflow ranks after running dry, and before being too late" {
  expect by_start(little_to_spare(100)) == strip(:cuts_steady, 140, :falls_short, 24)
  expect by_start(little_to_spare(52)) == strip(:safe, 162, :too_late, 2)
  expect by_start(little_to_spare(53)) == strip(:cuts_steady, 163, :falls_short, 1)
  expect Trial(little_to_spare(150), little_to_spare(150).releases[0]).outlook_for(10) == :floods
}

test "a start isn't safe if the limit leaves either release short" {
  both = over_the_limit_together()
  (moved, first) = each((0, 5), (1, 7))
  trial = Trial(both, both.releases[moved])
  expect List.filled_by(9, n => trial.outlook_for(first - 1 + n))
    == strip(:safe, 1, :falls_short, 7) + [Outlook.safe]
}

test "a shortfall that the release doesn't add to doesn't count" {
  var refilling = little_to_spare(40)
  refilling.river.places[0].kind = :dam(river.Dam { capacity: 10.00, percent_full: 0, steady: 10 })
  refilling.river.places[0].inflow = [0, 0, 0, 0, 0, 100]
  refilling.releases[0].start = 100
  expect Forecast(refilling).stations[0].steady_outflow()[..24].sum() == 0
  expect by_start(refilling)[100] == :safe
}

test "a steady outflow isn't cut just because more of it bears a release's name" {
  // Lower is never short. The less that it has stored, the more of Release A goes straight through.
  var chain = through_an_empty_dam(100)
  chain.river.places[1].kind = :dam(river.Dam { capacity: 1.00, percent_full: 100, steady: 100 })
  (chain.river.places[1].inflow, chain.river.places[2].kind) = ([100], :gauge)
  draining = Release { id: 1, dam: chain.river.places[1].id, start: 0, length: 1, flow: 270 }
  expect Forecast(chain.with_release(draining)).stations[1].flow_from(:steady)[14] < 360_000
  expect Trial(chain, draining).outlook_for(0) == :safe
}

// The model's dam gives as much of its steady outflow as it has, stored or arriving.
fn modeled_steady(of: Plan, id: PlaceId) -> List<F64> {
  at = model.run(of).first_where(it => it.place.id == id) else panic("there's no such place")
  :dam(dam) = at.place.kind else panic("a release is at a dam")
  at.flow.during.map(volume => min(volume, F64(dam.steady * 3600)))
}

// Nothing floods here, and the release is alone and small, so that many starts are safe.
test "in no hour does a safe start cost its dam any steady outflow" (seed: Seed, pick: u8) {
  var quiet = seed.plan()
  for edit place in quiet.river.places {
    if place.kind is :town(_) { place.kind = :gauge }
  }

  for release in replace(edit quiet.releases, []) {
    moved = Release { ..release, length: min(release.length, 3), flow: 1 + pick % release.flow }
    if Trial(quiet, moved).outlook_for(moved.start) != :safe { continue }
    without = modeled_steady(quiet, moved.dam)
    for hour, volume in modeled_steady(quiet.with_release(moved), moved.dam) {
      expect volume > without[hour] - 180.0
    }
  }
}

// Release A has left North, and reaches Ford on Tuesday in hours 5 to 10.
test "carried water floods the starts that would meet it" {
  tuesday = days_later(fork(), 1)
  trial = Trial(tuesday, tuesday.releases[1])
  expect [0, 2, 3].map(start => trial.outlook_for(start)) == [:floods, :floods, :safe]
}
