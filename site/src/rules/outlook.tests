import ./fixtures { fork }
import ./model
import ./seeds { Seed }

fn late_for(of: Plan, release: Int, start: Int) -> Text {
  town_not_passed(of.river, Release { ..of.releases[release], start })?.name else "nowhere"
}

// Each release runs for 4 hours. Ford is up to 21 hours below North, and up to 7 below South.
test "a release is late from the first start at which any of it could miss the week" {
  expect [143, 144].map(start => late_for(fork(), 0, start)) == ["nowhere", "Ford"]
  expect [157, 158].map(start => late_for(fork(), 1, start)) == ["nowhere", "Ford"]
}

test "the town that's named is the first that the water may not have passed" {
  var longer = fork()
  longer.river.places[3].kind = :town(500)
  expect [133, 134, 143, 144].map(start => late_for(longer, 0, start))
    == ["nowhere", "Mouth", "Mouth", "Ford"]
}

test "a release that isn't late has no water left above any town as the week ends" (seed: Seed) {
  grown = seed.plan()
  run = Forecast(grown)
  for release in grown.releases.filter(it => town_not_passed(grown.river, it) is none) {
    for at in run.stations.filter(it => leads_to_a_town(grown.river, it.place)) {
      arrived = at.delivery.layers.filter(it => it.source == :release(release.id))
      expect arrived.sum(it => it.volumes.sum()) == at.flow_from(:release(release.id)).sum()
    }
  }
}

fn leads_to_a_town(on: River, from: Place) -> Bool {
  on.places.any(it => from.flows_to == it.id and (it.kind is :town(_) or leads_to_a_town(on, it)))
}

test "a start isn't safe if it takes the water that another release needs" {
  // North holds enough for one release, and takes 80 hours to gather as much again.
  var shared = fork()
  shared.river.places[0].kind = :dam(river.Dam { capacity: 1.44, percent_full: 100, steady: 0 })
  shared.river.places[0].inflow = [5]
  moved = Release { ..shared.releases[0], id: 1 }
  shared.releases[0].start = 100
  outlooks = [10, 60, 100].map(start => outlook_for(shared, Release { ..moved, start }))
  expect outlooks == [:safe, :runs_dry, :floods]
}

// The model's dam gives as much of its steady outflow as it has, stored or arriving.
fn modeled_steady(of: Plan, id: PlaceId) -> List<F64> {
  at = model.run(of).first_where(it => it.place.id == id) else panic("there's no such place")
  :dam(dam) = at.place.kind else panic("a release is at a dam")
  at.flow.during.map(volume => min(volume, F64(dam.steady * 3600)))
}

// Nothing floods here, and the release is alone and small, so that many starts are safe.
test "in no hour does a safe start cost its dam any steady outflow" (seed: Seed, pick: u8) {
  var quiet = seed.plan()
  for edit place in quiet.river.places {
    if place.kind is :town(_) { place.kind = :gauge }
  }

  for release in replace(edit quiet.releases, []) {
    moved = Release { ..release, length: min(release.length, 3), flow: 1 + pick % release.flow }
    if outlook_for(quiet, moved) != :safe { continue }
    without = modeled_steady(quiet, moved.dam)
    for hour, volume in modeled_steady(quiet.with_release(moved), moved.dam) {
      expect volume > without[hour] - 180.0
    }
  }
}
