import ./fixtures { fork, south }
import ./plan { Plan }
import ./seeds { Seed }

fn left_dam(of: Plan, release: Int, index: Int, hour: Int) -> List<(Int, Volume)> {
  run = Forecast(of)
  share = shares(run.stations[index], hour).first_where(it => it.source == :release(release))
    else panic("no such share")
  departures(run, of.river, share, index, hour).by_hour()
}

test "a peak is divided among the releases and the inflow" {
  found = shares(Forecast(fork()).stations[2], 30).filter(share => share.volume > 0)
  expect found.map(it => (it.source, it.origin, it.reading))
    == [(:release(0), 0, 750), (:release(1), 1, 600), (:inflow, 2, 100)]
}

test "each share left its dam about a travel time earlier" {
  expect left_dam(fork(), 0, 2, 31) == [(10, 90_000), (11, 180_000), (12, 90_000)]
  expect left_dam(fork(), 1, 2, 30) == [(24, 144_000), (25, 72_000)]
}

test "water is followed back through two stretches that both smooth it" {
  var smoothed = fork()
  smoothed.river.places[2].stretch.smoothing = 1

  // The two triangles make weights of 1, 4, 6, 4 and 1, and the first is before the release.
  expect left_dam(smoothed, 0, 3, 41) == [(10, 90_000), (11, 135_000), (12, 90_000), (13, 22_500)]
}

test "water is followed back over a full dam's spillway" {
  var chain = fork()
  chain.river.places[0].flows_to = south
  chain.river.places[1].kind = :dam(river.Dam { capacity: 1.00, percent_full: 100, steady: 0 })
  chain.releases.truncate(1)
  expect left_dam(chain, 0, 2, 37) == [(10, 90_000), (11, 135_000), (12, 90_000), (13, 22_500)]
}

test "two dams' spills that pass the same town are traced apart" {
  var full = fork()
  for index in 0..2 {
    full.river.places[index].kind = :dam(river.Dam { capacity: 1.00, percent_full: 100, steady: 0 })
  }

  // South's inflow averages 1, 3, 5, 7 and then 9 m³/s, and it all spills.
  (full.river.places[0].inflow, full.river.places[1].inflow) = ([40], [0, 12])
  full.river.places[2].stretch.smoothing = 1
  full.releases.clear()
  run = Forecast(full)
  spills = shares(run.stations[3], 18).filter(it => it.source == :spill)

  // The two triangles make weights of 1, 4, 6, 4 and 1.
  expect spills.map(it => departures(run, full.river, it, 3, 18).by_hour()) == [
    [(-14, 9000), (-13, 36_000), (-12, 54_000), (-11, 36_000), (-10, 9000)],
    [(0, 225), (1, 2700), (2, 6750), (3, 6300), (4, 2025)],
  ]
}

test "even one cubic meter is traced to the hour that it left" (along: Stretch) {
  trickle: Hourly = List.filled_by(168, hour => Int(hour == 5))
  arrival = along.convey(trickle, Past {}).arriving.find(1) else panic("it never arrived")
  expect step_back(Timing { first: arrival, volumes: [1] }, trickle, Past {}, along).by_hour()
    == [(5, 1)]
}

test "a release's water left while that release was running" (seed: Seed, hour: Hour) {
  grown = seed.plan()
  for release in grown.releases {
    for (left, _) in left_dam(grown, release.id, grown.river.places.size - 1, hour) {
      expect release.start <= left < release.end() and left <= hour
    }
  }
}
