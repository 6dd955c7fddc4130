// Moves a plan's week on a day, and keeps the water that's in the river. The claims have their own
// 24 for a day, to keep them apart from the code's `hours_per_day`.
import ./carried { Carried, Trail }
import ./forecast { Forecast }
import ./outlets { block_asks }
import ./past { Past }
import ./plan { Plan, Release, latest_first_day }
import ./river { Inflow, Place, River, hours_between_points }
import ./station { Station }
import ./units { hours, hours_per_day }

// A place keeps its settings and its inflow's clock times, and begins with what it held at
// midnight.
spec fn goes_on_from(later: Place, at: Station) -> Bool {
  Place { ..later, kind: at.place.kind, inflow: at.place.inflow } == at.place
    and every hour in 0..hours - 24 { later.expects(hour) == at.place.expects(hour + 24) }
    and if at.place.kind is :dam(then) {
      later.kind is :dam(now)
        and now.first_volume() == at.operation.stored[24]
        and (now.capacity, now.steady, now.limit) == (then.capacity, then.steady, then.limit)
    } else {
      later.kind == at.place.kind
    }
}

spec fn is_the_rest_of(later: Release, release: Release) -> Bool {
  (later.id, later.dam) == (release.id, release.dam)
    and every hour in 0..hours { block_asks(later, hour) == block_asks(release, hour + 24) }
}

// This is none if the new week would begin too late for the calendar.
pub fn next_day(of: Plan) -> Plan? {
  claim (result is none) == (of.first_day >= latest_first_day)
  claim if result is some(moved) {
    moved.first_day == of.first_day.plus_days(1)
      and moved.carried is not none
      and moved.river.places.size == of.river.places.size
      and every index, at in Forecast(of).stations { goes_on_from(moved.river.places[index], at) }
  }

  // Each block asks for the same water at the same clock times, and none is lost or made up.
  claim if result is some(moved) {
    every release in of.releases {
      release.length == 0
        or release.end() <= 24
        or any later in moved.releases { is_the_rest_of(later, release) }
    }
  }

  claim if result is some(moved) {
    every later in moved.releases {
      any release in of.releases { is_the_rest_of(later, release) }
    }
  }

  if of.first_day >= latest_first_day { return none }
  first_day = try of.first_day.plus_days(1)
  run = Forecast(of)
  moved = River { places: run.stations.map(at => place_next_day(at)) }
  water = Carried { river: moved, trails: trails_at_midnight(run, of.river) }
  releases = of.releases
    .map(it => release_next_day(it))
    .filter(it => it.has_block() or water.has_water_of(it.id))
  Plan { first_day, river: moved, releases, carried: Frozen.of(water) }
}

fn place_next_day(at: Station) -> Place {
  claim goes_on_from(result, at)

  var place = at.place
  inflow: Inflow = place.inflow[min(hours_per_day / hours_between_points, place.inflow.size - 1)..]
  place.inflow = inflow
  if place.kind is :dam(dam) {
    place.kind = :dam(dam.with_midnight_volume(at.operation.stored[hours_per_day]))
  }

  place
}

fn release_next_day(release: Release) -> Release {
  claim is_the_rest_of(result, release)
  claim result.has_block() == (release.has_block() and release.end() > 24)

  start = max(0, release.start - hours_per_day)
  Release { ..release, start, length: max(0, release.end() - hours_per_day) - start }
}

// A place remembers its water for as long as that could take to reach the last gauge. A release
// with none in transit is forgotten, so that its letter can be used again.
fn trails_at_midnight(run: Forecast, on: River) -> List<Trail> {
  var trails = List<Trail>()
  for index, at in run.stations {
    for n, layer in at.layers {
      past = at.pasts[n].a_day_later(layer.volumes, on.longest_way(index))
      if past == Past {} { continue }
      origin = on.places[layer.origin].id
      trails.push(Trail { place: at.place.id, source: layer.source, origin, past })
    }
  }

  in_transit = Set.of(trails.filter(it => it.is_in_transit(on)).map(it => it.source))
  trails.filter(it => it.source is not :release(_) or in_transit.has(it.source))
}

// Forgets the water on its way, so that the river can be changed again.
pub fn afresh(of: Plan) -> Plan {
  claim result.first_day == of.first_day and result.river == of.river and result.carried is none
  claim result.releases == of.releases.filter(it => it.length > 0)

  Plan { ..of, releases: of.releases.filter(it => it.has_block()), carried: none }
}

// The towns that have some hour in their warning now that they wouldn't have after starting afresh.
pub fn towns_losing_hours(of: Plan) -> List<Place> {
  (now, then) = (Forecast(of), Forecast(afresh(of)))
  var losing = List<Place>()
  for index, at in now.stations {
    if loses_hours(at, then.stations[index]) { losing.push(at.place) }
  }

  losing
}

fn loses_hours(now: Station, then: Station) -> Bool {
  claim result == any hour in 0..hours { now.floods(hour) and not then.floods(hour) }

  for hour in 0..hours {
    if now.is_above(hour) and not then.is_above(hour) { return true }
  }

  false
}
