// What would happen if one release started at another time, and the rest of the plan stayed.
import ./forecast { Forecast }
import ./outlets { block_asks }
import ./plan { Plan, Release }
import ./river { Place, PlaceId, River }
import ./units { hours }

pub type Outlook = safe | floods | runs_dry | too_late

spec fn any_town_floods(run: Forecast) -> Bool {
  any at in run.stations {
    any hour in 0..hours { at.floods(hour) }
  }
}

spec fn any_release_is_short(run: Forecast, of: Plan) -> Bool {
  any at in run.stations {
    any release in of.releases {
      release.dam == at.place.id and any hour in 0..hours {
        at.passes(:release(release.id), hour) < block_asks(release, hour)
      }
    }
  }
}

// A dam's steady outflow is served first, from what it has stored and what's arriving.
spec fn steady_given(run: Forecast, id: PlaceId) -> Int {
  run.stations.sum(at => {
    if at.place.id == id and at.place.kind is :dam(dam) {
      range_list(0, hours)
        .sum(hour => min(dam.steady * 3600, at.operation.stored[hour] + at.arriving[hour]))
    } else {
      0
    }
  })
}

// A start isn't safe if it only avoids the flood by leaving some release short of water, or by
// putting the flood off until after the week.
pub fn outlook_for(of: Plan, moved: Release) -> Outlook {
  spec then = of.with_release(moved)
  claim result
    == if any_town_floods(Forecast(then)) {
      Outlook.floods
    } else if any_release_is_short(Forecast(then), then) {
      :runs_dry
    } else if town_not_passed(of.river, moved) is not none {
      :too_late
    } else {
      :safe
    }

  // A safe start never costs its dam any steady outflow.
  claim if result == :safe {
    steady_given(Forecast(then), moved.dam)
      >= steady_given(Forecast(of.without_release(moved.id)), moved.dam)
  }

  tried = of.with_release(moved)
  run = Forecast(tried)
  if run.stations.any(at => at.hours_above() > 0) { return :floods }
  is_short = run.stations.any(at => tried.releases_at(at.place.id).any(it => at.shortfall(it) > 0))
  if is_short { return :runs_dry }
  if town_not_passed(of.river, moved) is none { :safe } else { :too_late }
}

// The first town, from `index` down, that water hasn't passed by the end of the week, if it's slow
// on every stretch and has passed `index` after `elapsed` hours.
spec fn first_late_town(on: River, index: Int, elapsed: Int) -> Place? {
  require index >= 0
  decreases on.places.size - index

  place = try on.places.get(index)
  if place.kind is :town(_) and elapsed > hours { return place }
  first_late_town(on, on.below(index), elapsed + place.onward().travel + place.onward().smoothing)
}

// The first town that some of a release's water may reach only after the week has ended.
pub fn town_not_passed(on: River, release: Release) -> Place? {
  claim every index, place in on.places {
    if place.id == release.dam {
      result == first_late_town(on, index, release.start + release.length)
    }
  }

  dam = try on.index_of(release.dam)
  course = on.course(dam)
  var passed_by = release.end()
  for step, index in course {
    invariant first_late_town(on, course.get(step) else on.places.size, passed_by)
      == first_late_town(on, dam, release.end())

    if on.places[index].kind is :town(_) and passed_by > hours { return on.places[index] }
    passed_by += on.stretch_below(index).latest()
  }

  none
}

// `by_start` has an outlook for each hour that the release could start in.
pub fn nearest_safe(by_start: [Outlook], from: Int) -> Int? {
  claim (result is none) == not by_start.has(:safe)
  claim if result is some(found) {
    0 <= found < by_start.size and by_start[found] == :safe and every start, other in by_start {
      other != :safe or (found - from).abs() <= (start - from).abs()
    }
  }

  var best: Int? = none
  for start, outcome in by_start {
    if outcome != :safe { continue }
    if best is some(so_far) and (so_far - from).abs() <= (start - from).abs() { continue }
    best = start
  }

  best
}
