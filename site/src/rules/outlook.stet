// What would happen if one release started at another time, and the rest of the plan stayed.
import ./forecast { Forecast }
import ./outlets { block_asks }
import ./plan { Plan, Release }
import ./river { Place, PlaceId, River }
import ./units { Hour, hours }

pub type Outlook = safe | floods | falls_short | cuts_steady | too_late

spec fn any_town_floods(run: Forecast) -> Bool {
  any at in run.stations {
    any hour in 0..hours { at.floods(hour) }
  }
}

spec fn any_release_is_short(run: Forecast, of: Plan) -> Bool {
  any at in run.stations {
    any release in of.releases {
      release.dam == at.place.id and any hour in 0..hours {
        at.passes(:release(release.id), hour) < block_asks(release, hour)
      }
    }
  }
}

fn falls_short(run: Forecast, of: Plan) -> Bool {
  proved require every at in run.stations { at.keeps_to_blocks(of) }
  claim result == any_release_is_short(run, of)

  run.stations.any(at => of.releases_at(at.place.id).any(it => at.shortfall(it) > 0))
}

// What a dam gives of its steady outflow over the week.
spec fn steady_given(run: Forecast, dam: PlaceId) -> Int {
  opaque

  run.stations.sum(at => {
    if at.place.id == dam { range_list(0, hours).sum(hour => at.gives_steadily(hour)) } else { 0 }
  })
}

fn steady_total(run: Forecast, dam: PlaceId) -> Int {
  claim result == steady_given(run, dam)

  run.stations.sum(at => if at.place.id == dam { at.steady_outflow().sum() } else { 0 })
}

// One release's starts are all compared with the same week without it, which is forecast once.
pub type Trial { plan: Plan, release: Release, steady_without: Int }
  claim @steady_without == steady_given(Forecast(@plan.without_release(@release.id)), @release.dam)

pub fn Trial.new(of: Plan, release: Release) -> Trial {
  claim result.plan == of and result.release == release

  without = Forecast(of.without_release(release.id))
  Trial { plan: of, release, steady_without: steady_total(without, release.dam) }
}

// A start isn't safe if it only avoids the flood by leaving some release short of water, by taking
// the water of its dam's steady outflow, or by putting the flood off until after the week.
pub fn Trial.outlook_for(self, start: Hour) -> Outlook {
  require start + @release.length <= hours
  spec shifted = Release { ..@release, start }
  spec then = @plan.with_release(shifted)
  spec without = @plan.without_release(@release.id)
  claim result
    == if any_town_floods(Forecast(then)) {
      Outlook.floods
    } else if any_release_is_short(Forecast(then), then) {
      :falls_short
    } else if steady_given(Forecast(then), @release.dam) < @steady_without {
      :cuts_steady
    } else if town_not_passed(@plan.river, shifted) is not none {
      :too_late
    } else {
      :safe
    }

  // A safe start never costs its dam any steady outflow.
  claim if result == :safe {
    steady_given(Forecast(then), @release.dam) >= steady_given(Forecast(without), @release.dam)
  }

  moved = Release { ..@release, start }
  tried = @plan.with_release(moved)
  run = Forecast(tried)
  if run.stations.any(at => at.hours_above() > 0) { return :floods }
  if falls_short(run, tried) { return :falls_short }
  if steady_total(run, moved.dam) < @steady_without { return :cuts_steady }
  if town_not_passed(@plan.river, moved) is none { :safe } else { :too_late }
}

// The first town, from `index` down, that water hasn't passed by the end of the week, if it's slow
// on every stretch and has passed `index` after `elapsed` hours.
spec fn first_late_town(on: River, index: Int, elapsed: Int) -> Place? {
  require index >= 0
  decreases on.places.size - index

  place = try on.places.get(index)
  if place.kind is :town(_) and elapsed > hours { return place }
  first_late_town(on, on.below(index), elapsed + place.onward().travel + place.onward().smoothing)
}

// The first town that some of a release's water may reach only after the week has ended.
pub fn town_not_passed(on: River, release: Release) -> Place? {
  claim every index, place in on.places {
    if place.id == release.dam {
      result == first_late_town(on, index, release.start + release.length)
    }
  }

  town_not_passed_from(on, release.dam, release.end())
}

// Any carried water left before a release's block, so it's only asked about if there's no block.
pub fn town_awaiting(of: Plan, release: Release) -> Place? {
  if not release.has_block() and of.carried is some(water) {
    left = water.past_of(release.dam, :release(release.id), release.dam)
    return town_not_passed_from(of.river, release.dam, left.ended())
  }

  town_not_passed(of.river, release)
}

fn town_not_passed_from(on: River, from: PlaceId, ended: Int) -> Place? {
  claim every index, place in on.places {
    if place.id == from { result == first_late_town(on, index, ended) }
  }

  dam = try on.index_of(from)
  course = on.course(dam)
  var passed_by = ended
  for step, index in course {
    invariant first_late_town(on, course.get(step) else on.places.size, passed_by)
      == first_late_town(on, dam, ended)

    if on.places[index].kind is :town(_) and passed_by > hours { return on.places[index] }
    passed_by += on.stretch_below(index).latest()
  }

  none
}

// `by_start` has an outlook for each hour that the release could start in.
pub fn nearest_safe(by_start: [Outlook], from: Int) -> Int? {
  claim (result is none) == not by_start.has(:safe)
  claim if result is some(found) {
    0 <= found < by_start.size and by_start[found] == :safe and every start, other in by_start {
      other != :safe or (found - from).abs() <= (start - from).abs()
    }
  }

  var best: Int? = none
  for start, outcome in by_start {
    if outcome != :safe { continue }
    if best is some(so_far) and (so_far - from).abs() <= (start - from).abs() { continue }
    best = start
  }

  best
}
