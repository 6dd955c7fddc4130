// What would happen if one release started at another time, and the rest of the plan stayed.
import ./forecast { Forecast }
import ./plan { Plan, Release }
import ./river { Place, River }
import ./units { hours }

pub type Outlook = safe | floods | runs_dry | too_late

// A start isn't safe if it only avoids the flood by leaving some release short of water, or by
// putting the flood off until after the week.
pub fn outlook_for(of: Plan, moved: Release) -> Outlook {
  tried = of.with_release(moved)
  run = Forecast(tried)
  if run.stations.any(at => at.hours_above() > 0) { return :floods }
  is_short = run.stations.any(at => tried.releases_at(at.place.id).any(it => at.shortfall(it) > 0))
  if is_short { return :runs_dry }
  if town_not_passed(of.river, moved) is none { :safe } else { :too_late }
}

// The first town that some of a release's water may reach only after the week has ended.
pub fn town_not_passed(on: River, release: Release) -> Place? {
  var passed_by = release.end()
  for index in on.course(try on.index_of(release.dam)) {
    if on.places[index].kind is :town(_) and passed_by > hours { return on.places[index] }
    passed_by += on.stretch_below(index).latest()
  }

  none
}

// `by_start` has an outlook for each hour that the release could start in.
pub fn nearest_safe(by_start: [Outlook], from: Int) -> Int? {
  claim (result is none) == not by_start.has(:safe)
  claim if result is some(found) {
    0 <= found < by_start.size and by_start[found] == :safe and every start, other in by_start {
      other != :safe or (found - from).abs() <= (start - from).abs()
    }
  }

  var best: Int? = none
  for start, outcome in by_start {
    if outcome != :safe { continue }
    if best is some(so_far) and (so_far - from).abs() <= (start - from).abs() { continue }
    best = start
  }

  best
}
