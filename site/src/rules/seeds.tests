// Generated seeds grow into busy rivers of every size, whose reservoirs often run dry or spill.
// The ids of their places and releases are in no order.
import random { Rng }
import ./fixtures { monday }
import ./forecast { Forecast }
import ./plan { Plan, Release, max_releases }
import ./rerouting { with_settings }
import ./reshaping { slid }
import ./river {
  Capacity, Dam, Inflow, Kind, Limit, Place, PlaceId, River, inflow_points, max_places,
}
import ./stretch { Stretch, max_smoothing, max_travel }
import ./units { hours, max_flow }

// Limits are drawn apart from the rest, so a number grows the same river with them and without.
pub data Seed { number: u64, has_limits: Bool = false }

pub fn Seed.plan(self) -> Plan {
  var rng = random.new(@number)
  top_flow = if rng.chance(0.8) { 250 } else { max_flow }
  ids = rng.sample(List.filled_by(max_places, n => PlaceId(n)), 1 + rng.below(max_places))
  var places = List<Place>()
  for index, id in ids {
    places.push(grow_place(edit rng, id, ids[index + 1..], top_flow))
  }

  dams = places.filter(it => it.kind is :dam(_))
  count = up_to(edit rng, if rng.chance(0.9) { 8 } else { max_releases })
  var releases = List<Release>()
  for id in rng.sample(List.filled_by(max_releases, n => n), count) {
    dam = rng.choice(dams) else break
    start = up_to(edit rng, hours - 1)
    length = 1 + up_to(edit rng, hours - 1 - start)
    flow = 1 + up_to(edit rng, top_flow - 1)
    releases.push(Release { id, dam: dam.id, start, length, flow })
  }

  @limited(Plan { first_day: monday, river: River { places }, releases })
}

fn grow_place(edit rng: Rng, id: PlaceId, below: [PlaceId], top_flow: Int) -> Place {
  kind: Kind = match rng.below(5) {
    0 | 1 => :dam(Dam {
      capacity: Capacity.units(1 + up_to(edit rng, top_flow * 4)),
      percent_full: up_to(edit rng, 100),
      steady: up_to(edit rng, top_flow / 4),
    })
    2 | 3 => :town(up_to(edit rng, min(top_flow * 2, max_flow)))
    else => :gauge
  }

  top_inflow = up_to(edit rng, if rng.chance(0.7) { top_flow / 8 } else { top_flow })
  points = 1 + up_to(edit rng, inflow_points - 1)
  inflow: Inflow = List.filled_by(points, _ => up_to(edit rng, top_inflow))

  // Most stretches are short, so that water gets to the mouth within the week.
  travel = up_to(edit rng, if rng.chance(0.8) { 12 } else { max_travel })
  stretch = Stretch { travel, smoothing: up_to(edit rng, min(travel, max_smoothing)) }
  Place { id, name: "Place {id}", kind, inflow, flows_to: rng.choice(below), stretch }
}

fn Seed.limited(self, of: Plan) -> Plan {
  if not @has_limits { return of }
  var rng = random.new(~@number)
  var limited = of
  for edit place in limited.river.places {
    if edit place.kind is :dam(dam) {
      dam.limit = grow_limit(edit rng, dam, of.releases_at(place.id))
    }
  }

  limited
}

// It's anything from the steady outflow to all that the dam could be asked for.
fn grow_limit(edit rng: Rng, dam: Dam, releases: [Release]) -> Limit? {
  if rng.chance(0.2) { return none }
  (dam.steady + up_to(edit rng, releases.sum(it => it.flow))).clamp(1, max_flow)
}

// What a forecaster might do on one morning. Changing a place also puts the river in a new order.
pub fn Seed.edited(self, of: Plan, day: Int) -> Plan {
  var rng = random.new(@number +% u64(day + 1))
  var edited = of
  for place in of.river.places {
    if rng.chance(0.6) { continue }
    var changed = Place { ..place, inflow: List.filled_by(7, _ => up_to(edit rng, 80)) }
    if edit changed.kind is :dam(dam) {
      (dam.limit, dam.steady) = (none, up_to(edit rng, 60))
      if @has_limits {
        dam.limit = grow_limit(edit rng, dam, of.releases_at(place.id))
      }

      if rng.chance(0.3) { dam = dam.with_percent_full(up_to(edit rng, 100)) }
    }

    edited = with_settings(edited, changed)
  }

  for release in of.releases.filter(it => it.has_block()) {
    if rng.chance(0.2) {
      edited = edited.without_release(release.id)
    } else if rng.chance(0.2) {
      edited = edited.with_release(slid(release, rng.below(48) - 24))
    }
  }

  for dam in of.river.places.filter(it => it.kind is :dam(_)) {
    id = edited.free_id() else break
    (start, length, flow) = (rng.below(30), 1 + rng.below(30), 1 + up_to(edit rng, 250))
    edited = edited.with_release(Release { id, dam: dam.id, start, length, flow })
  }

  edited
}

// Five places and four releases, with flows up to 256 m³/s. A river with no dam has no releases.
pub fn Seed.small_plan(self) -> Plan {
  var rng = random.new(@number)
  ids = List.filled_by(5, n => PlaceId(n))
  var places = List<Place>()
  for index, id in ids {
    places.push(grow_small_place(edit rng, id, ids[index + 1..]))
  }

  dams = places.filter(it => it.kind is :dam(_))
  var releases = List<Release>()
  for id in 0..4 {
    dam = rng.choice(dams) else break
    start = up_to(edit rng, hours - 1)
    length = min(1 + up_to(edit rng, hours - 1), hours - start)
    releases.push(Release { id, dam: dam.id, start, length, flow: 1 + up_to(edit rng, 255) })
  }

  @limited(Plan { first_day: monday, river: River { places }, releases })
}

fn grow_small_place(edit rng: Rng, id: PlaceId, below: [PlaceId]) -> Place {
  size = up_to(edit rng, 255)
  dam = Dam {
    capacity: Capacity.units(size + 1),
    percent_full: up_to(edit rng, 100),
    steady: up_to(edit rng, 31),
  }

  kind: Kind = if rng.chance(0.5) { :dam(dam) } else { :town(size) }
  inflow: Inflow = List.filled_by(3, _ => up_to(edit rng, 255))
  travel = up_to(edit rng, max_travel)
  stretch = Stretch { travel, smoothing: up_to(edit rng, min(travel, max_smoothing)) }
  Place { id, name: "Place {id}", kind, inflow, flows_to: rng.choice(below), stretch }
}

// Each end of the range comes up one time in eight.
fn up_to(edit rng: Rng, most: Int) -> Int {
  match rng.below(8) {
    0 => 0
    1 => most
    else => rng.below(most + 1)
  }
}

// The tests that take a Seed would go on passing if its rivers became dull.
test "the generated rivers have what the other tests rely on" {
  plans = List.filled_by(100, n => Seed { number: u64(n) }.plan())
  expect Set.of(plans.map(it => it.river.places.size)).size == max_places
  expect plans.count(it => Int(it.river.places[0].id) != 0) > 80

  var rises_late = 0, floods = 0, runs_dry = 0, passes_a_release_on = 0
  for grown in plans {
    for index, at in Forecast(grown).stations {
      rises_late += Int(at.inflow[hours - 1] > at.inflow[hours - 2])
      floods += Int(0 < at.hours_above() < hours)
      runs_dry += grown.releases_at(at.place.id).count(it => 0 < at.shortfall(it) < it.volume())
      is_dam = at.place.kind is :dam(_)
      passes_a_release_on += at.layers.count(
        it => is_dam and it.origin != index and it.volumes.sum() > 0
      )
    }
  }

  expect [rises_late, floods, runs_dry, passes_a_release_on].all(count => count >= 20)
}
