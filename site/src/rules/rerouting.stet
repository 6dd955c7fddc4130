// Changes to the river itself, and the reasons for refusing them.
import ./plan { Plan }
import ./river { Dam, Kind, Place, PlaceId, River, max_places }
import ./stretch { Smoothing, Stretch, max_smoothing, max_travel }

part proofs/rerouting

pub type Addition = dam | town | gauge

// A new place starts a branch above another, or goes on the stretch below it.
pub type Side = above | below

// If carried water is one of two reasons, it's the one that's given.
pub type Refusal = carries_water | full | join_too_long(hours: Int) | not_one_mouth | has_a_loop

table first_settings(addition: Addition) -> Kind {
  :dam   => :dam(Dam { capacity: 20.00, percent_full: 80, steady: 5 })
  :town  => :town(300)
  :gauge => :gauge
}

// A place can flow to any other that isn't upstream of it.
pub fn destinations(on: River, id: PlaceId) -> List<Place> {
  var found = List<Place>()
  for index, place in on.places {
    if on.course(index).all(passed => on.places[passed].id != id) { found.push(place) }
  }

  found
}

// Gives a place the name, inflow, and dam's or town's figures of `changed`, which is the same kind
// of place. That's allowed in any week, since the place keeps its route.
pub fn with_settings(of: Plan, changed: Place) -> Plan {
  claim result.carried == of.carried

  places = of.river.places.map(place => {
    if place.id != changed.id { return place }
    Place { ..changed, flows_to: place.flows_to, stretch: place.stretch }
  })

  rebuilt(of, places) catch _ { panic("no route has changed") }
}

// Sets where a place flows to, and the stretch that takes its water there.
pub fn with_route(of: Plan, id: PlaceId, flows_to: PlaceId, stretch: Stretch) -> Plan {
  claim (fails :carries_water) == (of.carried is not none)
  claim if succeeds { result.carried == of.carried }

  refuse_if_moved_on(of)
  places =
    of.river.places.map(it => if it.id == id { Place { ..it, flows_to, stretch } } else { it })
  rebuilt(of, places)
}

// This also returns the new place's id. A stretch that it divides keeps its total travel time, and
// its spread as nearly as whole hours allow.
pub fn with_new_place(
  of: Plan,
  addition: Addition,
  side: Side,
  beside: PlaceId,
) -> (Plan, PlaceId) {
  claim (fails :carries_water) == (of.carried is not none)

  refuse_if_moved_on(of)
  id = List.filled_by(max_places, n => PlaceId(n)).first_where(n => of.river.find(n) is none)
    else fail Refusal.full
  var added = Place {
    id,
    name: "New {addition.name} {id + 1}",
    kind: first_settings(addition),
    inflow: [if side == :above { 5 } else { 0 }],
    flows_to: beside,
    stretch: Stretch { travel: 8, smoothing: 3 },
  }

  index = of.river.index_of(beside) else panic("there's no such place")
  var places = of.river.places
  if side == :below {
    edit upper = places[index]
    if upper.flows_to is not none { (upper.stretch, added.stretch) = halves(upper.stretch) }
    (upper.flows_to, added.flows_to) = (id, upper.flows_to)
  }

  // It goes next to its neighbor, so that the branches keep their order.
  places.insert(index, added)
  (rebuilt(of, places), id)
}

// The hours that the longest joined stretch would take if a place were removed, or 0 if there'd be
// no such stretch.
fn longest_join(on: River, removed: Place) -> Int {
  if removed.flows_to is none { return 0 }
  on.feeders(removed.id).map(it => it.stretch.travel + removed.stretch.travel).max() else 0
}

// Whatever flowed to the place now flows past it. A dam takes its releases with it.
pub fn without_place(of: Plan, id: PlaceId) -> Plan {
  claim (fails :carries_water) == (of.carried is not none)
  claim if succeeds and of.river.find(id) is some(gone) {
    every now in result.river.places {
      any then in of.river.places { keeps_its_time(now, then, gone) }
    }
  }

  refuse_if_moved_on(of)
  removed = of.river.find(id) else panic("there's no such place")
  longest = longest_join(of.river, removed)
  if longest > max_travel { fail Refusal.join_too_long(longest) }
  var places = of.river.places.filter(place => place.id != id)
  for edit place in places {
    if place.flows_to != id { continue }
    place.flows_to = removed.flows_to
    if removed.flows_to is not none { place.stretch = joined(place.stretch, removed.stretch) }
  }

  rebuilt(of, places)
}

// Water from a place goes where it did, or on past the one that's `gone`, and takes just as long.
spec fn keeps_its_time(now: Place, then: Place, gone: Place) -> Bool {
  if then.flows_to != gone.id {
    now == then
  } else {
    (now.id, now.flows_to) == (then.id, gone.flows_to)
      and (gone.flows_to is none or now.stretch.travel == then.stretch.travel + gone.stretch.travel)
  }
}

// How widely a smoothing spreads water. From one stretch to the next it's spreads that add up, and
// not smoothings.
fn spread(smoothing: Smoothing) -> Int { smoothing * (smoothing + 2) }

// `chosen` is nearer than `other` to the spread that's wanted, or as near and no wider.
spec fn beats(chosen: Int, other: Int, wanted: Int) -> Bool {
  ((chosen - wanted).abs(), chosen) <= ((other - wanted).abs(), other)
}

fn halves(whole: Stretch) -> (Stretch, Stretch) {
  claim result.0.travel == whole.travel / 2 and result.0.travel + result.1.travel == whole.travel
  claim 0 <= result.1.smoothing - result.0.smoothing <= 1
  claim every above: Smoothing {
    every below: Smoothing {
      if 0 <= below - above <= 1 and above <= result.0.travel and below <= result.1.travel {
        chosen = spread(result.0.smoothing) + spread(result.1.smoothing)
        beats(chosen, spread(above) + spread(below), spread(whole.smoothing))
      }
    }
  }

  // The pairs go (0, 0), (0, 1), (1, 1), (1, 2) and so on, so each is known by its sum.
  pairs = min(whole.travel, max_smoothing * 2) + 1
  spreads = List.filled_by(pairs, sum => spread(sum / 2) + spread(sum - sum / 2))
  smoothing = nearest(spreads, spread(whole.smoothing))
  prove every sum in smoothing..pairs { spreads[smoothing] <= spreads[sum] }
  prove every above: Smoothing {
    every below: Smoothing {
      if 0 <= below - above <= 1 and above + below < pairs {
        spreads[above + below] == spread(above) + spread(below)
      }
    }
  }

  upper = Stretch { travel: whole.travel / 2, smoothing: smoothing / 2 }
  (upper, Stretch { travel: whole.travel - upper.travel, smoothing: smoothing - upper.smoothing })
}

fn joined(upper: Stretch, lower: Stretch) -> Stretch {
  require upper.travel + lower.travel <= max_travel
  claim result.travel == upper.travel + lower.travel
  claim every other: Smoothing {
    beats(
      spread(result.smoothing),
      spread(other),
      spread(upper.smoothing) + spread(lower.smoothing),
    )
  }

  wanted = spread(upper.smoothing) + spread(lower.smoothing)
  spreads = List.filled_by(max_smoothing + 1, n => spread(n))
  smoothing = nearest(spreads, wanted)
  prove smoothing <= upper.smoothing + lower.smoothing by {
    spec sum = upper.smoothing + lower.smoothing
    if sum < smoothing { prove wanted <= spreads[sum] < spreads[smoothing] }
  }

  Stretch { travel: upper.travel + lower.travel, smoothing }
}

// The position of the spread that's nearest to the one that's wanted. A tie goes to the first.
fn nearest(spreads: [Int], wanted: Int) -> Int {
  require not spreads.is_empty()
  claim 0 <= result < spreads.size
  claim every index, other in spreads {
    ((spreads[result] - wanted).abs(), result) <= ((other - wanted).abs(), index)
  }

  var best = 0
  for index, other in spreads {
    if (other - wanted).abs() < (spreads[best] - wanted).abs() { best = index }
  }

  best
}

// Carried water is due by the places and stretches that it set out on.
fn refuse_if_moved_on(of: Plan) {
  if of.is_moved_on() { fail Refusal.carries_water }
}

fn rebuilt(of: Plan, places: [Place]) -> Plan {
  claim if succeeds {
    every place in result.river.places { places.has(place) }
  }

  [mouth] = places.filter(place => place.flows_to is none) else fail Refusal.not_one_mouth
  ordered = basin(places, mouth)
  if ordered.size != places.size { fail Refusal.has_a_loop }
  releases = of.releases.filter(release => places.any(place => place.id == release.dam))
  Plan { ..of, river: River { places: ordered }, releases }
}

// Everything that drains to `mouth`, a whole branch at a time, and then `mouth` itself.
fn basin(places: [Place], mouth: Place) -> List<Place> {
  claim every place in result { place == mouth or places.has(place) }

  var found =
    places.filter(place => place.flows_to == mouth.id).flat_map(feeder => basin(places, feeder))
  found.push(mouth)
  found
}
