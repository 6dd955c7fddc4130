import ./fixtures { ford, fork, mouth, north }
import ./seeds { Seed }

fn sketch(of: Plan) -> Text {
  places = of.river.places
  places
    .map(place => {
      next = places.first_where(it => place.flows_to == it.id) else return "{place.name}"
      "{place.name} {place.stretch.travel}h {next.name}"
    })
    .join(", ")
}

test "a new branch is listed with the others above its place" {
  expect sketch(with_new_place(fork(), :gauge, :above, north).0)
    == "New gauge 5 8h North, North 20h Ford, South 6h Ford, Ford 10h Mouth, Mouth"
}

test "a place divides its stretch, and removing it joins that again" {
  (divided, id) = with_new_place(fork(), :town, :below, north)
  expect sketch(divided).starts_with("North 10h New town 5, New town 5 10h Ford")
  expect without_place(divided, id) == fork()
}

fn stretch(travel: Int, smoothing: Int) -> Stretch { Stretch { travel, smoothing } }

expect halves(stretch(9, 4)) == (stretch(4, 2), stretch(5, 3))
expect halves(stretch(10, 10)) == (stretch(5, 5), stretch(5, 5))
expect joined(stretch(8, 5), stretch(8, 5)) == stretch(16, 7)
expect joined(stretch(36, 24), stretch(36, 24)) == stretch(72, 24)

test "adding a gauge and removing it gives back every place" (seed: Seed) {
  grown = seed.plan()
  for above in grown.river.places.filter(it => it.stretch.smoothing * 2 <= it.stretch.travel) {
    (gauged, id) = with_new_place(grown, :gauge, :below, above.id) catch :full { continue }
    restored = without_place(gauged, id)
    expect Set.of(restored.river.places) == Set.of(grown.river.places)
  }
}

test "a dam takes its releases with it" {
  expect without_place(fork(), north).releases == [fork().releases[1]]
}

test "the last gauge can be removed however far away it is, since that joins no stretches" {
  var far = fork()
  for edit place in far.river.places { place.stretch.travel = 72 }
  expect sketch(without_place(far, mouth)) == "North 72h Ford, South 72h Ford, Ford"
}

test "the river can't be given a loop or a second mouth" {
  expect destinations(fork().river, ford).map(place => place.id) == [mouth]
  expect with_route(fork(), ford, north, stretch(10, 0)) fails :has_a_loop
  shorter = without_place(fork(), mouth)
  expect sketch(shorter) == "North 20h Ford, South 6h Ford, Ford"
  expect without_place(shorter, ford) fails :not_one_mouth
}

fn is_too_far_to_join(on: River, middle: Place) -> Bool {
  on.places.any(it => it.flows_to == middle.id and it.stretch.travel + middle.stretch.travel > 72)
}

type Step = add(Addition, Side) | remove | reroute(u8)

test "a change is refused only for a reason that the page gives" (steps: List<(Step, u8)>) {
  var current = fork()
  for (step, pick) in steps {
    place = copy current.river.places[pick % current.river.places.size]
    match step {
      :add(addition, side) => if current.river.places.size == max_places {
        expect with_new_place(current, addition, side, place.id) fails :full
      } else {
        current = with_new_place(current, addition, side, place.id).0
      }
      :remove => if place.flows_to is none and current.river.feeders(place.id).size != 1 {
        expect without_place(current, place.id) fails :not_one_mouth
      } else if place.flows_to is not none and is_too_far_to_join(current.river, place) {
        expect without_place(current, place.id) fails :join_too_long(_)
      } else {
        current = without_place(current, place.id)
      }
      :reroute(choice) => {
        choices = destinations(current.river, place.id)
        if choices.is_empty() { continue }
        current = with_route(current, place.id, choices[choice % choices.size].id, place.stretch)
      }
    }
  }
}

test "removing a place changes only the stretches that led to it" (seed: Seed) {
  grown = seed.plan()
  for removed in grown.river.places.filter(it => it.flows_to is not none) {
    if is_too_far_to_join(grown.river, removed) {
      expect without_place(grown, removed.id) fails :join_too_long(_)
      continue
    }

    smaller = without_place(grown, removed.id)
    expect smaller.releases == grown.releases.filter(it => it.dam != removed.id)
    expect smaller.river.places.size == grown.river.places.size - 1
    for place in grown.river.places.filter(it => it.id != removed.id) {
      var expected = copy place
      if place.flows_to == removed.id {
        expected.flows_to = removed.flows_to
        expected.stretch = joined(place.stretch, removed.stretch)
      }

      expect smaller.river.places.has(expected)
    }
  }
}

test "adding a place changes only the stretch that it's on" (
  seed: Seed,
  what: Addition,
  side: Side,
) {
  grown = seed.plan()
  for beside in grown.river.places {
    (larger, id) = with_new_place(grown, what, side, beside.id) catch :full { continue }
    added = larger.river.find(id) else panic("it wasn't added")
    expect larger.releases == grown.releases
    expect larger.river.places.size == grown.river.places.size + 1
    expect grown.river.places.all(it => it.id == beside.id or larger.river.places.has(it))

    var expected = copy beside
    if side == :below { expected.flows_to = id }
    if side == :below and beside.flows_to is not none {
      (upper, lower) = halves(beside.stretch)
      expected.stretch = upper
      expect added.stretch == lower
    }

    expect larger.river.places.has(expected)
    expect added.flows_to == if side == :below { beside.flows_to } else { beside.id }
  }
}

// The hours from each place to each one below it.
fn travel_times(on: River) -> Map<(PlaceId, PlaceId), Int> {
  var found = Map<(PlaceId, PlaceId), Int>()
  for index, from in on.places {
    var elapsed = 0
    for passed in on.course(index) {
      found[(from.id, on.places[passed].id)] = elapsed
      elapsed += on.places[passed].stretch.travel
    }
  }

  found
}

test "removing a place never changes the travel time between two others" (seed: Seed) {
  grown = seed.plan()
  for removed in grown.river.places {
    smaller = without_place(grown, removed.id) catch _ { continue }
    var expected = travel_times(grown.river)
    expected.retain((ends, _) => ends.0 != removed.id and ends.1 != removed.id)
    expect travel_times(smaller.river) == expected
  }
}
