// The water that a week carries from earlier days.
import json { Json }
import ./layers { Source }
import ./past { Past }
import ./plan { ReleaseId }
import ./river { PlaceId, River, max_places }
import ./units { hour_of, max_flow }

// What left `place` under one name. It's kept even after it has reached the next place, since a
// share further down is traced back through it. Editing a place can reorder the river, so these are
// ids and not positions.
pub data Trail is Json { place: PlaceId, source: Source, origin: PlaceId, past: Past }

// `river` is the one that the water set out on. A name with no trail at a place had no water there.
pub data Carried is Json { river: River, trails: List<Trail> }
  where trails.all(it => it.past.most() <= most_in_an_hour(it.source)), "must have possible flows",
    trails.all(it => fits(it, trails, river)), "must be water that its river could carry"

pub fn Carried.past_of(self, place: PlaceId, source: Source, origin: PlaceId) -> Past {
  @trails.first_where(it => it.is_named(place, source, origin))?.past else Past {}
}

pub fn Carried.has_water_of(self, id: ReleaseId) -> Bool {
  @trails.any(it => it.source == :release(id))
}

// Carried water arrives as it was due only while the places and stretches stay as they were.
pub fn Carried.is_for(self, on: River) -> Bool {
  on.places.size == @river.places.size and on.places.all(now => {
    @river.places.any(then => {
      (then.id, then.flows_to, then.stretch) == (now.id, now.flows_to, now.stretch)
        and (then.kind is :dam(_)) == (now.kind is :dam(_))
    })
  })
}

fn Trail.is_named(self, place: PlaceId, source: Source, origin: PlaceId) -> Bool {
  @place == place and @source == source and @origin == origin
}

// Some of it is still on the stretch below its place.
pub fn Trail.is_in_transit(self, on: River) -> Bool {
  index = on.index_of(@place) else return false
  on.stretch_below(index).holds_some_of(@past)
}

// A file could hold any trail. One that the forecast has no layer for would vanish from the
// account, and one that came from nowhere couldn't be traced back.
fn fits(trail: Trail, all: [Trail], on: River) -> Bool {
  index = on.index_of(trail.place) else return false
  kept = on.longest_way(index)
  is_at_a_dam = on.places[index].kind is :dam(_)
  is_a_release = trail.source is :release(_)
  if trail.past.recent.size > kept
      or all.count(it => it.is_named(trail.place, trail.source, trail.origin)) > 1
      or (is_a_release and not all.any(it => it.source == trail.source and it.is_in_transit(on))) {
    return false
  }

  if trail.origin == trail.place { return is_at_a_dam != (trail.source == :inflow) }

  // Only a release keeps its name past a dam.
  (is_a_release or not is_at_a_dam) and on.feeders(trail.place).any(feeder => {
    above =
      all.first_where(it => it.is_named(feeder.id, trail.source, trail.origin)) else return false
    feeder.stretch.could_bring(above.past, trail.past, kept)
  })
}

// No river reaches this. Rounding can add a little to a source's flow on its way down, and a spill
// could be all the inflows and steady outflows above it together.
fn most_in_an_hour(source: Source) -> Int {
  hour_of(max_flow) * if source == :spill { max_places * 2 } else { 2 }
}
