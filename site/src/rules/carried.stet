// The water that a week carries from earlier days.
import json { Json }
import ./layers { Source }
import ./past { Past }
import ./plan { ReleaseId }
import ./river { PlaceId, River }

// What left `place` under one name. It's kept even after it has reached the next place, since a
// share further down is traced back through it. Editing a place can reorder the river, so these are
// ids and not positions.
pub data Trail is Json { place: PlaceId, source: Source, origin: PlaceId, past: Past }

// `river` is the one that the water set out on. A name with no trail at a place had no water there.
pub data Carried is Json { river: River, trails: List<Trail> }

pub fn Carried.past_of(self, place: PlaceId, source: Source, origin: PlaceId) -> Past {
  @trails.first_where(it => it.place == place and it.source == source and it.origin == origin)?.past
    else Past {}
}

pub fn Carried.has_water_of(self, id: ReleaseId) -> Bool {
  @trails.any(it => it.source == :release(id))
}

// Carried water arrives as it was due only while the places and stretches stay as they were.
pub fn Carried.is_for(self, on: River) -> Bool {
  on.places.size == @river.places.size and on.places.all(now => {
    @river.places.any(then => {
      (then.id, then.flows_to, then.stretch) == (now.id, now.flows_to, now.stretch)
        and (then.kind is :dam(_)) == (now.kind is :dam(_))
    })
  })
}

// Some of it is still on the stretch below its place.
pub fn Trail.is_in_transit(self, on: River) -> Bool {
  index = on.index_of(@place) else return false
  on.stretch_below(index).holds_some_of(@past)
}
