// A branching river is a list of places, each of which flows to one that's later in the list.
import json { Json }
import ./stretch { Stretch }
import ./units { Flow, Hour, Hourly, Volume, hour_of, hours, max_flow }

pub const max_places = 12
pub const hours_between_points = 6
pub const inflow_points = hours / hours_between_points + 1

// A place keeps its id as others come and go, so an id is never its position in the list.
pub type PlaceId = distinct Int where 0 <= it < max_places
pub type Name = Text where not it.is_blank() and it.char_count() <= 30, "Use 1 to 30 characters."
pub type Percent = Int where 0 <= it <= 100, "Enter a whole number from 0 to 100."

// Millions of cubic meters.
pub type Capacity = Decimal(2) where 0.01 <= it <= 99999.00, "Enter a number from 0.01 to 99999."

// The most that a dam's gates can let out, in cubic meters a second. It doesn't stop a spill.
pub type Limit = Int where 1 <= it <= max_flow, "Enter a whole number from 1 to 9999."

// The flow that's expected every six hours. The last point holds for the rest of the week.
pub type Inflow = List<Flow> where 1 <= it.size <= inflow_points

// `steady` is let out in every hour, besides any releases. `carried` is the midnight volume, under
// the name that saved plans have for it. The page goes by `Dam.midnight_volume`.
pub data Dam is Json {
  capacity: Capacity,
  percent_full: Percent,
  steady: Flow,
  carried: Volume? = none,
  limit: Limit? = none,
}
  where (carried else 0) <= capacity.units * 10_000, "can't hold more than its capacity",
    steady <= (limit else max_flow), "can't have a steady outflow above its limit"

pub fn Dam.full_volume(self) -> Volume { @capacity.units * 10_000 }

// What the reservoir held as the week was moved on, which takes the place of `percent_full`. Unlike
// the plan's carried water, it outlasts "Start afresh".
pub fn Dam.midnight_volume(self) -> Volume? { @carried }

pub fn Dam.with_midnight_volume(self, volume: Volume) -> Dam { Dam { ..self, carried: volume } }

// This replaces any midnight volume.
pub fn Dam.with_percent_full(self, percent_full: Percent) -> Dam {
  Dam { ..self, percent_full, carried: none }
}

pub fn Dam.first_volume(self) -> Volume {
  claim if @carried is some(volume) {
    result == volume
  } else {
    result * 100 == @full_volume() * @percent_full
  }

  claim result <= @full_volume()

  @carried else (@capacity.units * 100 * @percent_full)
}

// A midnight volume stays as it is, so this is none if there wouldn't be room for it.
pub fn Dam.with_capacity(self, capacity: Capacity) -> Dam? {
  claim (result is none) == (@carried is some(volume) and volume > capacity.units * 10_000)
  claim if result is some(resized) { resized.capacity == capacity and resized.carried == @carried }

  if (@carried else 0) > capacity.units * 10_000 { none } else { Dam { ..self, capacity } }
}

// This is none if the steady outflow would be above the limit.
pub fn Dam.with_outflow(self, steady: Flow, limit: Limit?) -> Dam? {
  claim (result is none) == (limit is some(most) and steady > most)
  claim if result is some(changed) { changed == Dam { ..self, steady, limit } }

  if steady > (limit else max_flow) { none } else { Dam { ..self, steady, limit } }
}

pub type Kind = dam(Dam) | town(threshold: Flow) | gauge
pub Kind is Json

// `inflow` joins the river here. `stretch` leads to the place that this one flows to.
pub data Place is Json {
  key id: PlaceId,
  name: Name,
  kind: Kind,
  inflow: Inflow,
  flows_to: PlaceId?,
  stretch: Stretch,
}

// The inflow changes evenly between its points, and each hour gets the average over that hour.
pub spec fn Place.expects(self, hour: Hour) -> Int {
  last = @inflow.size - 1
  (from, to) = (@inflow[min(hour / 6, last)], @inflow[min(hour / 6 + 1, last)])
  (from * (11 - hour % 6 * 2) + to * (1 + hour % 6 * 2)) * 300
}

pub fn Place.hourly_inflow(self) -> Hourly {
  claim every hour in 0..hours { result[hour] == @expects(hour) }

  List.filled_by(hours, hour => {
    point = hour / hours_between_points
    from = hour_of(@inflow_at(point))
    to = hour_of(@inflow_at(point + 1))
    from + (to - from) * (hour % hours_between_points * 2 + 1) / (hours_between_points * 2)
  })
}

pub fn Place.inflow_at(self, point: Int) -> Flow { @inflow[min(point, @inflow.size - 1)] }

// The last place is the last gauge, and all the others drain to it.
pub data River is Json { places: List<Place> }
  where places.size >= 1 and drains_to_last(places),
    "must be one river, listed from its sources down"

fn drains_to_last(places: [Place]) -> Bool {
  claim result
    == (places.size >= 1 and every index in 0..places.size { is_in_order(places, index) })

  for index, place in places {
    later = places[index + 1..]
    if later.any(other => other.id == place.id) { return false }
    if later.is_empty() { return place.flows_to is none }
    if not later.any(other => place.flows_to == other.id) { return false }
  }

  false
}

// No later place has this one's id, and it flows to a later one unless it's the last.
spec fn is_in_order(places: [Place], index: Int) -> Bool {
  require 0 <= index < places.size

  every later in index + 1..places.size { places[later].id != places[index].id }
    and if index == places.size - 1 {
      places[index].flows_to is none
    } else {
      any later in index + 1..places.size { places[index].flows_to == places[later].id }
    }
}

pub fn River.index_of(self, id: PlaceId) -> Size? {
  claim if result is some(index) { index < @places.size }
  claim every index, place in @places { (result == index) == (place.id == id) }

  @places.find_where(place => place.id == id)
}

pub fn River.find(self, id: PlaceId) -> Place? { @places.first_where(place => place.id == id) }

// The index of the next place down. Below the last gauge, that's one past the end of the list.
pub fn River.below(self, index: Int) -> Int {
  require 0 <= index < @places.size
  claim index < result <= @places.size
  claim (result == @places.size) == (@places[index].flows_to is none)
  claim (result == @places.size) == (index == @places.size - 1)
  claim every other, place in @places { (other == result) == (@places[index].flows_to == place.id) }

  for later in index + 1..@places.size {
    if @places[index].flows_to == @places[later].id { return later }
  }

  @places.size
}

// The indexes of the places that water passes, from `index` down to the last gauge.
pub fn River.course(self, index: Int) -> List<Int> {
  require 0 <= index <= @places.size
  claim every passed in result { index <= passed < @places.size }
  claim (result.first() else @places.size) == index
  claim every step, passed in result { (result.get(step + 1) else @places.size) == @below(passed) }
  decreases @places.size - index

  if index == @places.size { [] } else { List.filled(1, index) + @course(@below(index)) }
}

// Water is gone as soon as it passes the last gauge, whatever stretch that place has.
pub spec fn Place.onward(self) -> Stretch {
  if @flows_to is none { Stretch { travel: 0, smoothing: 0 } } else { @stretch }
}

// The stretch below a place.
pub fn River.stretch_below(self, index: Int) -> Stretch {
  require 0 <= index < @places.size
  claim result == @places[index].onward()

  if index == @places.size - 1 {
    Stretch { travel: 0, smoothing: 0 }
  } else {
    @places[index].stretch
  }
}

// The most hours that water can take from the place at `index` to the last gauge.
pub fn River.longest_way(self, index: Int) -> Size {
  require 0 <= index < @places.size
  claim result >= @places[index].onward().latest()

  @course(index).sum(passed => @stretch_below(passed).latest())
}

pub fn River.feeders(self, id: PlaceId) -> List<Place> {
  @places.filter(place => place.flows_to == id)
}
