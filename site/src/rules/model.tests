// A plain model of the forecast, from README.md's rules. It has no queues and no rounding, and
// looks back upstream for each hour. It shares only types with the code that it checks.
import ./layers { Source }
import ./plan { Plan }
import ./river { Dam, Place, PlaceId }
import ./stretch { Stretch }

const week = 168

// `dropped` has every hour of the days that the week has moved past, and `before` passed in every
// hour before those.
pub data Series {
  before: F64 = 0.0,
  dropped: List<F64> = [],
  during: List<F64> = List.filled(week, 0.0),
}

pub fn Series.at(self, hour: Int) -> F64 {
  if hour >= 0 {
    @during[hour]
  } else if hour < -@dropped.size {
    @before
  } else {
    @dropped[@dropped.size + hour]
  }
}

pub type Whose = (Source, PlaceId)
type Shares = Map<Whose, Series>

// `flow` and `shares` are what leaves the place, by way of `stretch`.
pub data Modeled {
  place: Place,
  stretch: Stretch,
  inflow: List<F64>,
  flow: Series,
  shares: Shares,
  stored: List<F64>,
}

// This makes no use of the places' order, since it finds each one's feeders by their ids.
// For a week that has been moved on, it never reads the plan's carried water. It looks back at its
// own run of `yesterday`, and forgets nothing.
pub fn run(of: Plan, yesterday: [Modeled] = []) -> List<Modeled> {
  of.river.places.map(place => model_of(of, place, yesterday))
}

fn model_of(of: Plan, place: Place, yesterday: [Modeled]) -> Modeled {
  inflow = List.filled_by(week, hour => (inflow_at(place, hour) + inflow_at(place, hour + 1)) / 2.0)
  var shares = Shares()
  shares[(:inflow, place.id)] = Series { before: inflow_at(place, 0), during: inflow }
  for feeder in of.river.places.filter(it => it.flows_to == place.id) {
    for whose, share in model_of(of, feeder, yesterday).shares {
      during = List.filled_by(week, hour => arriving(share, feeder.stretch, hour))
      shares[whose] = Series { before: share.before, during }
    }
  }

  var stored = List.filled(week + 1, 0.0)
  then = yesterday.first_where(it => it.place.id == place.id)
  if place.kind is :dam(dam) {
    at_midnight = if dam.carried is none { none } else { then.map(it => it.stored[24]) }
    (shares, stored) = through_dam(of, place.id, dam, at_midnight, shares)
  }

  if then is some(earlier) {
    for whose, share in earlier.shares {
      edit now = shares.get_or_insert(whose, Series {})
      (now.before, now.dropped) = (share.before, share.dropped + share.during[..24])
    }
  }

  stretch = if place.flows_to is none { Stretch { travel: 0, smoothing: 0 } } else { place.stretch }
  Modeled { place, stretch, inflow, flow: total(shares), shares, stored }
}

// The inflow at an instant, in cubic meters an hour.
fn inflow_at(place: Place, time: Int) -> F64 {
  last = place.inflow.size - 1
  (from, to) = (place.inflow[min(time / 6, last)], place.inflow[min(time / 6 + 1, last)])
  F64(from * (6 - time % 6) + to * (time % 6)) * 600.0
}

// The part of an hour's water that takes just `delay` hours.
fn part(along: Stretch, delay: Int) -> F64 {
  side = along.smoothing + 1
  F64(max(0, side - (delay - along.travel).abs())) / F64(side * side)
}

fn arriving(entering: Series, along: Stretch, hour: Int) -> F64 {
  var volume = 0.0
  for delay in along.travel - along.smoothing..=along.travel + along.smoothing {
    volume += entering.at(hour - delay) * part(along, delay)
  }

  volume
}

// What has left the place, and not yet reached the next one, once `elapsed` hours have gone by.
pub fn Modeled.in_transit(self, elapsed: Int) -> F64 {
  var volume = 0.0, still_out = 0.0
  for ago in reverse 1..=@stretch.travel + @stretch.smoothing {
    still_out += part(@stretch, ago)
    volume += @flow.at(elapsed - ago) * still_out
  }

  volume
}

fn total(shares: Shares) -> Series {
  var sum = Series {}
  for _, share in shares {
    sum.before += share.before
    for hour in 0..week { sum.during[hour] += share.during[hour] }
  }

  longest = shares.values().map(it => it.dropped.size).max() else 0
  sum.dropped = List.filled(longest, 0.0)
  for _, share in shares {
    for n in 0..longest { sum.dropped[n] += share.at(n - longest) }
  }

  sum
}

fn through_dam(
  of: Plan,
  id: PlaceId,
  dam: Dam,
  at_midnight: F64?,
  reaching: Shares,
) -> (Shares, List<F64>) {
  inflow = total(reaching)
  capacity = F64(dam.capacity.units) * 10_000.0
  steady = F64(dam.steady * 3600)
  var level =
    at_midnight else dam.carried.map(it => F64(it)) else (capacity * F64(dam.percent_full) / 100.0)
  var stored: List<F64> = [level]
  var leaving = Shares()
  leaving[(:steady, id)] = Series { before: min(steady, level + inflow.before) }
  leaving[(:spill, id)] = Series {
    before: if level == capacity { max(0.0, inflow.before - steady) } else { 0.0 },
  }

  for hour in 0..week {
    // The steady outflow takes first from what was stored, and then from what's arriving.
    from_store = min(steady, level)
    from_inflow = min(steady - from_store, inflow.during[hour])
    leaving.get_or_insert((:steady, id), Series {}).during[hour] = from_store
    level = (level - from_store) + (inflow.during[hour] - from_inflow)
    var let_out = from_store + from_inflow
    for release in of.releases.filter(it => it.dam == id) {
      is_open = release.start <= hour < release.start + release.length
      var given = min(if is_open { F64(release.flow * 3600) } else { 0.0 }, level)
      if dam.limit is some(limit) { given = min(given, max(0.0, F64(limit * 3600) - let_out)) }
      let_out += given
      leaving.get_or_insert((:release(release.id), id), Series {}).during[hour] = given
      level -= given
    }

    spilled = max(0.0, level - capacity)
    level -= spilled
    stored.push(level)
    for (outlet, volume) in [(Source.steady, from_inflow), (Source.spill, spilled)] {
      for whose, share in reaching {
        name: Whose = if whose.0 is :release(_) { whose } else { (outlet, id) }
        passed = volume * share.during[hour] / max(inflow.during[hour], 1e-9)
        leaving.get_or_insert(name, Series {}).during[hour] += passed
      }
    }
  }

  (leaving, stored)
}

// How much of the water that left its origin in hour `left` passes the place `to` in `hour`. The
// code traces water back upstream, and this follows it forward.
pub fn passing(places: [Modeled], whose: Whose, left: Int, to: PlaceId, hour: Int) -> F64 {
  var here = modeled(places, whose.1)

  // `wave[n]` passes `here` n hours after it left.
  var wave = List.filled(hour - left + 1, 0.0)
  wave[0] = here.share(whose).at(left)
  while here.place.id != to {
    next = modeled(places, here.place.flows_to else panic("that place isn't downstream"))
    var onward = List.filled(wave.size, 0.0)
    for n, volume in wave {
      if volume == 0.0 { continue }
      for later in n..min(wave.size, n + here.stretch.travel + here.stretch.smoothing + 1) {
        onward[later] += volume * part(here.stretch, later - n)
      }
    }

    // A dam passes on the same part of all of a release's water that reaches it in one hour.
    for n, edit volume in onward {
      if volume == 0.0 or next.place.kind is not :dam(_) { continue }
      volume *= next.share(whose).at(left + n) / arriving(here.share(whose), here.stretch, left + n)
    }

    (here, wave) = (next, onward)
  }

  wave[hour - left]
}

fn modeled(places: [Modeled], id: PlaceId) -> Modeled {
  places.first_where(it => it.place.id == id) else panic("there's no such place")
}

pub fn Modeled.share(self, whose: Whose) -> Series {
  @shares.get(whose) else panic("that water doesn't pass here")
}
