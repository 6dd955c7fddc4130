// Plans for tests, with numbers that are easy to follow by hand.
import time
import ./moving_on { next_day }
import ./plan { Plan, Release }
import ./river { Dam, Kind, Limit, Place, PlaceId, River }
import ./stretch { Stretch }

pub const monday = time.Date { year: 2027, month: 3, day: 1 }

pub fn place(
  id: PlaceId,
  name: Str,
  kind: Kind,
  to: PlaceId? = none,
  travel: Int = 0,
  smoothing: Int = 0,
  inflow: Int = 0,
) -> Place {
  Place { id, name, kind, inflow: [inflow], flows_to: to, stretch: Stretch { travel, smoothing } }
}

// The ids in `fork`. Each is the position of another place, so a mix-up gives a wrong answer.
pub const north = PlaceId(3)
pub const south = PlaceId(2)
pub const ford = PlaceId(0)
pub const mouth = PlaceId(1)

// Each release reaches Ford as 25, 75, 100, 100, 75 and 25 percent of its flow, in hours 29 to 34.
// With its own 10 m³/s, Ford has 55, 145, 190, 190, 145 and 55.
pub fn fork() -> Plan {
  dam = Kind.dam(Dam { capacity: 10.00, percent_full: 50, steady: 0 })
  Plan {
    first_day: monday,
    river: River {
      places: [
        place(north, "North", dam, to: ford, travel: 20, smoothing: 1),
        place(south, "South", dam, to: ford, travel: 6, smoothing: 1),
        place(ford, "Ford", :town(150), to: mouth, travel: 10, inflow: 10),
        place(mouth, "Mouth", :gauge),
      ],
    },
    releases: [
      Release { id: 0, dam: north, start: 10, length: 4, flow: 100 },
      Release { id: 1, dam: south, start: 24, length: 4, flow: 80 },
    ],
  }
}

// Release A reaches the empty dam Lower, whose id is `south`, as 200 m³/s in hours 14 to 17.
pub fn through_an_empty_dam(steady: Int) -> Plan {
  upper = Kind.dam(Dam { capacity: 10.00, percent_full: 50, steady: 0 })
  lower = Kind.dam(Dam { capacity: 1.00, percent_full: 0, steady })
  Plan {
    first_day: monday,
    river: River {
      places: [
        place(north, "Upper", upper, to: south, travel: 4),
        place(south, "Lower", lower, to: ford, travel: 2),
        place(ford, "Ford", :town(150)),
      ],
    },
    releases: [Release { id: 0, dam: north, start: 10, length: 4, flow: 200 }],
  }
}

// Upper's steady outflow needs 6,048,000 of its 7,000,000 m³, which leaves 52.9 m³/s for five
// hours.
pub fn little_to_spare(flow: Int) -> Plan {
  upper = Kind.dam(Dam { capacity: 10.00, percent_full: 70, steady: 10 })
  Plan {
    first_day: monday,
    river: River {
      places: [place(north, "Upper", upper, to: ford, travel: 2), place(ford, "Ford", :town(150))],
    },
    releases: [Release { id: 0, dam: north, start: 10, length: 5, flow }],
  }
}

// Release A is running at Monday's midnight, and takes 30 hours to reach Ford.
pub fn over_midnight() -> Plan {
  upper = Kind.dam(Dam { capacity: 10.00, percent_full: 50, steady: 10 })
  Plan {
    first_day: monday,
    river: River {
      places: [place(north, "Upper", upper, to: ford, travel: 30), place(ford, "Ford", :town(150))],
    },
    releases: [Release { id: 0, dam: north, start: 22, length: 4, flow: 200 }],
  }
}

// Upper is asked for 210 m³/s in hours 10 to 14, which reaches Ford four hours later.
pub fn limited_to(limit: Limit?, percent_full: Int = 80, steady: Int = 10) -> Plan {
  upper = Kind.dam(Dam { capacity: 20.00, percent_full, steady, limit })
  Plan {
    first_day: monday,
    river: River {
      places: [place(north, "Upper", upper, to: ford, travel: 4), place(ford, "Ford", :town(180))],
    },
    releases: [Release { id: 0, dam: north, start: 10, length: 5, flow: 200 }],
  }
}

// A and B each fit under Upper's limit, but they overlap in hours 10 and 11.
pub fn over_the_limit_together() -> Plan {
  older = Release { id: 0, dam: north, start: 10, length: 4, flow: 100 }
  Plan { ..limited_to(150), releases: [older, Release { ..older, id: 1, start: 8 }] }
}

// Upper has enough for two hours at its limit, and part of a third.
pub fn held_and_then_dry() -> Plan {
  var low = limited_to(150, percent_full: 7, steady: 0)
  low.releases[0].start = 0
  low
}

pub fn days_later(of: Plan, days: Int) -> Plan {
  var moved = of
  for _ in 0..days { moved = next_day(moved) else panic("the calendar has ended") }
  moved
}

// The most work that a plan can be: every place, release and stretch is at its limit.
pub fn largest() -> Plan {
  places = List.filled_by(12, id => {
    kind: Kind = if id % 4 == 0 {
      :dam(Dam { capacity: if id == 0 { 99999.00 } else { 0.01 }, percent_full: 100, steady: 9999 })
    } else {
      :town(9999)
    }

    place(
      PlaceId(id),
      "Place {id}",
      kind,
      to: if id < 11 { PlaceId(id + 1) } else { none },
      travel: 24,
      smoothing: 24,
      inflow: 9999,
    )
  })

  releases = List.filled_by(26, id => Release { id, dam: 0, start: id, length: 140, flow: 9999 })
  Plan { first_day: monday, river: River { places }, releases }
}

// The most that a plan can carry. The river is as long as it can be, and its releases and inflows
// have changed every day for as long as their water takes to get down it.
pub fn heaviest(days: Int) -> Plan {
  var heavy = largest()
  for index, edit place in heavy.river.places {
    place.stretch.travel = 72
    if index > 0 { place.kind = :town(9999) }
  }

  for day in 0..days {
    for edit place in heavy.river.places { place.inflow = [9999, 9000 + day, 9999, 9500] }
    heavy.releases =
      heavy.releases.map(it => Release { ..it, start: it.id % 5, length: 140, flow: 1000 + day })
    heavy = days_later(heavy, 1)
  }

  heavy
}
