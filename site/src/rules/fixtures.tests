// Plans for tests, with numbers that are easy to follow by hand.
import time
import ./plan { Plan, Release }
import ./river { Dam, Kind, Place, PlaceId, River }
import ./stretch { Stretch }

pub const monday = time.Date { year: 2027, month: 3, day: 1 }

pub fn place(
  id: PlaceId,
  name: Str,
  kind: Kind,
  to: PlaceId? = none,
  travel: Int = 0,
  smoothing: Int = 0,
  inflow: Int = 0,
) -> Place {
  Place { id, name, kind, inflow: [inflow], flows_to: to, stretch: Stretch { travel, smoothing } }
}

// Each release reaches Ford as 25, 75, 100, 100, 75 and 25 percent of its flow, in hours 29 to 34.
// With its own 10 m³/s, Ford has 55, 145, 190, 190, 145 and 55.
pub fn fork() -> Plan {
  dam = Kind.dam(Dam { capacity: 10.00, percent_full: 50, steady: 0 })
  Plan {
    first_day: monday,
    river: River {
      places: [
        place(0, "North", dam, to: 2, travel: 20, smoothing: 1),
        place(1, "South", dam, to: 2, travel: 6, smoothing: 1),
        place(2, "Ford", :town(150), to: 3, travel: 10, inflow: 10),
        place(3, "Mouth", :gauge),
      ],
    },
    releases: [
      Release { id: 0, dam: 0, start: 10, length: 4, flow: 100 },
      Release { id: 1, dam: 1, start: 24, length: 4, flow: 80 },
    ],
  }
}
