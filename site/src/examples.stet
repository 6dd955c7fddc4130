// Made-up rivers to start from.
import time
import ./rules/plan { Plan, Release }
import ./rules/river { Dam, Inflow, Kind, Place, PlaceId, River }
import ./rules/stretch { Stretch }

fn place(id: PlaceId, name: Str, kind: Kind, inflow: Inflow) -> Place {
  Place { id, name, kind, inflow, flows_to: none, stretch: Stretch { travel: 8, smoothing: 3 } }
}

fn joined(from: Place, to: PlaceId, travel: Int, smoothing: Int) -> Place {
  Place { ..from, flows_to: to, stretch: Stretch { travel, smoothing } }
}

// Both dams make room for a storm. Either release is harmless alone, but they meet at Kingsbridge.
pub fn two_dams(first_day: time.Date) -> Plan {
  alder = place(0, "Alder Dam", :dam(Dam { capacity: 32.00, percent_full: 90, steady: 14 }), [
    16, 16, 16, 15, 15, 15, 15, 16, 16, 16, 17, 18, 20, 34, 78, 128, 140, 112, 76, 50, 34, 25, 20,
    17,
  ])
  millbrook = place(1, "Millbrook", :town(260), [
    8, 8, 8, 8, 8, 8, 8, 8, 8, 8, 8, 8, 9, 16, 30, 36, 27, 18, 12, 9,
  ])
  heron = place(2, "Heron Dam", :dam(Dam { capacity: 18.00, percent_full: 86, steady: 9 }), [
    10, 10, 10, 10, 10, 10, 10, 10, 10, 10, 10, 11, 12, 14, 30, 72, 104, 92, 60, 38, 24, 16, 12,
  ])
  kingsbridge = place(3, "Kingsbridge", :town(320), [
    12, 12, 12, 12, 12, 12, 12, 12, 12, 12, 12, 12, 12, 14, 24, 44, 52, 40, 26, 18, 14,
  ])
  saltmarsh = place(4, "Saltmarsh", :town(420), [6])
  Plan {
    first_day,
    river: River {
      places: [
        joined(alder, millbrook.id, 9, 3),
        joined(millbrook, kingsbridge.id, 17, 6),
        joined(heron, kingsbridge.id, 8, 5),
        joined(kingsbridge, saltmarsh.id, 16, 10),
        saltmarsh,
      ],
    },
    releases: [
      Release { id: 0, dam: alder.id, start: 20, length: 18, flow: 190 },
      Release { id: 1, dam: heron.id, start: 42, length: 14, flow: 170 },
    ],
  }
}

// The upper dam's release overfills the small one below it, which spills it on to the towns.
pub fn chain_of_dams(first_day: time.Date) -> Plan {
  tarn = place(0, "High Tarn", :dam(Dam { capacity: 60.00, percent_full: 82, steady: 10 }), [22])
  weir = place(1, "Cold Weir", :dam(Dam { capacity: 9.00, percent_full: 55, steady: 14 }), [4])
  beck = place(2, "Otter Beck", :gauge, [6, 6, 6, 6, 6, 6, 8, 20, 58, 96, 84, 52, 28, 14, 8])
  stanford = place(3, "Stanford", :town(240), [5])
  eelport = place(4, "Eelport", :town(300), [8])
  Plan {
    first_day,
    river: River {
      places: [
        joined(tarn, weir.id, 10, 4),
        joined(weir, stanford.id, 12, 6),
        joined(beck, stanford.id, 5, 2),
        joined(stanford, eelport.id, 18, 12),
        eelport,
      ],
    },
    releases: [
      Release { id: 0, dam: tarn.id, start: 14, length: 30, flow: 160 },
      Release { id: 1, dam: weir.id, start: 84, length: 26, flow: 120 },
    ],
  }
}

pub fn blank(first_day: time.Date) -> Plan {
  dam = place(0, "Dam", :dam(Dam { capacity: 20.00, percent_full: 80, steady: 5 }), [5])
  town = place(1, "Town", :town(300), [0])
  Plan { first_day, river: River { places: [joined(dam, town.id, 8, 3), town] }, releases: [] }
}
