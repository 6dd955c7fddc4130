// Runs a plan down the river, and accounts for all of its water.
import ./layers { Layer, named_for, total_at, totals }
import ./plan { Plan, Release }
import ./river { PlaceId }
import ./station { Station, is_well_named }
import ./units { Hour, Hourly, hours }

// There's a station for each of the river's places, in the same order. `gone` is what passes the
// last gauge.
pub type Forecast { pub readonly stations: List<Station>, pub readonly gone: Hourly }
  claim every hour in 0..hours { @gone[hour] == @stations.sum(it => it.gives(hour)) }
  claim @stations.size >= 1
    and every hour in 0..hours { @gone[hour] == @stations[@stations.size - 1].flow[hour] }
  claim are_joined(@stations)

// All that comes out of the stretches that lead to a place.
pub spec fn sent_to(stations: [Station], id: PlaceId) -> List<Layer> {
  stations.flat_map(it => if it.place.flows_to == id { it.delivery.layers } else { [] })
}

// What reaches each place is its own inflow, and all that's sent to it.
spec fn are_joined(stations: [Station]) -> Bool {
  every at in stations {
    every hour in 0..hours {
      at.arriving[hour] == at.inflow[hour] + total_at(sent_to(stations, at.place.id), hour)
    }
  }
}

// Each station does what the plan says with the water that's sent to it.
spec fn follow_the_plan(stations: [Station], of: Plan) -> Bool {
  every index, at in stations {
    at.follows(of, index, sent_to(stations, at.place.id))
      and at.keeps_to_blocks(of)
      and at.remembers(of)
      and every layer in at.layers { is_well_named(layer, of, index) }
  }
}

// What a release's own dam let out under its name.
spec fn let_out(stations: [Station], release: Release) -> Int {
  stations.sum(it => if it.place.id == release.dam { named_for(it.layers, release.id) } else { 0 })
}

// What it let out on earlier days, and is in transit as the week begins.
spec fn carried_over(stations: [Station], release: Release) -> Int {
  stations.sum(it => it.begins_with(release.id))
}

pub fn Forecast.new(of: Plan) -> Forecast {
  claim result.stations.size == of.river.places.size
  claim every index, at in result.stations { at.place == of.river.places[index] }
  claim follow_the_plan(result.stations, of)

  // At no place does more water bear a release's name than that release let out.
  claim every release in of.releases {
    every at in result.stations {
      named_for(at.layers, release.id)
        <= let_out(result.stations, release) + carried_over(result.stations, release)
    }
  }

  claim if of.carried is none {
    every release in of.releases { carried_over(result.stations, release) == 0 }
  }

  count = of.river.places.size
  var stations = List<Station>()

  // The layers that have been delivered to each place, and last, those that have left the river.
  var waiting = List.filled(count + 1, List<Layer>())
  for index in 0..count {
    invariant are_joined(stations) and follow_the_plan(stations, of)
    invariant every later in index..count {
      waiting[later] == sent_to(stations, of.river.places[later].id)
        and every layer in waiting[later] { is_well_named(layer, of, index - 1) }
    }

    invariant waiting[count] == if index < count { [] } else { stations[count - 1].delivery.layers }
    invariant if of.carried is none {
      every release in of.releases { carried_over(stations, release) == 0 }
    }

    invariant every done in 0..index { waiting[done].is_empty() }
    invariant every hour in 0..hours {
      waiting.sum(it => total_at(it, hour)) == stations.sum(it => it.gives(hour))
    }

    invariant every release in of.releases {
      waiting.sum(it => named_for(it, release.id))
        <= let_out(stations, release) + carried_over(stations, release)
    }

    invariant every release in of.releases {
      every at in stations {
        named_for(at.layers, release.id)
          <= let_out(stations, release) + carried_over(stations, release)
      }
    }

    prove every release in of.releases {
      named_for(waiting[index], release.id)
        <= let_out(stations, release) + carried_over(stations, release)
    }

    next = Station(of, index, replace(edit waiting[index], []))
    waiting[of.river.below(index)].extend(next.delivery.layers)
    stations.push(next)
  }

  Forecast { stations, gone: totals(waiting[count]) }
}

// Where all the water is at one time. `at_start` was stored or in transit as the week began.
pub data Account { at_start: Int, flowed_in: Int, stored: Int, in_transit: Int, gone: Int }

spec fn Forecast.inflow_in(self, hour: Hour) -> Int { @stations.sum(it => it.place.expects(hour)) }

// The account at the end of an hour. No figure in it is worked out from the others.
pub fn Forecast.account(self, after: Hour) -> Account {
  claim result.at_start + result.flowed_in == result.stored + result.in_transit + result.gone

  // An account of zeros would balance too, so each figure is claimed by itself.
  claim result.at_start == @stations.sum(it => it.holds(0))
  claim result.flowed_in == range_list(0, after + 1).sum(hour => @inflow_in(hour))
  claim result.stored == @stations.sum(it => it.operation.stored[after + 1])
  claim result.in_transit == @stations.sum(it => it.delivery.in_transit[after + 1])
  claim result.gone == @gone[..after + 1].sum()

  var flowed_in = 0, gone = 0
  for hour in 0..=after {
    invariant @stations.sum(it => it.holds(0)) + flowed_in
      == @stations.sum(it => it.holds(hour)) + gone
    invariant flowed_in == range_list(0, hour).sum(earlier => @inflow_in(earlier))
    invariant gone == @gone[..hour].sum()

    flowed_in += @stations.sum(it => it.inflow[hour])
    gone += @gone[hour]
  }

  Account {
    at_start: @stations.sum(it => it.operation.stored[0] + it.delivery.in_transit[0]),
    flowed_in,
    stored: @stations.sum(it => it.operation.stored[after + 1]),
    in_transit: @stations.sum(it => it.delivery.in_transit[after + 1]),
    gone,
  }
}
