// Runs a plan down the river, and accounts for all of its water.
import ./layers { Layer, total_at, totals }
import ./plan { Plan }
import ./station { Station }
import ./units { Hour, Hourly, hours }

// There's a station for each of the river's places, in the same order. `gone` is what passes the
// last gauge.
pub type Forecast { pub readonly stations: List<Station>, pub readonly gone: Hourly }
  claim every hour in 0..hours { @gone[hour] == @stations.sum(it => it.gives(hour)) }

pub fn Forecast.new(of: Plan) -> Forecast {
  claim result.stations.size == of.river.places.size
  claim every index, at in result.stations { at.place == of.river.places[index] }
  claim every at in result.stations { at.serves_blocks(of) }

  count = of.river.places.size
  var stations = List<Station>()

  // The layers that have been delivered to each place, and last, those that have left the river.
  var waiting = List.filled(count + 1, List<Layer>())
  for index in 0..count {
    invariant every done in 0..index { waiting[done].is_empty() }
    invariant every hour in 0..hours {
      waiting.sum(it => total_at(it, hour)) == stations.sum(it => it.gives(hour))
    }

    next = Station(of, index, replace(edit waiting[index], []))
    waiting[of.river.below(index)].extend(next.delivery.layers)
    stations.push(next)
  }

  Forecast { stations, gone: totals(waiting[count]) }
}

// Where all the water is at one time. `at_start` was stored or in transit as the week began.
pub data Account { at_start: Int, flowed_in: Int, stored: Int, in_transit: Int, gone: Int }

// The account at the end of an hour. No figure in it is worked out from the others.
pub fn Forecast.account(self, after: Hour) -> Account {
  claim result.at_start + result.flowed_in == result.stored + result.in_transit + result.gone

  var flowed_in = 0, gone = 0
  for hour in 0..=after {
    invariant @stations.sum(it => it.holds(0)) + flowed_in
      == @stations.sum(it => it.holds(hour)) + gone

    flowed_in += @stations.sum(it => it.inflow[hour])
    gone += @gone[hour]
  }

  Account {
    at_start: @stations.sum(it => it.operation.stored[0] + it.delivery.in_transit[0]),
    flowed_in,
    stored: @stations.sum(it => it.operation.stored[after + 1]),
    in_transit: @stations.sum(it => it.delivery.in_transit[after + 1]),
    gone,
  }
}
