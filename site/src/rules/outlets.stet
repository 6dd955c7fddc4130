// Divides what leaves a dam among its steady outflow, its releases and its spillway.
import ./layers { Layer, total_at, totals }
import ./plan { Release }
import ./reservoir { Operation, operate }
import ./river { Dam }
import ./units { Hourly, Volume, hour_of, hours }

pub data Outflow { layers: List<Layer>, operation: Operation }

pub fn pass_dam(dam: Dam, origin: Int, releases: [Release], arriving: [Layer]) -> Outflow {
  claim reservoir.is_lawful(result.operation, dam.full_volume(), totals(arriving))
  claim result.operation.stored[0] == dam.first_volume()
  claim every hour in 0..hours {
    total_at(result.layers, hour)
      == result.operation.released[hour] + result.operation.spilled[hour]
  }

  inflow = totals(arriving)
  (steady_before, spill_before) = outflow_before(dam, arriving.sum(layer => layer.before))
  asked = requests(dam, origin, releases, steady_before)
  operation = operate(dam.full_volume(), dam.first_volume(), inflow, totals(asked))
  released = serve_in_turn(asked, operation.released)
  spilled = divide_spill(operation.spilled, spill_before, arriving, origin)
  Outflow { layers: released + spilled, operation }
}

// Before the week there were no releases, and the reservoir stood at its first level.
fn outflow_before(dam: Dam, inflow: Volume) -> (Volume, Volume) {
  steady = min(hour_of(dam.steady), dam.first_volume() + inflow)
  (steady, if dam.percent_full == 100 { max(0, inflow - steady) } else { 0 })
}

fn requests(dam: Dam, origin: Int, releases: [Release], before: Volume) -> List<Layer> {
  steady = Layer {
    source: :steady,
    origin,
    volumes: List.filled(hours, hour_of(dam.steady)),
    before,
  }

  var asked: List<Layer> = [steady]
  for release in releases {
    volumes: Hourly = List.filled_by(hours, hour => release.asks(hour))
    asked.push(Layer { source: :release(release.id), origin, volumes })
  }

  asked
}

// When there isn't enough for every request, the earlier ones in the list are served first.
fn serve_in_turn(asked: [Layer], released: Hourly) -> List<Layer> {
  proved require every hour in 0..hours { released[hour] <= total_at(asked, hour) }
  claim every hour in 0..hours { total_at(result, hour) == released[hour] }
  claim result.size == asked.size
  claim every index, request in asked {
    result[index].source == request.source
      and every hour in 0..hours { result[index].volumes[hour] <= request.volumes[hour] }
  }

  var served = List<Layer>()
  var left: Hourly = released
  for index, request in asked {
    invariant every hour in 0..hours {
      left[hour] == max(0, released[hour] - total_at(asked[..index], hour))
        and total_at(served, hour) + left[hour] == released[hour]
    }

    served.push(Layer { ..request, volumes: take_from(edit left, request.volumes) })
  }

  served
}

// A full reservoir passes on what reaches it, so a release from upstream keeps its name, in
// proportion to its part of that hour's inflow. The rest is this dam's own spill.
fn divide_spill(spilled: Hourly, before: Volume, arriving: [Layer], origin: Int) -> List<Layer> {
  claim every hour in 0..hours { total_at(result, hour) == spilled[hour] }

  var passed = List<Layer>()
  var left: Hourly = spilled
  inflow = totals(arriving)
  for layer in arriving {
    invariant every hour in 0..hours { total_at(passed, hour) + left[hour] == spilled[hour] }

    if layer.source is not :release(_) { continue }
    part: Hourly = List.filled_by(hours, hour => {
      if inflow[hour] == 0 { 0 } else { spilled[hour] * layer.volumes[hour] / inflow[hour] }
    })

    passed.push(Layer { ..layer, volumes: take_from(edit left, part) })
  }

  passed.push(Layer { source: :spill, origin, volumes: left, before })
  passed
}

// Takes what's wanted in each hour, or as much as is left.
fn take_from(edit left: Hourly, wanted: Hourly) -> Hourly {
  claim every hour in 0..hours {
    result[hour] == min(wanted[hour], (old left)[hour])
      and left[hour] == (old left)[hour] - result[hour]
  }

  taken: Hourly = List.filled_by(hours, hour => min(wanted[hour], left[hour]))
  left = List.filled_by(hours, hour => left[hour] - taken[hour])
  taken
}
