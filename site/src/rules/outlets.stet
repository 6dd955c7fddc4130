// Divides what leaves a dam among its steady outflow, its releases and its spillway.
import ./layers { Layer, total_at, totals }
import ./plan { Release }
import ./reservoir { Operation, operate }
import ./river { Dam }
import ./units { Hourly, Volume, hour_of, hours }

pub data Outflow { layers: List<Layer>, operation: Operation }

// What a block in the calendar asks for in an hour.
pub spec fn block_asks(release: Release, hour: Int) -> Int {
  if release.start <= hour < release.start + release.length { release.flow * 3600 } else { 0 }
}

pub spec fn dam_asks(dam: Dam, releases: [Release], hour: Int) -> Int {
  dam.steady * 3600 + releases.sum(release => block_asks(release, hour))
}

// The dam gives all that's asked, or else all that it has. The first layer is the steady outflow,
// and then each release gets what it asks for, or all that those before it have left.
pub spec fn serves(outflow: Outflow, dam: Dam, releases: [Release], inflow: Hourly) -> Bool {
  outflow.layers.size > releases.size
    and outflow.layers[0].source == :steady
    and every turn, release in releases { outflow.layers[turn + 1].source == :release(release.id) }
    and every hour in 0..hours {
      available = outflow.operation.stored[hour] + inflow[hour]
      outflow.operation.released[hour] == min(dam_asks(dam, releases, hour), available)
        and outflow.layers[0].volumes[hour] == min(dam.steady * 3600, available)
        and every turn, release in releases {
          left = max(0, available - dam_asks(dam, releases[..turn], hour))
          outflow.layers[turn + 1].volumes[hour] == min(block_asks(release, hour), left)
        }
    }
}

// It's some of a release from upstream, and no more of it than arrived in the same hour.
pub spec fn is_passed_on(layer: Layer, arriving: [Layer]) -> Bool {
  layer.source is :release(_) and any above in arriving {
    (above.source, above.origin, above.before) == (layer.source, layer.origin, layer.before)
      and every hour in 0..hours { layer.volumes[hour] <= above.volumes[hour] }
  }
}

// All that leaves is the dam's own water, but for the releases from upstream that it spills. Before
// the week it let out its steady outflow, and spilled the rest if it was full.
pub spec fn names_its_water(
  leaving: [Layer],
  dam: Dam,
  origin: Int,
  releases: Int,
  arriving: [Layer],
) -> Bool {
  inflow = arriving.sum(layer => layer.before)
  steady = min(dam.steady * 3600, dam.first_volume() + inflow)
  spill = if dam.percent_full == 100 { max(0, inflow - steady) } else { 0 }
  leaving.size >= releases + 2 and every index, layer in leaving {
    if index <= releases {
      layer.origin == origin and layer.before == if index == 0 { steady } else { 0 }
    } else if index < leaving.size - 1 {
      is_passed_on(layer, arriving)
    } else {
      layer.source == :spill and layer.origin == origin and layer.before == spill
    }
  }
}

pub fn pass_dam(dam: Dam, origin: Int, releases: [Release], arriving: [Layer]) -> Outflow {
  claim names_its_water(result.layers, dam, origin, releases.size, arriving)
  claim serves(result, dam, releases, totals(arriving))
  claim reservoir.is_lawful(result.operation, dam.full_volume(), totals(arriving))
  claim result.operation.stored[0] == dam.first_volume()
  claim every hour in 0..hours {
    total_at(result.layers, hour)
      == result.operation.released[hour] + result.operation.spilled[hour]
  }

  inflow = totals(arriving)
  (steady_before, spill_before) = outflow_before(dam, arriving.sum(layer => layer.before))
  asked = requests(dam, origin, releases, steady_before)
  operation = operate(dam.full_volume(), dam.first_volume(), inflow, totals(asked))
  released = serve_in_turn(asked, operation.released)
  prove every hour in 0..hours {
    operation.released[hour]
      == min(dam_asks(dam, releases, hour), operation.stored[hour] + inflow[hour])
  }

  prove every hour in 0..hours {
    released[0].volumes[hour] == min(dam.steady * 3600, operation.stored[hour] + inflow[hour])
  }

  spilled = divide_spill(operation.spilled, spill_before, arriving, origin)
  Outflow { layers: released + spilled, operation }
}

// Before the week there were no releases, and the reservoir stood at its first level.
fn outflow_before(dam: Dam, inflow: Volume) -> (Volume, Volume) {
  steady = min(hour_of(dam.steady), dam.first_volume() + inflow)
  (steady, if dam.percent_full == 100 { max(0, inflow - steady) } else { 0 })
}

fn requests(dam: Dam, origin: Int, releases: [Release], before: Volume) -> List<Layer> {
  claim result.size == releases.size + 1
  claim result[0].source == :steady
  claim every index, layer in result {
    layer.origin == origin and layer.before == if index == 0 { before } else { 0 }
  }

  claim every turn, release in releases { result[turn + 1].source == :release(release.id) }
  claim every turn, release in releases {
    every hour in 0..hours { result[turn + 1].volumes[hour] == block_asks(release, hour) }
  }

  claim every hour in 0..hours { result[0].volumes[hour] == dam.steady * 3600 }
  claim every hour in 0..hours { total_at(result, hour) == dam_asks(dam, releases, hour) }
  claim every turn in 0..=releases.size {
    every hour in 0..hours {
      total_at(result[..turn + 1], hour) == dam_asks(dam, releases[..turn], hour)
    }
  }

  steady = Layer {
    source: :steady,
    origin,
    volumes: List.filled(hours, hour_of(dam.steady)),
    before,
  }

  var asked: List<Layer> = [steady]
  for release in releases {
    volumes: Hourly = List.filled_by(hours, hour => release.asks(hour))
    asked.push(Layer { source: :release(release.id), origin, volumes })
  }

  asked
}

// When there isn't enough for every request, the earlier ones in the list are served first.
fn serve_in_turn(asked: [Layer], released: Hourly) -> List<Layer> {
  proved require every hour in 0..hours { released[hour] <= total_at(asked, hour) }
  claim every hour in 0..hours { total_at(result, hour) == released[hour] }
  claim result.size == asked.size
  claim every index, request in asked {
    result[index].source == request.source
      and result[index].origin == request.origin
      and result[index].before == request.before
      and every hour in 0..hours { result[index].volumes[hour] <= request.volumes[hour] }
  }

  claim every index, request in asked {
    every hour in 0..hours {
      result[index].volumes[hour]
        == min(request.volumes[hour], max(0, released[hour] - total_at(asked[..index], hour)))
    }
  }

  var served = List<Layer>()
  var left: Hourly = released
  for index, request in asked {
    invariant every hour in 0..hours {
      left[hour] == max(0, released[hour] - total_at(asked[..index], hour))
        and total_at(served, hour) + left[hour] == released[hour]
    }

    served.push(Layer { ..request, volumes: take_from(edit left, request.volumes) })
  }

  served
}

// A full reservoir passes on what reaches it, so a release from upstream keeps its name, in
// proportion to its part of that hour's inflow. The rest is this dam's own spill.
fn divide_spill(spilled: Hourly, before: Volume, arriving: [Layer], origin: Int) -> List<Layer> {
  proved require every hour in 0..hours { spilled[hour] <= total_at(arriving, hour) }
  claim every hour in 0..hours { total_at(result, hour) == spilled[hour] }
  claim result.last() is some(own)
    and own.source == :spill
    and own.origin == origin
    and own.before == before
  claim every index in 0..result.size - 1 { is_passed_on(result[index], arriving) }

  var passed = List<Layer>()
  var left: Hourly = spilled
  inflow = totals(arriving)
  for layer in arriving {
    invariant every hour in 0..hours { total_at(passed, hour) + left[hour] == spilled[hour] }

    if layer.source is not :release(_) { continue }
    part: Hourly = List.filled_by(hours, hour => {
      if inflow[hour] == 0 { 0 } else { spilled[hour] * layer.volumes[hour] / inflow[hour] }
    })

    prove every hour in 0..hours { part[hour] <= layer.volumes[hour] }
    passed.push(Layer { ..layer, volumes: take_from(edit left, part) })
  }

  passed.push(Layer { source: :spill, origin, volumes: left, before })
  passed
}

// Takes what's wanted in each hour, or as much as is left.
fn take_from(edit left: Hourly, wanted: Hourly) -> Hourly {
  claim every hour in 0..hours {
    result[hour] == min(wanted[hour], (old left)[hour])
      and left[hour] == (old left)[hour] - result[hour]
  }

  taken: Hourly = List.filled_by(hours, hour => min(wanted[hour], left[hour]))
  left = List.filled_by(hours, hour => left[hour] - taken[hour])
  taken
}
