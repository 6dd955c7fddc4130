// Divides what leaves a dam among its steady outflow, its releases and its spillway.
import ./layers { Layer, named_for, total_at, totals }
import ./plan { Release, ReleaseId }
import ./reservoir { Operation, operate }
import ./river { Dam }
import ./units { Hour, Hourly, Levels, Volume, hour_of, hours }

pub data Outflow { layers: List<Layer>, operation: Operation }

// What a block in the calendar asks for in an hour.
pub spec fn block_asks(release: Release, hour: Int) -> Int {
  if release.start <= hour < release.start + release.length { release.flow * 3600 } else { 0 }
}

pub spec fn dam_asks(dam: Dam, releases: [Release], hour: Int) -> Int {
  dam.steady * 3600 + releases.sum(release => block_asks(release, hour))
}

// How much of some water the dam's gates can pass in an hour.
pub spec fn within_limit(dam: Dam, water: Int) -> Int {
  if dam.limit is some(limit) { min(water, limit * 3600) } else { water }
}

// The dam gives all that's asked, or else all that it has, up to its limit. The steady outflow is
// served first, and then each release gets what it asks for, or all that those before it have left.
pub spec fn serves(outflow: Outflow, dam: Dam, releases: [Release], inflow: Hourly) -> Bool {
  outflow.layers.size > releases.size
    and outflow.layers[0].source == :steady
    and every turn, release in releases { outflow.layers[turn + 1].source == :release(release.id) }
    and every hour in 0..hours {
      available = within_limit(dam, outflow.operation.stored[hour] + inflow[hour])
      outflow.operation.released[hour] == min(dam_asks(dam, releases, hour), available)
        and every turn, release in releases {
          left = max(0, available - dam_asks(dam, releases[..turn], hour))
          outflow.layers[turn + 1].volumes[hour] == min(block_asks(release, hour), left)
        }
    }
}

// It's some of a release from upstream, and no more of it than arrived in the same hour.
pub spec fn is_passed_on(layer: Layer, arriving: [Layer]) -> Bool {
  layer.source is :release(_) and any above in arriving {
    (above.source, above.origin, above.before) == (layer.source, layer.origin, layer.before)
      and every hour in 0..hours { layer.volumes[hour] <= above.volumes[hour] }
  }
}

// A layer's part of some water that's taken evenly from all that's arriving in an hour.
pub spec fn part_of(water: Int, layer: Layer, arriving: [Layer], hour: Hour) -> Int {
  inflow = total_at(arriving, hour)
  if inflow == 0 { 0 } else { water * layer.volumes[hour] / inflow }
}

// Each release from upstream keeps its part of the spill, and of what the steady outflow takes
// beyond what was stored. The first layer is the rest of the steady outflow.
pub spec fn keeps_names(outflow: Outflow, dam: Dam, releases: Int, arriving: [Layer]) -> Bool {
  named = arriving.filter(it => it.source is :release(_))
  releases >= 0
    and outflow.layers.size == releases + named.size + 2
    and every turn, above in named { outflow.layers[releases + 1 + turn].source == above.source }
    and every hour in 0..hours {
      stored = outflow.operation.stored[hour]
      steady = min(dam.steady * 3600, stored + total_at(arriving, hour))
      unstored = max(0, steady - stored)
      outflow.layers[0].volumes[hour]
          == steady - named.sum(it => part_of(unstored, it, arriving, hour))
        and every turn, above in named {
          outflow.layers[releases + 1 + turn].volumes[hour]
            == part_of(unstored, above, arriving, hour)
              + part_of(outflow.operation.spilled[hour], above, arriving, hour)
        }
    }
}

// All that leaves is the dam's own water, but for the releases from upstream that it passes on.
// Before the week it let out its steady outflow, and spilled the rest if it was full.
pub spec fn names_its_water(
  leaving: [Layer],
  dam: Dam,
  origin: Int,
  releases: Int,
  arriving: [Layer],
) -> Bool {
  inflow = arriving.sum(layer => layer.before)
  steady = min(dam.steady * 3600, dam.first_volume() + inflow)
  spill = if dam.first_volume() == dam.full_volume() { max(0, inflow - steady) } else { 0 }
  leaving.size >= releases + 2 and every index, layer in leaving {
    if index <= releases {
      layer.origin == origin and layer.before == if index == 0 { steady } else { 0 }
    } else if index < leaving.size - 1 {
      is_passed_on(layer, arriving)
    } else {
      layer.source == :spill and layer.origin == origin and layer.before == spill
    }
  }
}

pub fn pass_dam(dam: Dam, origin: Int, releases: [Release], arriving: [Layer]) -> Outflow {
  claim names_its_water(result.layers, dam, origin, releases.size, arriving)
  claim serves(result, dam, releases, totals(arriving))
  claim keeps_names(result, dam, releases.size, arriving)
  claim every id: ReleaseId {
    releases.any(it => it.id == id) or named_for(result.layers, id) <= named_for(arriving, id)
  }

  claim reservoir.is_lawful(result.operation, dam.full_volume(), totals(arriving))
  claim result.operation.stored[0] == dam.first_volume()
  claim every hour in 0..hours {
    total_at(result.layers, hour)
      == result.operation.released[hour] + result.operation.spilled[hour]
  }

  inflow = totals(arriving)
  (steady_before, spill_before) = outflow_before(dam, arriving.sum(layer => layer.before))
  asked = requests(dam, origin, releases, steady_before)
  operation = operate(dam.full_volume(), dam.first_volume(), inflow, allowed(dam, totals(asked)))
  var released = serve_in_turn(asked, operation.released)
  prove every hour in 0..hours {
    operation.released[hour] == min(
      dam_asks(dam, releases, hour),
      within_limit(dam, operation.stored[hour] + inflow[hour]),
    )
  }

  prove every hour in 0..hours {
    released[0].volumes[hour] == min(dam.steady * 3600, operation.stored[hour] + inflow[hour])
  }

  var spill = Layer { source: :spill, origin, volumes: operation.spilled, before: spill_before }
  passed = pass_on(arriving, operation.stored, edit released[0].volumes, edit spill.volumes)
  prove every id: ReleaseId {
    releases.any(it => it.id == id) or every layer in released { layer.source != :release(id) }
  }

  Outflow { layers: released + passed + [spill], operation }
}

// Before the week there were no releases, and the reservoir stood at its first level.
fn outflow_before(dam: Dam, inflow: Volume) -> (Volume, Volume) {
  steady = min(hour_of(dam.steady), dam.first_volume() + inflow)
  (steady, if dam.first_volume() == dam.full_volume() { max(0, inflow - steady) } else { 0 })
}

fn requests(dam: Dam, origin: Int, releases: [Release], before: Volume) -> List<Layer> {
  claim result.size == releases.size + 1
  claim result[0].source == :steady
  claim every index, layer in result {
    layer.origin == origin and layer.before == if index == 0 { before } else { 0 }
  }

  claim every turn, release in releases { result[turn + 1].source == :release(release.id) }
  claim every turn, release in releases {
    every hour in 0..hours { result[turn + 1].volumes[hour] == block_asks(release, hour) }
  }

  claim every hour in 0..hours { result[0].volumes[hour] == dam.steady * 3600 }
  claim every hour in 0..hours { total_at(result, hour) == dam_asks(dam, releases, hour) }
  claim every turn in 0..=releases.size {
    every hour in 0..hours {
      total_at(result[..turn + 1], hour) == dam_asks(dam, releases[..turn], hour)
    }
  }

  steady = Layer {
    source: :steady,
    origin,
    volumes: List.filled(hours, hour_of(dam.steady)),
    before,
  }

  var asked: List<Layer> = [steady]
  for release in releases {
    volumes: Hourly = List.filled_by(hours, hour => release.asks(hour))
    asked.push(Layer { source: :release(release.id), origin, volumes })
  }

  asked
}

// The reservoir is never asked for more than the limit, so what's held back stays in it.
fn allowed(dam: Dam, asked: Hourly) -> Hourly {
  claim every hour in 0..hours { result[hour] == within_limit(dam, asked[hour]) }

  limit = dam.limit else return asked
  List.filled_by(hours, hour => min(asked[hour], hour_of(limit)))
}

// When there isn't enough for every request, the earlier ones in the list are served first.
fn serve_in_turn(asked: [Layer], released: Hourly) -> List<Layer> {
  proved require every hour in 0..hours { released[hour] <= total_at(asked, hour) }
  claim every hour in 0..hours { total_at(result, hour) == released[hour] }
  claim result.size == asked.size
  claim every index, request in asked {
    result[index].source == request.source
      and result[index].origin == request.origin
      and result[index].before == request.before
      and every hour in 0..hours { result[index].volumes[hour] <= request.volumes[hour] }
  }

  claim every index, request in asked {
    every hour in 0..hours {
      result[index].volumes[hour]
        == min(request.volumes[hour], max(0, released[hour] - total_at(asked[..index], hour)))
    }
  }

  var served = List<Layer>()
  var left: Hourly = released
  for index, request in asked {
    invariant every hour in 0..hours {
      left[hour] == max(0, released[hour] - total_at(asked[..index], hour))
        and total_at(served, hour) + left[hour] == released[hour]
    }

    served.push(Layer { ..request, volumes: take_from(edit left, request.volumes) })
  }

  served
}

// The steady outflow takes first from what was stored as the hour began. The rest of it, like any
// spill, arrived in that hour, so a release from upstream keeps its name there. This takes those
// releases out of `steady` and `spill`, which leaves the dam's own water.
fn pass_on(
  arriving: [Layer],
  stored: Levels,
  edit steady: Hourly,
  edit spill: Hourly,
) -> List<Layer> {
  spec named = arriving.filter(it => it.source is :release(_))
  proved require every hour in 0..hours {
    max(0, steady[hour] - stored[hour]) + spill[hour] <= total_at(arriving, hour)
  }

  claim result.size == named.size
  claim every id: ReleaseId { named_for(result, id) <= named_for(arriving, id) }
  claim every layer in result { is_passed_on(layer, arriving) }
  claim every turn, above in named { result[turn].source == above.source }
  claim every hour in 0..hours {
    total_at(result, hour) + steady[hour] + spill[hour] == (old steady)[hour] + (old spill)[hour]
  }

  claim every hour in 0..hours {
    beyond = max(0, (old steady)[hour] - stored[hour])
    steady[hour] == (old steady)[hour] - named.sum(it => part_of(beyond, it, arriving, hour))
      and every turn, above in named {
        result[turn].volumes[hour]
          == part_of(beyond, above, arriving, hour)
            + part_of((old spill)[hour], above, arriving, hour)
      }
  }

  inflow = totals(arriving)
  unstored: Hourly = List.filled_by(hours, hour => max(0, steady[hour] - stored[hour]))
  spilled = copy spill
  var passed = List<Layer>()
  for turn, layer in arriving.filter(it => it.source is :release(_)) {
    invariant passed.size == turn
    invariant every id: ReleaseId { named_for(passed, id) <= named_for(named[..turn], id) }
    invariant every done in passed { is_passed_on(done, arriving) }
    invariant every n, done in passed {
      done.source == named[n].source and every hour in 0..hours {
        done.volumes[hour]
          == part_of(unstored[hour], named[n], arriving, hour)
            + part_of(spilled[hour], named[n], arriving, hour)
      }
    }

    invariant every hour in 0..hours {
      total_at(passed, hour) + steady[hour] + spill[hour] == (old steady)[hour] + spilled[hour]
    }

    invariant every hour in 0..hours {
      steady[hour]
        == (old steady)[hour] - named[..turn].sum(it => part_of(unstored[hour], it, arriving, hour))
    }

    by_gates = share_of(unstored, layer, inflow)
    by_spillway = share_of(spilled, layer, inflow)
    steady = List.filled_by(hours, hour => steady[hour] - by_gates[hour])
    spill = List.filled_by(hours, hour => spill[hour] - by_spillway[hour])
    volumes: Hourly = List.filled_by(hours, hour => by_gates[hour] + by_spillway[hour])
    prove arriving.has(layer)
    prove every hour in 0..hours { volumes[hour] <= layer.volumes[hour] } by {
      two_parts_fit(unstored[hour], spilled[hour], layer, arriving, hour)
    }

    prove volumes.sum() <= layer.volumes.sum()
    passed.push(Layer { ..layer, volumes })
  }

  prove every id: ReleaseId { named_for(named, id) <= named_for(arriving, id) }

  passed
}

// A layer has as large a part of `water` as it has of each hour's inflow.
fn share_of(water: Hourly, layer: Layer, inflow: Hourly) -> Hourly {
  List.filled_by(hours, hour => {
    if inflow[hour] == 0 { 0 } else { water[hour] * layer.volumes[hour] / inflow[hour] }
  })
}

proof fn two_parts_fit(one: Volume, other: Volume, layer: Layer, arriving: [Layer], hour: Hour) {
  require one + other <= total_at(arriving, hour)
  claim part_of(one, layer, arriving, hour) + part_of(other, layer, arriving, hour)
    <= layer.volumes[hour]
}

// Takes what's wanted in each hour, or as much as is left.
fn take_from(edit left: Hourly, wanted: Hourly) -> Hourly {
  claim every hour in 0..hours {
    result[hour] == min(wanted[hour], (old left)[hour])
      and left[hour] == (old left)[hour] - result[hour]
  }

  taken: Hourly = List.filled_by(hours, hour => min(wanted[hour], left[hour]))
  left = List.filled_by(hours, hour => left[hour] - taken[hour])
  taken
}
