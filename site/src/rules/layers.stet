// The flow at a place is kept as layers, one for each source, so that it can always be said whose
// water it is.
import json { Json }
import ./past { Past }
import ./plan { ReleaseId }
import ./stretch { Stretch, begins_with_recent_water }
import ./units { Hour, Hourly, Levels, Volume, hours }

pub type Source = inflow | steady | spill | release(ReleaseId)
pub Source is Json

// `origin` is the index of the place that the water came from. `before` is what passed in each
// hour before the week began, if the past was steady.
pub data Layer { source: Source, origin: Int, volumes: Hourly, before: Volume = 0 }

pub spec fn total_at(layers: [Layer], hour: Hour) -> Int {
  layers.sum(layer => layer.volumes[hour])
}

// All the water of the week that bears a release's name.
pub spec fn named_for(layers: [Layer], id: ReleaseId) -> Int {
  claim result >= 0

  layers.sum(layer => if layer.source == :release(id) { layer.volumes.sum() } else { 0 })
}

// The water that bears a release's name, and is on a stretch as the week begins.
pub spec fn named_on_its_way(layers: [Layer], pasts: [Past], along: Stretch, id: ReleaseId) -> Int {
  require pasts.size == layers.size
  claim result >= 0 by {
    prove every n in 0..layers.size { along.still_in(layers[n].volumes, pasts[n], 0) >= 0 } by {
      begins_with_recent_water(along, layers[n].volumes, pasts[n])
    }
  }

  range_list(0, layers.size).sum(n => {
    if layers[n].source == :release(id) {
      along.still_in(layers[n].volumes, pasts[n], 0)
    } else {
      0
    }
  })
}

pub proof fn none_is_on_its_way(layers: [Layer], pasts: [Past], along: Stretch, id: ReleaseId) {
  require pasts.size == layers.size
  require every n, layer in layers { layer.source != :release(id) or pasts[n] == Past {} }
  claim named_on_its_way(layers, pasts, along, id) == 0

  prove every n in 0..layers.size {
    layers[n].source != :release(id) or along.still_in(layers[n].volumes, pasts[n], 0) == 0
  }
}

pub fn totals(layers: [Layer]) -> Hourly {
  claim every hour in 0..hours { result[hour] == total_at(layers, hour) }

  List.filled_by(hours, hour => layers.sum(layer => layer.volumes[hour]))
}

pub data Delivery { layers: List<Layer>, in_transit: Levels }

// It's the same water, delayed and spread out by the stretch.
pub spec fn is_conveyed(arriving: Layer, entering: Layer, past: Past, along: Stretch) -> Bool {
  (arriving.source, arriving.origin, arriving.before)
      == (entering.source, entering.origin, entering.before)
    and every hour in 0..hours {
      arriving.volumes[hour] == along.comes_out(entering.volumes, past, hour + 1, hour)
    }
}

// Every layer is conveyed, and what's in transit is all that has entered and not yet come out.
pub spec fn is_delivery(
  delivery: Delivery,
  entering: [Layer],
  pasts: [Past],
  along: Stretch,
) -> Bool {
  delivery.layers.size == entering.size == pasts.size
    and every index, layer in entering {
      is_conveyed(delivery.layers[index], layer, pasts[index], along)
    }
    and every elapsed in 0..=hours {
      delivery.in_transit[elapsed] == range_list(0, entering.size)
        .sum(n => along.still_in(entering[n].volumes, pasts[n], elapsed))
    }
}

// Sends each layer down a stretch by itself. `pasts` has what entered under each before the week.
pub fn deliver(entering: [Layer], pasts: [Past], along: Stretch) -> Delivery {
  proved require pasts.size == entering.size
  claim is_delivery(result, entering, pasts, along)
  claim every id: ReleaseId {
    named_for(result.layers, id)
      <= named_for(entering, id) + named_on_its_way(entering, pasts, along, id)
  }

  claim if along.travel == 0 { result.layers == entering }
  claim every hour in 0..hours {
    result.in_transit[hour + 1] - result.in_transit[hour]
      == total_at(entering, hour) - total_at(result.layers, hour)
  }

  var layers = List<Layer>()
  var in_transit: Levels = List.filled(hours + 1, 0)
  for index, layer in entering {
    // The layers that have been conveyed so far lose no water.
    invariant every hour in 0..hours {
      in_transit[hour + 1] - in_transit[hour]
        == total_at(entering[..index], hour) - total_at(layers, hour)
    }

    invariant every id: ReleaseId {
      named_for(layers, id)
        <= named_for(entering[..index], id)
          + named_on_its_way(entering[..index], pasts[..index], along, id)
    }

    passage = along.convey(layer.volumes, pasts[index])
    in_transit = List.filled_by(hours + 1, hour => in_transit[hour] + passage.in_transit[hour])
    layers.push(Layer { ..layer, volumes: passage.arriving })
  }

  Delivery { layers, in_transit }
}
