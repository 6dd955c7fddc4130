// What happens at one place, and on the stretch below it, in each hour of the week.
import ./layers {
  Delivery, Layer, Source, deliver, is_delivery, named_for, named_on_its_way, none_is_on_its_way,
  total_at, totals,
}
import ./outlets { Outflow, block_asks, dam_asks, keeps_names, names_its_water, pass_dam, serves }
import ./past { Past }
import ./plan { Plan, Release, ReleaseId }
import ./reservoir { Operation, is_lawful }
import ./river { Place, PlaceId }
import ./units { Hour, Hourly, hour_of, hours, tenths }
import ./warning { Spell, lists, spells_above }

part proofs/station

// `inflow` joins the river here, and `arriving` is that and all that comes from upstream. `flow`
// goes on downstream, and `layers` say whose water it is. `pasts` has what left under each layer
// before the week. A place with no dam stores nothing.
pub type Station {
  pub readonly place: Place,
  pub readonly inflow: Hourly,
  pub readonly arriving: Hourly,
  pub readonly operation: Operation,
  pub readonly flow: Hourly,
  pub readonly layers: List<Layer>,
  pub readonly pasts: List<Past>,
  pub readonly delivery: Delivery,
}
  claim every hour in 0..hours { @flow[hour] == total_at(@layers, hour) }
  claim every hour in 0..hours {
    @flow[hour] == @operation.released[hour] + @operation.spilled[hour]
  }
  claim if @place.kind is :dam(dam) { is_lawful(@operation, dam.full_volume(), @arriving) }
  claim if @place.kind is :dam(dam) { @operation.stored[0] == dam.first_volume() }
  // A dam's gates never pass more than its limit, and more than that leaves the dam only if the
  // reservoir has no room for it.
  claim if @place.kind is :dam(dam) and dam.limit is some(limit) {
    every hour in 0..hours {
      no_room_for = @operation.stored[hour] + @arriving[hour] - dam.full_volume()
      @operation.released[hour] <= limit * 3600 and @flow[hour] <= max(limit * 3600, no_room_for)
    }
  }
  claim if @place.kind is not :dam(_) {
    every hour in 0..hours { @flow[hour] == @arriving[hour] }
  }
  claim if @place.kind is not :dam(_) {
    every stored in @operation.stored { stored == 0 }
  }
  claim every hour in 0..hours { @inflow[hour] == @place.expects(hour) }
  claim @pasts.size == @layers.size
  claim is_delivery(@delivery, @layers, @pasts, @place.onward())
  claim if @place.flows_to is none { @delivery.layers == @layers }

// The water from upstream is joined by the place's own inflow. A dam lets out the blocks that the
// plan has at that dam and no others, and any other place passes on every layer as it is.
pub spec fn Station.follows(self, of: Plan, index: Int, upstream: [Layer]) -> Bool {
  own = Layer { source: :inflow, origin: index, volumes: @inflow, before: @place.inflow[0] * 3600 }
  :dam(dam) = @place.kind else return @layers == upstream + [own]
  blocks = of.releases.filter(release => release.dam == @place.id)
  outflow = Outflow { layers: @layers, operation: @operation }
  serves(outflow, dam, blocks, @arriving)
    and keeps_names(outflow, dam, blocks.size, upstream + [own])
    and names_its_water(@layers, dam, index, blocks.size, upstream + [own])
}

// In a week that has been moved on, what left before it is just what was carried. So no inflow,
// outflow, level or block has any say in it.
pub spec fn Station.remembers(self, of: Plan) -> Bool {
  every n, layer in @layers {
    0 <= layer.origin < of.river.places.size
      and if of.carried is some(water) {
        @pasts[n] == water.past_of(@place.id, layer.source, of.river.places[layer.origin].id)
      } else {
        @pasts[n] == Past { before: layer.before }
      }
  }
}

// How much of a release is on the stretch below as the week begins.
pub spec fn Station.begins_with(self, id: ReleaseId) -> Int {
  named_on_its_way(@layers, @pasts, @place.onward(), id)
}

// A layer's origin is no lower than `index`. For a release, it's that release's own dam.
pub spec fn is_well_named(layer: Layer, of: Plan, index: Int) -> Bool {
  0 <= layer.origin <= index < of.river.places.size and match layer.source {
    :inflow => true
    :steady | :spill => of.river.places[layer.origin].kind is :dam(_)
    :release(id) => layer.before == 0 and any release in of.releases {
      release.id == id and release.dam == of.river.places[layer.origin].id
    }
  }
}

// How much of one source's water goes on downstream in an hour.
pub spec fn Station.passes(self, source: Source, hour: Hour) -> Int {
  @layers.sum(layer => if layer.source == source { layer.volumes[hour] } else { 0 })
}

// No more of a release leaves its dam in any hour than its block asks for.
pub spec fn Station.keeps_to_blocks(self, of: Plan) -> Bool {
  every release in of.releases {
    if release.dam == @place.id {
      every hour in 0..hours {
        @passes(:release(release.id), hour) <= block_asks(release, hour)
      }
    }
  }
}

// The water in the reservoir and on the stretch below, once `elapsed` hours have gone by.
pub spec fn Station.holds(self, elapsed: Int) -> Int {
  require 0 <= elapsed <= hours

  @operation.stored[elapsed] + @delivery.in_transit[elapsed]
}

// How much more water goes on to the next place in an hour than came from those upstream.
pub spec fn Station.gives(self, hour: Hour) -> Int {
  @inflow[hour] + @holds(hour) - @holds(hour + 1)
}

pub fn Station.new(of: Plan, index: Int, upstream: [Layer]) -> Station {
  require 0 <= index < of.river.places.size
  proved require every layer in upstream { is_well_named(layer, of, index - 1) }
  claim every layer in result.layers { is_well_named(layer, of, index) }
  claim result.keeps_to_blocks(of) by { no_block_gets_more(result, of, index, upstream) }
  claim result.place == of.river.places[index]
  claim result.follows(of, index, upstream)
  claim result.remembers(of)
  claim if of.carried is none {
    every id: ReleaseId { result.begins_with(id) == 0 }
  } by {
    prove every id: ReleaseId { result.begins_with(id) == 0 } by {
      none_is_on_its_way(result.layers, result.pasts, result.place.onward(), id)
    }
  }

  claim every release in of.releases {
    named_for(result.delivery.layers, release.id)
        <= named_for(result.layers, release.id) + result.begins_with(release.id)
      and (release.dam == result.place.id
        or named_for(result.layers, release.id) <= named_for(upstream, release.id))
  }

  claim every hour in 0..hours {
    result.arriving[hour] == total_at(upstream, hour) + result.inflow[hour]
  }

  claim every hour in 0..hours {
    total_at(result.delivery.layers, hour) == total_at(upstream, hour) + result.gives(hour)
  }

  place = of.river.places[index]
  inflow = place.hourly_inflow()
  var meeting: List<Layer> = upstream
  meeting.push(Layer {
    source: :inflow,
    origin: index,
    volumes: inflow,
    before: hour_of(place.inflow[0]),
  })

  prove every release in of.releases {
    named_for(meeting, release.id) == named_for(upstream, release.id)
  }

  arriving = totals(meeting)
  Outflow { layers: leaving, operation } = match place.kind {
    :dam(dam) => pass_dam(dam, index, of.releases_at(place.id), meeting)
    :town(_) | :gauge => Outflow { layers: meeting, operation: pass_all(arriving) }
  }

  prove every release in of.releases {
    release.dam == place.id or every block in of.releases_at(place.id) { block.id != release.id }
  }

  pasts = leaving.map(layer => past_of(of, place.id, layer))
  delivery = deliver(leaving, pasts, of.river.stretch_below(index))
  flow = totals(leaving)
  Station { place, inflow, arriving, operation, flow, layers: leaving, pasts, delivery }
}

// A week that has been moved on knows what left before it, and any other assumes a steady past.
fn past_of(of: Plan, place: PlaceId, layer: Layer) -> Past {
  water = of.carried else return Past { before: layer.before }
  water.past_of(place, layer.source, of.river.places[layer.origin].id)
}

fn pass_all(arriving: Hourly) -> Operation {
  Operation {
    stored: List.filled(hours + 1, 0),
    released: arriving,
    spilled: List.filled(hours, 0),
  }
}

pub fn Station.flow_from(self, source: Source) -> Hourly {
  claim every hour in 0..hours { result[hour] == @passes(source, hour) }

  totals(@layers.filter(layer => layer.source == source))
}

// A dam's steady outflow is served first, from what it has stored and what's arriving.
pub spec fn Station.gives_steadily(self, hour: Hour) -> Int {
  :dam(dam) = @place.kind else return 0
  min(dam.steady * 3600, @operation.stored[hour] + @arriving[hour])
}

// What a dam gives of its steady outflow, whoever's water that is.
pub fn Station.steady_outflow(self) -> Hourly {
  claim every hour in 0..hours { result[hour] == @gives_steadily(hour) }
  claim result.sum() == range_list(0, hours).sum(hour => @gives_steadily(hour))

  asked = if @place.kind is :dam(dam) { hour_of(dam.steady) } else { 0 }
  List.filled_by(hours, hour => min(asked, @operation.stored[hour] + @arriving[hour]))
}

// Only a town has a threshold, so no other place is ever warned. A reading is rounded to 0.1 m³/s,
// so it's above the threshold from 0.05 m³/s over it, which is 180 m³ in an hour.
pub spec fn Station.floods(self, hour: Hour) -> Bool {
  @place.kind is :town(threshold) and @flow[hour] >= threshold * 3600 + 180
}

pub fn Station.warning(self) -> List<Spell> {
  claim every hour in 0..hours {
    lists(result, hour)
      == (@place.kind is :town(threshold) and tenths(@flow[hour]) > threshold * 10)
  }

  if @place.kind is :town(threshold) { spells_above(@flow, threshold) } else { [] }
}

pub fn Station.hours_above(self) -> Int {
  claim result == range_list(0, hours).count(hour => @floods(hour))
  claim (result > 0) == any hour in 0..hours { @floods(hour) }

  @warning().sum(spell => spell.end - spell.start)
}

pub fn Station.is_above(self, hour: Hour) -> Bool {
  claim result == @floods(hour)

  @warning().any(spell => spell.start <= hour < spell.end)
}

// The dam is asked for more than its limit, and has more than that to give.
pub spec fn Station.is_held(self, of: Plan, hour: Hour) -> Bool {
  :dam(dam) = @place.kind else return false
  limit = dam.limit else return false
  dam_asks(dam, of.releases.filter(release => release.dam == @place.id), hour) > limit * 3600
    and @operation.stored[hour] + @arriving[hour] > limit * 3600
}

pub fn Station.held_hours(self, of: Plan) -> List<Int> {
  claim result == range_list(0, hours).filter(hour => @is_held(of, hour))

  :dam(dam) = @place.kind else return []
  limit = dam.limit else return []
  releases = of.releases_at(@place.id)
  var held = List<Int>()
  for hour in 0..hours {
    asked = hour_of(dam.steady) + releases.sum(release => release.asks(hour))
    if min(asked, @operation.stored[hour] + @arriving[hour]) > hour_of(limit) { held.push(hour) }
  }

  held
}

// How much of a release its dam didn't let out.
pub fn Station.shortfall(self, release: Release) -> Int {
  claim result == range_list(0, hours)
    .sum(hour => block_asks(release, hour) - @passes(:release(release.id), hour))

  claim if every hour in 0..hours {
    @passes(:release(release.id), hour) <= block_asks(release, hour)
  } {
    (result > 0) == any hour in 0..hours {
      @passes(:release(release.id), hour) < block_asks(release, hour)
    }
  }

  proof a_block_adds_up(release, hours)
  proof sum_by_hour(@flow_from(:release(release.id)), hours)
  release.volume() - @flow_from(:release(release.id)).sum()
}

// The release is short in some hour that leaves the reservoir empty. If it's short only in other
// hours, the limit alone is to blame.
pub fn Station.runs_dry(self, release: Release) -> Bool {
  claim result == any hour in 0..hours {
    @passes(:release(release.id), hour) < block_asks(release, hour)
      and @operation.stored[hour + 1] == 0
  }

  given = @flow_from(:release(release.id))
  for hour in release.start..release.end() {
    if given[hour] < release.asks(hour) and @operation.stored[hour + 1] == 0 { return true }
  }

  false
}
