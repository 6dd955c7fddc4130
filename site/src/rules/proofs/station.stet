part of station

spec fn have_own_ids(releases: [Release]) -> Bool {
  every later, release in releases {
    every earlier in 0..later { releases[earlier].id != release.id }
  }
}

proof fn no_block_gets_more(at: Station, of: Plan, index: Int, upstream: [Layer]) {
  require 0 <= index < of.river.places.size and at.place == of.river.places[index]
  require at.follows(of, index, upstream)
  require every layer in upstream { is_well_named(layer, of, index - 1) }
  claim at.keeps_to_blocks(of)

  prove every release in of.releases {
    if release.dam == at.place.id {
      every hour in 0..hours {
        at.passes(:release(release.id), hour) <= block_asks(release, hour)
      }
    }
  } by {
    // So the dam can't pass any on under the release's name, on top of what it lets out.
    none_comes_from_above(of, index, upstream, release)
    prove every hour in 0..hours {
      at.passes(:release(release.id), hour) <= block_asks(release, hour)
    } by {
      only_its_own_layer(at, of, index, upstream, release, hour)
    }
  }
}

// A release is at just one dam, so none of its water reaches that dam from upstream.
proof fn none_comes_from_above(of: Plan, index: Int, upstream: [Layer], release: Release) {
  require 0 <= index < of.river.places.size
  require of.releases.has(release) and release.dam == of.river.places[index].id
  require every layer in upstream { is_well_named(layer, of, index - 1) }
  claim every layer in upstream { layer.source != :release(release.id) }
}

proof fn only_its_own_layer(
  at: Station,
  of: Plan,
  index: Int,
  upstream: [Layer],
  release: Release,
  hour: Hour,
) {
  require at.follows(of, index, upstream)
  require of.releases.has(release) and release.dam == at.place.id
  require every layer in upstream { layer.source != :release(release.id) }
  claim at.passes(:release(release.id), hour) <= block_asks(release, hour)

  source = Source.release(release.id)
  if at.place.kind is not :dam(_) {
    prove every layer in at.layers { layer.source != source }
    return
  }

  blocks = of.releases.filter(it => it.dam == at.place.id)
  blocks_have_own_ids(of.releases, at.place.id)
  prove blocks.has(release)
  if blocks.find(release) is some(turn) {
    prove every position, layer in at.layers { position == turn + 1 or layer.source != source }
    sum_differs_at(
      at.layers,
      turn + 1,
      layer => if layer.source == source { layer.volumes[hour] } else { 0 },
      _ => 0,
    )
  }
}

proof fn blocks_have_own_ids(releases: [Release], dam: PlaceId) {
  require have_own_ids(releases)
  claim have_own_ids(releases.filter(it => it.dam == dam))

  if releases.size > 0 { blocks_have_own_ids(releases[..releases.size - 1], dam) }
}

proof fn a_block_adds_up(release: Release, until: Int) {
  require 0 <= until <= hours
  claim range_list(0, until).sum(hour => block_asks(release, hour))
    == release.flow * 3600 * (until - release.start).clamp(0, release.length)

  if until > 0 { a_block_adds_up(release, until - 1) }
}

proof fn sum_by_hour(volumes: Hourly, until: Int) {
  require 0 <= until <= hours
  claim range_list(0, until).sum(hour => volumes[hour]) == volumes[..until].sum()

  if until > 0 { sum_by_hour(volumes, until - 1) }
}
