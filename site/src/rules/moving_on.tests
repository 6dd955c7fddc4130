import json
import ./breakdown { Traced, break_down }
import ./fixtures { days_later, ford, heaviest, north, over_midnight }
import ./rerouting { with_new_place, with_route, with_settings, without_place }
import ./seeds { Seed }
import ./warning { Spell, crest }
import ./tracing
import ./layers

test "a release that's running at midnight leaves a block, and its water arrives on time" {
  tuesday = days_later(over_midnight(), 1)
  expect "{tuesday.first_day}" == "2027-03-02"
  expect tuesday.releases == [Release { id: 0, dam: north, start: 0, length: 2, flow: 200 }]
  run = Forecast(tuesday)
  expect run.stations[0].operation.stored[0] == 2_696_000
  expect run.account(0).at_start == 5_216_000
  expect run.stations[1].warning() == [Spell { start: 28, end: 32 }]
}

test "a letter is taken while it has a block, or the week begins with its water in transit" {
  expect [0, 1, 2, 3].map(days => days_later(over_midnight(), days).free_id()) == [1, 1, 1, 0]
  expect days_later(over_midnight(), 2).releases_with_blocks_at(north).is_empty()

  deleted = days_later(over_midnight(), 1).without_release(0)
  expect deleted.find_with_block(0) is none and deleted.free_id() == 1
  expect Forecast(deleted).stations[1].warning() == [Spell { start: 28, end: 30 }]
}

test "deleting a block frees its letter if all that it let out has arrived" {
  var next_door = over_midnight()
  next_door.river.places[0].stretch.travel = 0
  expect days_later(next_door, 1).without_release(0).free_id() == 0
}

test "a river that carries water keeps its places and stretches" {
  tuesday = days_later(over_midnight(), 1)
  var upper = copy tuesday.river.places[0]
  expect with_settings(tuesday, Place { ..upper, name: "Top" }).carried == tuesday.carried
  upper.stretch.smoothing = 1
  expect with_settings(tuesday, upper) == tuesday
  expect with_route(tuesday, north, ford, upper.stretch) fails :carries_water
  expect with_new_place(tuesday, :gauge, :below, north) fails :carries_water
  expect without_place(tuesday, north) fails :carries_water
}

fn a_day_earlier(water: Traced) -> Traced {
  Traced { ..water, start: water.start - 24, end: water.end - 24, busiest: water.busiest - 24 }
}

fn expect_the_same_six_days(today: Plan, tomorrow: Plan) {
  (before, after) = (Forecast(today), Forecast(tomorrow))
  expect after.account(0).at_start == before.account(23).stored + before.account(23).in_transit
  for index, then in before.stations {
    now = after.stations[index]
    expect now.flow[..144] == then.flow[24..] and now.arriving[..144] == then.arriving[24..]
    expect now.operation.stored[..145] == then.operation.stored[24..]
    expect now.delivery.in_transit[..145] == then.delivery.in_transit[24..]
    expect hours_warned(now).filter(it => it < 144)
      == hours_warned(then).filter(it => it >= 24).map(it => it - 24)
    for hour in 0..144 {
      expect tracing.shares(now, hour).filter(it => it.volume > 0)
        == tracing.shares(then, hour + 24).filter(it => it.volume > 0)
    }

    for hour in [0, 13, min(crest(now.flow), 143)] {
      expect break_down(after, tomorrow.river, index, hour).traced
        == break_down(before, today.river, index, hour + 24).traced.map(it => a_day_earlier(it))
    }
  }
}

fn hours_warned(at: Station) -> List<Int> {
  at.warning().flat_map(spell => List.filled_by(spell.end - spell.start, n => spell.start + n))
}

test "day after day, with edits between, the six days that both weeks have are the same" (
  seed: Seed,
) {
  set_time_limit(180s)
  var today = seed.plan()
  for day in 0..6 {
    tomorrow = days_later(today, 1)
    expect_the_same_six_days(today, tomorrow)
    today = seed.edited(tomorrow, day)
  }
}

// Its water takes up to 44 days to reach the last gauge.
test "the heaviest plan stops growing at a size that a browser can keep, and is traced exactly" {
  set_time_limit(180s)
  full = heaviest(46)
  tomorrow = days_later(full, 1)
  expect_the_same_six_days(full, tomorrow)
  expect json.encode(tomorrow).size <= json.encode(full).size * 101 / 100
  expect json.encode(full).size < 2_000_000
}

// What comes out of the stretch below each place under each name, of the water that left before the
// week.
fn already_due(of: Plan) -> Map<(river.PlaceId, layers.Source, river.PlaceId), List<Int>> {
  var due = Map<(river.PlaceId, layers.Source, river.PlaceId), List<Int>>()
  for index, at in Forecast(of).stations {
    for n, layer in at.layers {
      of_the_week = of.river.stretch_below(index).convey(layer.volumes, Past {}).arriving
      volumes =
        List.filled_by(hours, hour => at.delivery.layers[n].volumes[hour] - of_the_week[hour])
      name = (at.place.id, layer.source, of.river.places[layer.origin].id)
      if volumes.any(it => it != 0) { due[name] = volumes }
    }
  }

  due
}

test "water that left before the week arrives as it was due, whatever is edited" (seed: Seed) {
  set_time_limit(180s)
  moved = days_later(seed.plan(), 2)
  expect already_due(seed.edited(seed.edited(moved, 0), 1)) == already_due(moved)
}

test "counting earlier days, no more water bears a release's name than it let out" (seed: Seed) {
  set_time_limit(180s)
  var today = seed.plan()

  // For each letter and place, what its dam has let out and what has passed there.
  var so_far = Map<(Int, river.PlaceId), (Int, Int)>()
  for day in 0..10 {
    run = Forecast(today)
    for release in today.releases {
      dam = run.stations.first_where(it => it.place.id == release.dam) else panic("it has a dam")
      let_out = dam.flow_from(:release(release.id))
      for at in run.stations {
        edit sums = so_far.get_or_insert((release.id, at.place.id), (0, 0))
        for hour, volume in at.flow_from(:release(release.id))[..24] {
          sums = (sums.0 + let_out[hour], sums.1 + volume)
          expect sums.1 <= sums.0
        }
      }
    }

    tomorrow = days_later(today, 1)
    so_far.retain((name, _) => tomorrow.releases.any(it => it.id == name.0))
    today = seed.edited(tomorrow, day)
  }
}

test "starting afresh keeps the blocks and volumes, and assumes a steady past" {
  tuesday = days_later(over_midnight(), 1)
  run = Forecast(afresh(tuesday))
  expect run.stations[0].operation.stored[0] == 2_696_000 and run.account(0).at_start == 3_776_000
  expect run.stations[1].warning() == [Spell { start: 30, end: 32 }]
  expect afresh(days_later(tuesday, 1)).free_id() == 0
}

test "a reservoir that's full as the week starts afresh is taken to have been spilling" {
  var filling = over_midnight()
  (filling.river.places[0].inflow, filling.releases) = ([100], [])
  expect Forecast(afresh(days_later(filling, 1))).stations[1].flow[0] == 360_000
}

test "a town loses hours by starting afresh only if some hour leaves its warning" {
  tuesday = days_later(over_midnight(), 1)
  expect towns_losing_hours(tuesday).map(it => "{it.name}") == ["Ford"]

  // A steady 200 m³/s is taken to have left in every earlier hour, so the warning only grows.
  var upper = copy tuesday.river.places[0]
  if edit upper.kind is :dam(dam) { dam.steady = 200 }
  expect towns_losing_hours(with_settings(tuesday, upper)).is_empty()
}
