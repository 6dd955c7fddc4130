import ./breakdown { break_down }
import ./fixtures { days_later, fork, over_midnight, through_an_empty_dam }
import ./forecast { Forecast }
import ./plan { Plan }
import ./seeds { Seed }

fn is_read(text: Str) -> Bool { json.try_decode<Plan>(text) is not none }

// The plan's own river comes first in its file, and the carried water last.
fn with_first(text: Str, good: Str, bad: Str) -> Text {
  (before, some(after)) = text.cut_text(good) else panic("that isn't in the file")
  "{before}{bad}{after}"
}

test "a plan that has been moved on reads back as it was written" (seed: Seed) {
  moved = days_later(seed.edited(days_later(seed.plan(), 2), 0), 1)
  expect json.try_decode<Plan>(json.encode(moved)) == moved
}

test "a file isn't read if its river was changed under its carried water" {
  (good, bad) = each(
    (`"travel":20`, `"travel":21`),
    (`"travel":20,"smoothing":1`, `"travel":19,"smoothing":2`),
    (`"flows_to":0`, `"flows_to":1`),
    (`"capacity":10.00`, `"capacity":3.55`),
    (`{"town":150}`, `{"dam":{"capacity":1.00,"percent_full":0,"steady":0}}`),
    (`"id":0,"dam":3`, `"id":0,"dam":2`),
    (`"id":0,"dam":3`, `"id":5,"dam":3`),
    (`"length":4`, `"length":0`),
  )
  text = json.encode(days_later(fork(), 1))
  expect is_read(text) and not is_read(with_first(text, good, bad))
}

// `trail` goes in front of the others.
fn with_trail(of: Plan, trail: Trail) -> Text {
  with_first(json.encode(of), `"trails":[`, `"trails":[` + json.encode(trail) + ",")
}

test "a file isn't read if its carried water couldn't have come down its river" {
  // North is 3, and is 31 hours from the mouth. South is 2, Ford is 0 and Mouth is 1.
  tuesday = days_later(fork(), 1)
  drop = Past { recent: [1] }
  expect is_read(with_trail(tuesday, Trail { place: 3, source: :spill, origin: 3, past: drop }))

  trail = each(
    Trail { place: 7, source: :inflow, origin: 7, past: drop },
    Trail { place: 1, source: :inflow, origin: 1, past: drop },
    Trail { place: 3, source: :inflow, origin: 3, past: drop },
    Trail { place: 0, source: :spill, origin: 0, past: drop },
    Trail { place: 0, source: :inflow, origin: 0, past: drop },
    Trail { place: 0, source: :spill, origin: 3, past: drop },
    Trail { place: 0, source: :release(0), origin: 3, past: drop },
    Trail { place: 2, source: :release(0), origin: 3, past: drop },
    Trail { place: 2, source: :release(0), origin: 2, past: drop },
    Trail { place: 3, source: :release(9), origin: 3, past: drop },
    Trail {
      place: 2,
      source: :release(1),
      origin: 2,
      past: Past { recent: [1] + List.filled(9, 0) },
    },
    Trail { place: 3, source: :spill, origin: 3, past: Past { recent: List.filled(32, 1) } },
    Trail { place: 3, source: :spill, origin: 3, past: Past { before: Int.max_value() } },
  )
  expect not is_read(with_trail(tuesday, trail))
}

test "a file isn't read if more of a release went past a lower dam than reached it" {
  var late = through_an_empty_dam(200)
  late.releases[0].start = 19
  text = json.encode(days_later(late, 1))
  passed = `"place":2,"source":{"release":0},"origin":3,"past":{"before":0,"recent":[720000]}`
  expect is_read(with_first(text, passed, passed.replace("720000", "719999")))
  expect not is_read(with_first(text, passed, passed.replace("720000", "720001")))
}

test "any file that's read can be forecast and traced, with all its water in the account" (
  seed: Seed,
  pick: u16,
  digit: u8,
) {
  var text = json.encode(days_later(seed.small_plan(), 3)).into_bytes()
  from = text.find_bytes(`"trails"`) else panic("it carries water")
  digits = List.filled_by(text.size - from, n => from + n).filter(at => text[at].is_digit())
  if digits.is_empty() { return }
  text[digits[pick % digits.size]] = '0' + digit % 10
  damaged = json.try_decode<Plan>(text.utf8_lossy()) else return

  run = Forecast(damaged)
  for index in 0..run.stations.size { _ = break_down(run, damaged.river, index, 0) }
  water = damaged.carried else panic("it carries water")
  on_the_way = water.trails.sum(trail => {
    along = damaged.river.stretch_below(damaged.river.index_of(trail.place) else panic("it fits"))
    along.convey(List.filled(168, 0), trail.past).in_transit[0]
  })

  expect run.stations.sum(at => at.delivery.in_transit[0]) == on_the_way
}

test "a release with no block isn't read in a week that carries none of its water" {
  expect not is_read(with_first(json.encode(over_midnight()), `"length":4`, `"length":0`))
}
