// What's shown for a selected peak: each share that registers on the gauge, the largest first.
import ./forecast { Forecast }
import ./river { River }
import ./tracing { Share, departures, shares }
import ./units { Hour, Volume }

// The water left its dam from `start` until `end`, and more of it left in `busiest` than in any
// other hour. `volumes` has an entry for each of those hours.
pub data Traced { share: Share, start: Int, end: Int, busiest: Int, volumes: List<Volume> }

// `index` is the place's. `traced` has the releases and spills, and `background` has the rest.
pub data Breakdown { index: Int, hour: Hour, traced: List<Traced>, background: List<Share> }

pub fn break_down(of: Forecast, on: River, index: Int, hour: Hour) -> Breakdown {
  var traced = List<Traced>(), background = List<Share>()
  for share in shares(of.stations[index], hour).sorted_by(it => -it.volume) {
    if share.reading == 0 { continue }
    match share.source {
      :inflow | :steady => background.push(share)
      :release(_) | :spill => traced.push(summarize(share, departures(of, on, share, index, hour)))
    }
  }

  Breakdown { index, hour, traced, background }
}

fn summarize(share: Share, timing: tracing.Timing) -> Traced {
  left = timing.by_hour()
  busiest = left.max_by(entry => entry.1) else panic("a share that registers has some water")
  (start, end) = (left[0].0, left[left.size - 1].0 + 1)
  Traced {
    share,
    start,
    end,
    busiest: busiest.0,
    volumes: timing.volumes[start - timing.first..end - timing.first],
  }
}
