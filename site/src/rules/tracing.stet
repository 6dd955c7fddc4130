// Takes one hour's flow at a place apart: whose water it is, and when that water set out.
import ./forecast { Forecast }
import ./layers { Source }
import ./past { Past }
import ./river { River }
import ./station { Station }
import ./stretch { Stretch }
import ./units { Hour, Hourly, Volume, tenths }

// `reading` is this share's part of the gauge's reading, in tenths.
pub data Share { source: Source, origin: Int, volume: Volume, reading: Int }

// Rounding the running total, and not each share, makes the figures on the page add up.
pub fn shares(at: Station, hour: Hour) -> List<Share> {
  claim result.size == at.layers.size
  claim every index, layer in at.layers {
    share = result[index]
    share.source == layer.source
      and share.origin == layer.origin
      and share.volume == layer.volumes[hour]
  }

  claim result.sum(share => share.volume) == at.flow[hour]
  claim result.sum(share => share.reading) == tenths(at.flow[hour])
  claim every share in result { -360 < share.reading * 360 - share.volume < 360 }

  var found = List<Share>()
  var so_far: Volume = 0
  for index, layer in at.layers {
    invariant so_far == layers.total_at(at.layers[..index], hour)
    invariant found.sum(share => share.reading) == tenths(so_far)

    volume = layer.volumes[hour]
    reading = tenths(so_far + volume) - tenths(so_far)
    found.push(Share { source: layer.source, origin: layer.origin, volume, reading })
    so_far += volume
  }

  found
}

// `volumes[n]` passed a place in hour `first + n`, which may be before the week.
pub data Timing { first: Int, volumes: List<Volume> }

// The hours in which any of the water passed, with how much did.
pub fn Timing.by_hour(self) -> List<(Int, Volume)> {
  List.filled_by(@volumes.size, n => (@first + n, @volumes[n])).filter(entry => entry.1 > 0)
}

// When the water of a share, which is passing the place at `index` in `hour`, left its origin.
pub fn departures(of: Forecast, on: River, share: Share, index: Int, hour: Hour) -> Timing {
  claim result.volumes.sum() == share.volume

  var timing = Timing { first: hour, volumes: [share.volume] }
  for above in on.course(share.origin).filter(it => it < index).reversed() {
    at = of.stations[above]
    n = at.layers.find_where(it => it.source == share.source and it.origin == share.origin)
      else panic("a share's layer passes every place on its way")
    timing = step_back(timing, at.layers[n].volumes, at.pasts[n], on.stretch_below(above))
  }

  timing
}

// Moves a timing to the top of a stretch. What arrived in an hour is divided among the hours that
// fed it, in proportion to what each of them sent.
fn step_back(arrived: Timing, entering: Hourly, past: Past, along: Stretch) -> Timing {
  claim result.volumes.sum() == arrived.volumes.sum()

  first = arrived.first - along.latest()
  width = along.smoothing * 2 + 1
  var volumes = List<Volume>.filled(arrived.volumes.size + width - 1, 0)
  for offset, volume in arrived.volumes {
    if volume == 0 { continue }
    sent = List.filled_by(width, n => {
      along.share(past.or_later(entering, first + offset + n), along.latest() - n)
    })

    add_at(edit volumes, offset, divide(volume, sent))
  }

  Timing { first, volumes }
}

fn add_at(edit volumes: List<Volume>, offset: Int, parts: [Volume]) {
  claim volumes.sum() == (old volumes).sum() + parts.sum()

  for n, part in parts { volumes[offset + n] += part }
}

fn divide(volume: Volume, weights: [Volume]) -> List<Volume> {
  require weights.sum() > 0
  claim result.sum() == volume

  whole = weights.sum()
  var parts = List<Volume>(), remainder = 0
  for n, weight in weights {
    invariant 0 <= remainder < whole
      and parts.sum() * whole + remainder == volume * weights[..n].sum()

    due = volume * weight + remainder
    parts.push(due / whole)
    remainder = due % whole
  }

  parts
}
