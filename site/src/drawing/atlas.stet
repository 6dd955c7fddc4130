// Lays out a sketch map of the river. Each place has a row, in the same order as the lanes.
import ../rules/river { River }
import ../rules/units { hours }
import ./stacks { Stratum }

pub const width = 320
const samples = 28

pub data Spot { x: F64, y: F64 }

// A long river's rows are closer, to leave room for the panel under the map.
fn row_height(of: River) -> Int { (240 / of.places.size).clamp(30, 70) }

pub fn height(of: River) -> Int { of.places.size * row_height(of) }

// The sources are spread across the map, and every other place lies between those that feed it.
pub fn layout(of: River) -> List<Spot> {
  sources = of.places.count(place => of.feeders(place.id).is_empty())
  var spots = List<Spot>(), placed_sources = 0
  for index, place in of.places {
    above = of.feeders(place.id).filter_map(feeder => of.index_of(feeder.id)).map(it => spots[it].x)
    x = if above.is_empty() {
      placed_sources += 1
      F64(width * placed_sources) / F64(sources + 1)
    } else {
      (above[0] + above[above.size - 1]) / 2.0
    }

    spots.push(Spot { x, y: (F64(index) + 0.5) * F64(row_height(of)) })
  }

  spots
}

// A stretch on the map, with the flow at each of its ends. `widest` is the river's greatest flow.
pub data Channel {
  from: Spot,
  to: Spot,
  travel: Int,
  entering: List<Stratum>,
  arriving: List<Stratum>,
  widest: Int,
  is_moved_on: Bool,
}

// The outline of one stratum's stripe along the channel, whose whole width grows with its flow.
pub fn Channel.stripe(self, stratum: Int, hour: Int) -> Text {
  (upper, lower, last) = (@entering[stratum].band, @arriving[stratum].band, @entering.size - 1)
  var near = List<Spot>(), far = List<Spot>()
  for sample in 0..=samples {
    part = F64(sample) / F64(samples)
    total = max(1.0, @flow_at(part, hour, @entering[last].band.top, @arriving[last].band.top))
    breadth = 26.0 * (total / F64(max(1, @widest))).sqrt()
    near.push(@beside(part, breadth * (0.5 - @flow_at(part, hour, upper.base, lower.base) / total)))
    far.push(@beside(part, breadth * (0.5 - @flow_at(part, hour, upper.top, lower.top) / total)))
  }

  if near == far { "" } else { written(near + far.reversed()) }
}

pub fn Channel.bed(self) -> Text {
  written(List.filled_by(samples + 1, sample => @middle(F64(sample) / F64(samples))))
}

// The forecast knows only a stretch's ends. This blends what the water that's `part` of the way
// down was as it entered with what it will be as it arrives. Carried water entered before
// the week, and needn't be like the first hour's, so it's drawn as it will arrive.
fn Channel.flow_at(self, part: F64, hour: Int, entering: [Int], arriving: [Int]) -> F64 {
  entered = F64(hour) - part * F64(@travel)
  if @is_moved_on and entered < 0.0 { return between_hours(arriving, entered + F64(@travel)) }
  (1.0 - part) * between_hours(entering, entered)
    + part * between_hours(arriving, entered + F64(@travel))
}

fn between_hours(volumes: [Int], time: F64) -> F64 {
  before = time.floor().to_int_clamped(0, hours - 2)
  past = (time - F64(before)).clamp(0.0, 1.0)
  (1.0 - past) * F64(volumes[before]) + past * F64(volumes[before + 1])
}

// A branch runs down its own column, and bends toward the next place as it nears it.
fn Channel.middle(self, part: F64) -> Spot {
  Spot { x: @from.x + (@to.x - @from.x) * part * part, y: @from.y + (@to.y - @from.y) * part }
}

fn Channel.beside(self, part: F64, offset: F64) -> Spot {
  (here, ahead) = (@middle(part), @middle(part + 0.01))
  (dx, dy) = (ahead.x - here.x, ahead.y - here.y)
  step = (dx * dx + dy * dy).sqrt()
  Spot { x: here.x - dy / step * offset, y: here.y + dx / step * offset }
}

fn written(spots: [Spot]) -> Text {
  spots.map(spot => "{spot.x.to_fixed(1)},{spot.y.to_fixed(1)}").join(" ")
}
