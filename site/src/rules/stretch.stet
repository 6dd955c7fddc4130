// A stretch of river delays the water that enters it, and spreads it out.
import json { Json }
import ./units { Hourly, Levels, Volume, hours }

pub const max_travel = 72
pub const max_smoothing = 24

pub type Travel = Int where 0 <= it <= max_travel, "Enter a whole number of hours from 0 to 72."

pub type Smoothing = Int
  where 0 <= it <= max_smoothing, "Enter a whole number of hours from 0 to 24."

// An hour's water arrives as a triangle, which is highest `travel` hours later and reaches
// `smoothing` hours to each side. The limit keeps any of it from arriving before it left.
pub data Stretch is Json { travel: Travel, smoothing: Smoothing } where smoothing <= travel

pub fn Stretch.soonest(self) -> Int { @travel - @smoothing }
pub fn Stretch.latest(self) -> Int { @travel + @smoothing }

// The triangle's weights go 1, 2, 3, 2, 1. This adds up those that come before `delay`.
fn Stretch.weight_before(self, delay: Int) -> Int {
  rising = delay - @soonest()
  falling = @latest() + 1 - delay
  if rising <= 0 { return 0 }
  if falling <= 0 { return @whole_weight() }
  if delay <= @travel { return rising * (rising + 1) / 2 }
  @whole_weight() - falling * (falling + 1) / 2
}

fn Stretch.whole_weight(self) -> Int { (@smoothing + 1) * (@smoothing + 1) }

// How much of an hour's water takes less than `delay` hours.
fn Stretch.sooner_than(self, volume: Volume, delay: Int) -> Int {
  claim if delay <= @soonest() { result == 0 }
  claim if delay > @latest() { result == volume }

  volume * @weight_before(delay) / @whole_weight()
}

// How much of an hour's water takes just `delay` hours. It's a difference of running totals, so
// that what rounding takes from one hour goes to the next.
pub fn Stretch.share(self, volume: Volume, delay: Int) -> Volume {
  claim if (delay - @travel).abs() > @smoothing { result == 0 }

  @sooner_than(volume, delay + 1) - @sooner_than(volume, delay)
}

// The water that's on its way down a stretch. `due[n]` comes out in n hours.
type Channel { stretch: Stretch, due: List<Volume>, held: Volume }
  claim @due.size == @stretch.latest() + 1
  claim @held == @due.sum()

fn Channel.new(stretch: Stretch) -> Channel {
  Channel { stretch, due: List.filled(stretch.latest() + 1, 0), held: 0 }
}

fn Channel.pour(edit self, volume: Volume) {
  claim @held == old @held + volume

  if volume == 0 { return }
  for delay in @stretch.soonest()..=@stretch.latest() {
    invariant @due.sum() == @held + @stretch.sooner_than(volume, delay)

    @due[delay] += @stretch.share(volume, delay)
  }

  @held += volume
}

// Lets an hour go by, in which `volume` enters, and returns what comes out.
fn Channel.pass_hour(edit self, volume: Volume) -> Volume {
  claim @held + result == old @held + volume

  @pour(volume)
  arrived = @due.remove(0)
  @due.push(0)
  @held -= arrived
  arrived
}

pub data Passage { arriving: Hourly, in_transit: Levels }

// `before` has been entering in every hour before the week, so the stretch doesn't start dry.
pub fn Stretch.carry(self, entering: Hourly, before: Volume) -> Passage {
  claim every hour in 0..hours {
    result.in_transit[hour + 1] == result.in_transit[hour] + entering[hour] - result.arriving[hour]
  }

  var channel = Channel(self)
  for _ in 0..@latest() { _ = channel.pass_hour(before) }

  var arriving = List<Volume>()
  var in_transit: List<Volume> = [channel.held]
  for volume in entering {
    arriving.push(channel.pass_hour(volume))
    in_transit.push(channel.held)
  }

  Passage { arriving, in_transit }
}
