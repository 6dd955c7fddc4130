// A stretch of river delays the water that enters it, and spreads it out.
import json { Json }
import ./past { Past }
import ./units { Hourly, Levels, Volume, hours }

part proofs/stretch

pub const max_travel = 72
pub const max_smoothing = 24

pub type Travel = Int where 0 <= it <= max_travel, "Enter a whole number of hours from 0 to 72."

pub type Smoothing = Int
  where 0 <= it <= max_smoothing, "Enter a whole number of hours from 0 to 24."

// An hour's water arrives as a triangle, which is highest `travel` hours later and reaches
// `smoothing` hours to each side. The limit keeps any of it from arriving before it left.
pub data Stretch is Json { travel: Travel, smoothing: Smoothing } where smoothing <= travel

pub fn Stretch.soonest(self) -> Int { @travel - @smoothing }
pub fn Stretch.latest(self) -> Int { @travel + @smoothing }

// Adds up the triangle's weights that come before `delay`.
fn Stretch.weight_before(self, delay: Int) -> Int {
  claim result == @weights_before(delay)

  proof weights_add_up(self, delay)
  rising = delay - @soonest()
  falling = @latest() + 1 - delay
  if rising <= 0 { return 0 }
  if falling <= 0 { return @whole_weight() }
  if delay <= @travel { return rising * (rising + 1) / 2 }
  @whole_weight() - falling * (falling + 1) / 2
}

fn Stretch.whole_weight(self) -> Int { (@smoothing + 1) * (@smoothing + 1) }

// How much of an hour's water takes less than `delay` hours.
fn Stretch.sooner_than(self, volume: Volume, delay: Int) -> Int {
  claim result == @out_within(volume, delay)
  claim if delay <= @soonest() { result == 0 }
  claim if delay > @latest() { result == volume }

  volume * @weight_before(delay) / @whole_weight()
}

// How much of an hour's water takes just `delay` hours. It's a difference of running totals, so
// that what rounding takes from one hour goes to the next.
pub fn Stretch.share(self, volume: Volume, delay: Int) -> Volume {
  claim result == @out_after(volume, delay)
  claim if (delay - @travel).abs() > @smoothing { result == 0 }

  // It's less than a cubic meter from its exact part of the triangle.
  spec whole = (@smoothing + 1) * (@smoothing + 1)
  claim -whole < result * whole - volume * @weight(delay) < whole

  @sooner_than(volume, delay + 1) - @sooner_than(volume, delay)
}

// The water that's on its way down a stretch. `due[n]` comes out in n hours.
type Channel { stretch: Stretch, due: List<Volume>, held: Volume }
  claim @due.size == @stretch.latest() + 1
  claim @held == @due.sum()

fn Channel.new(stretch: Stretch) -> Channel {
  Channel { stretch, due: List.filled(stretch.latest() + 1, 0), held: 0 }
}

fn Channel.pour(edit self, volume: Volume) {
  claim @held == old @held + volume and @stretch == old @stretch
  claim every n, due in @due { due == (old @due)[n] + @stretch.out_after(volume, n) }

  if volume == 0 { return }
  for delay in @stretch.soonest()..=@stretch.latest() {
    invariant @due.sum() == @held + @stretch.sooner_than(volume, delay)

    @due[delay] += @stretch.share(volume, delay)
  }

  @held += volume
}

// Lets an hour go by, in which `volume` enters, and returns what comes out.
fn Channel.pass_hour(edit self, volume: Volume) -> Volume {
  claim @held + result == old @held + volume and @stretch == old @stretch
  claim result == (old @due)[0] + @stretch.out_after(volume, 0)
  claim every n in 1..@due.size { @due[n - 1] == (old @due)[n] + @stretch.out_after(volume, n) }
  claim @due[@due.size - 1] == 0

  @pour(volume)
  arrived = @due.remove(0)
  @due.push(0)
  @held -= arrived
  arrived
}

// Rounding holds back some of an hour's water until the latest time that any of it can arrive.
pub fn Stretch.holds_some_of(self, past: Past) -> Bool {
  claim result == any hour in -@latest()..0 { past.at(hour) > 0 }
  claim every week: Hourly { result == (@still_in(week, past, 0) > 0) } by {
    begins_with_recent_water(self, week, past)
  }

  for hour in -@latest()..0 {
    if past.at(hour) > 0 { return true }
  }

  false
}

// In none of the last `kept` hours before the week did more go on below the stretch than came out.
pub fn Stretch.could_bring(self, entered: Past, went_on: Past, kept: Size) -> Bool {
  for hour in -kept..0 {
    var missing = went_on.at(hour)
    for delay in @soonest()..=@latest() {
      if missing <= 0 { break }
      missing -= @share(entered.at(hour - delay), delay)
    }

    if missing > 0 { return false }
  }

  true
}

pub data Passage { arriving: Hourly, in_transit: Levels }

// `past` has entered before the week, so the stretch doesn't start dry.
pub fn Stretch.convey(self, entering: Hourly, past: Past) -> Passage {
  claim every hour in 0..hours {
    result.in_transit[hour + 1] == result.in_transit[hour] + entering[hour] - result.arriving[hour]
  }

  claim every hour in 0..hours {
    result.arriving[hour] == @comes_out(entering, past, hour + 1, hour)
  }

  claim every elapsed in 0..=hours {
    result.in_transit[elapsed] == @still_in(entering, past, elapsed)
  }

  claim if @travel == 0 { result.arriving == entering }
  claim result.arriving.sum() <= entering.sum() + result.in_transit[0]
  claim if past == Past {} { result.in_transit[0] == 0 }

  var channel = Channel(self)
  for hour in -@latest()..0 {
    invariant channel.stretch == self and channel.held == @still_in(entering, past, hour)
    invariant every n, due in channel.due { due == @comes_out(entering, past, hour, hour + n) }

    proof an_hour_later(self, entering, past, hour)
    _ = channel.pass_hour(past.at(hour))
  }

  var arriving = List<Volume>()
  var in_transit: List<Volume> = [channel.held]
  for hour, volume in entering {
    invariant channel.stretch == self and channel.held == @still_in(entering, past, hour)
    invariant every n, due in channel.due { due == @comes_out(entering, past, hour, hour + n) }

    invariant arriving.sum() + channel.held == in_transit[0] + entering[..hour].sum()

    proof an_hour_later(self, entering, past, hour)
    arriving.push(channel.pass_hour(volume))
    in_transit.push(channel.held)
  }

  Passage { arriving, in_transit }
}

// The rest is what the claims above compare the code with. It has no queue and no closed form.

// The triangle's weights go 1, 2, 3, 2, 1.
spec fn Stretch.weight(self, delay: Int) -> Int { max(0, @smoothing + 1 - (delay - @travel).abs()) }

spec fn Stretch.weights_before(self, delay: Int) -> Int {
  range_list(0, delay).sum(sooner => @weight(sooner))
}

// How much of an hour's water has come out less than `delay` hours later.
spec fn Stretch.out_within(self, volume: Int, delay: Int) -> Int {
  opaque

  volume * @weights_before(delay) / ((@smoothing + 1) * (@smoothing + 1))
}

// How much of it comes out just `delay` hours later.
spec fn Stretch.out_after(self, volume: Int, delay: Int) -> Int {
  @out_within(volume, delay + 1) - @out_within(volume, delay)
}

// What entered in an hour, which may be before the week.
spec fn entered(entering: Hourly, past: Past, hour: Int) -> Int {
  require hour < hours

  if hour < 0 { past.at(hour) } else { entering[hour] }
}

// What comes out in `hour`, of all that entered before `until`.
pub spec fn Stretch.comes_out(self, entering: Hourly, past: Past, until: Int, hour: Int) -> Int {
  require until <= hours

  range_list(-@travel - @smoothing, until)
    .sum(left => @out_after(entered(entering, past, left), hour - left))
}

// All that has entered and not yet come out, once `elapsed` hours have gone by.
pub spec fn Stretch.still_in(self, entering: Hourly, past: Past, elapsed: Int) -> Int {
  require elapsed <= hours

  range_list(-@travel - @smoothing, elapsed).sum(left => {
    entered(entering, past, left) - @out_within(entered(entering, past, left), elapsed - left)
  })
}
