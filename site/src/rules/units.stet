// Water is counted in whole cubic meters, an hour at a time, so that every sum is exact.

pub const days = 7
pub const hours = days * 24
pub const max_flow = 9999

// Claims and spec functions write a day as 24, so that a slip here can't change them too.
pub const hours_per_day = hours / days

// An hour of the week. Hour 0 runs from midnight to 01:00 on the first day.
pub type Hour = Int where 0 <= it < hours

// Cubic meters a second.
pub type Flow = Int where 0 <= it <= max_flow, "Enter a whole number from 0 to 9999."

// Cubic meters.
pub type Volume = Int where it >= 0

// The water that passes a point in each hour of the week.
pub type Hourly = List<Volume> where it.size == hours

// The water that's held somewhere as each hour begins, and then as the week ends.
pub type Levels = List<Volume> where it.size == hours + 1

pub fn hour_of(flow: Flow) -> Volume { flow * 3600 }

// What a gauge shows for an hour's water, to the nearest tenth of a cubic meter a second.
pub fn tenths(volume: Volume) -> Int {
  claim -180 < result * 360 - volume <= 180

  (volume + 180) / 360
}

expect tenths(hour_of(25)) == 250
expect tenths(179) == 0 and tenths(180) == 1
