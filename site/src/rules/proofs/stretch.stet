part of stretch

// The closed form that the code uses for the triangle's running total.
proof fn weights_add_up(along: Stretch, delay: Int) {
  spec side = along.smoothing + 1
  spec rising = delay - along.travel + along.smoothing
  spec falling = along.travel + side - delay
  claim if rising <= 0 { along.weights_before(delay) == 0 }
  claim if 0 <= rising <= side { 2 * along.weights_before(delay) == rising * (rising + 1) }
  claim if 0 <= falling <= side {
    2 * along.weights_before(delay) == 2 * side * side - falling * (falling + 1)
  }

  claim if falling <= 0 { along.weights_before(delay) == side * side }

  decreases delay

  if delay > 0 { weights_add_up(along, delay - 1) }
}

// None of an hour's water comes out too soon, and in the end all of it has.
proof fn none_and_then_all(along: Stretch, volume: Int, delay: Int) {
  claim if delay <= along.travel - along.smoothing { along.out_within(volume, delay) == 0 }
  claim if delay > along.travel + along.smoothing { along.out_within(volume, delay) == volume }

  weights_add_up(along, delay)
}

// How what's due, and what's in transit, change as one more hour's water enters.
proof fn an_hour_later(along: Stretch, entering: Hourly, past: Past, hour: Int) {
  spec latest = along.travel + along.smoothing
  spec volume = entered(entering, past, hour)

  require -latest <= hour < hours

  claim every later in hour..=hour + latest {
    along.comes_out(entering, past, hour + 1, later)
      == along.comes_out(entering, past, hour, later) + along.out_after(volume, later - hour)
  }

  claim along.comes_out(entering, past, hour + 1, hour + 1 + latest) == 0
  claim along.still_in(entering, past, hour + 1)
    == along.still_in(entering, past, hour)
      + volume
      - along.comes_out(entering, past, hour + 1, hour)

  none_and_then_all(along, volume, 0)
  prove every left in range_list(-latest, hour + 1) {
    along.out_after(entered(entering, past, left), hour + 1 + latest - left) == 0
  }
}

// Some of an hour's water is on the stretch until the latest time that any can come out.
proof fn some_is_held_back(along: Stretch, volume: Int, delay: Int) {
  require volume >= 0 and delay <= along.travel + along.smoothing
  claim along.out_within(volume, delay) <= volume
  claim (along.out_within(volume, delay) < volume) == (volume > 0)

  weights_add_up(along, delay)
}

pub proof fn begins_with_recent_water(along: Stretch, entering: Hourly, past: Past) {
  spec latest = along.travel + along.smoothing
  claim along.still_in(entering, past, 0) >= 0
  claim (along.still_in(entering, past, 0) > 0) == any hour in -latest..0 { past.at(hour) > 0 }

  held_so_far(along, entering, past, 0)
}

proof fn held_so_far(along: Stretch, entering: Hourly, past: Past, until: Int) {
  spec latest = along.travel + along.smoothing

  require -latest <= until <= 0

  spec held = range_list(-latest, until).sum(left => {
    entered(entering, past, left) - along.out_within(entered(entering, past, left), 0 - left)
  })

  claim held >= 0
  claim (held > 0) == any hour in -latest..until { past.at(hour) > 0 }

  decreases until + latest

  if until > -latest {
    held_so_far(along, entering, past, until - 1)
    some_is_held_back(along, past.at(until - 1), 1 - until)
  }
}

// What comes out in an hour is what was due as the week began, whatever enters during the week, and
// on top of that just what the week's own water would bring to a dry stretch.
pub proof fn earlier_water_arrives_as_due(along: Stretch, entering: Hourly, past: Past, hour: Int) {
  require 0 <= hour < hours

  spec due = range_list(-along.travel - along.smoothing, 0)
    .sum(left => along.out_after(past.at(left), hour - left))
  claim along.comes_out(entering, past, hour + 1, hour)
    == due + along.comes_out(entering, Past {}, hour + 1, hour)

  due_so_far(along, entering, past, hour + 1, hour)
}

proof fn due_so_far(along: Stretch, entering: Hourly, past: Past, until: Int, hour: Int) {
  spec latest = along.travel + along.smoothing

  require -latest <= until <= hours

  spec due =
    range_list(-latest, min(until, 0)).sum(left => along.out_after(past.at(left), hour - left))
  claim along.comes_out(entering, past, until, hour)
    == due + along.comes_out(entering, Past {}, until, hour)

  decreases until + latest

  if until > -latest {
    due_so_far(along, entering, past, until - 1, hour)
    prove along.out_after(0, hour - until + 1) == 0
  }
}

// If the same water enters at the same clock times, moving the week on changes nothing that comes
// out of a stretch, or that's in it. The past is only needed as far back as the stretch is long.
pub proof fn a_day_changes_nothing(
  along: Stretch,
  today: Hourly,
  past: Past,
  tomorrow: Hourly,
  later_past: Past,
  hour: Int,
) {
  require 0 <= hour < hours - 24
  require every left in -along.travel - along.smoothing..hours - 24 {
    entered(tomorrow, later_past, left) == entered(today, past, left + 24)
  }

  claim along.comes_out(tomorrow, later_past, hour + 1, hour)
    == along.comes_out(today, past, hour + 25, hour + 24)
  claim along.still_in(tomorrow, later_past, hour) == along.still_in(today, past, hour + 24)

  same_so_far(along, today, past, tomorrow, later_past, hour + 1, hour)
}

spec fn left_in(along: Stretch, entering: Hourly, past: Past, until: Int, elapsed: Int) -> Int {
  require until <= hours

  range_list(-along.travel - along.smoothing, until).sum(left => {
    entered(entering, past, left) - along.out_within(entered(entering, past, left), elapsed - left)
  })
}

proof fn same_so_far(
  along: Stretch,
  today: Hourly,
  past: Past,
  tomorrow: Hourly,
  later_past: Past,
  until: Int,
  hour: Int,
) {
  spec latest = along.travel + along.smoothing

  require hour >= 0 and -latest <= until <= hours - 24
  require every left in -latest..hours - 24 {
    entered(tomorrow, later_past, left) == entered(today, past, left + 24)
  }

  claim along.comes_out(tomorrow, later_past, until, hour)
    == along.comes_out(today, past, until + 24, hour + 24)
  claim left_in(along, tomorrow, later_past, until, hour)
    == left_in(along, today, past, until + 24, hour + 24)

  decreases until + latest

  if until > -latest {
    same_so_far(along, today, past, tomorrow, later_past, until - 1, hour)
  } else {
    long_gone(along, today, past, until + 24, hour + 24)
  }
}

// The water that's forgotten has all come out by then.
proof fn long_gone(along: Stretch, entering: Hourly, past: Past, until: Int, hour: Int) {
  spec latest = along.travel + along.smoothing

  require -latest <= until <= hours and until + latest <= hour

  claim along.comes_out(entering, past, until, hour) == 0
  claim left_in(along, entering, past, until, hour) == 0

  decreases until + latest

  if until > -latest {
    long_gone(along, entering, past, until - 1, hour)
    none_and_then_all(along, entered(entering, past, until - 1), hour - until + 1)
    none_and_then_all(along, entered(entering, past, until - 1), hour - until + 2)
  }
}
