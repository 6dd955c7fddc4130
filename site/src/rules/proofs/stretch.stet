part of stretch

// The closed form that the code uses for the triangle's running total.
proof fn weights_add_up(along: Stretch, delay: Int) {
  spec side = along.smoothing + 1
  spec rising = delay - along.travel + along.smoothing
  spec falling = along.travel + side - delay
  claim if rising <= 0 { along.weights_before(delay) == 0 }
  claim if 0 <= rising <= side { 2 * along.weights_before(delay) == rising * (rising + 1) }
  claim if 0 <= falling <= side {
    2 * along.weights_before(delay) == 2 * side * side - falling * (falling + 1)
  }

  claim if falling <= 0 { along.weights_before(delay) == side * side }

  decreases delay

  if delay > 0 { weights_add_up(along, delay - 1) }
}

// None of an hour's water comes out too soon, and in the end all of it has.
proof fn none_and_then_all(along: Stretch, volume: Int, delay: Int) {
  claim if delay <= along.travel - along.smoothing { along.out_within(volume, delay) == 0 }
  claim if delay > along.travel + along.smoothing { along.out_within(volume, delay) == volume }

  weights_add_up(along, delay)
}

// How what's due, and what's in transit, change as one more hour's water enters.
proof fn an_hour_later(along: Stretch, entering: Hourly, past: Past, hour: Int) {
  spec latest = along.travel + along.smoothing
  spec volume = entered(entering, past, hour)

  require -latest <= hour < hours

  claim every later in hour..=hour + latest {
    along.comes_out(entering, past, hour + 1, later)
      == along.comes_out(entering, past, hour, later) + along.out_after(volume, later - hour)
  }

  claim along.comes_out(entering, past, hour + 1, hour + 1 + latest) == 0
  claim along.still_in(entering, past, hour + 1)
    == along.still_in(entering, past, hour)
      + volume
      - along.comes_out(entering, past, hour + 1, hour)

  none_and_then_all(along, volume, 0)
  prove every left in range_list(-latest, hour + 1) {
    along.out_after(entered(entering, past, left), hour + 1 + latest - left) == 0
  }
}
