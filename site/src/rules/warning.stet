// A town's warning, and the peaks of its flow. Both go by the gauge's reading, which is the figure
// that the page shows.
import ./units { Flow, Hour, Hourly, hours, tenths }

// The hours from `start` up to, but not including, `end`.
pub data Spell { key start: Hour, end: Int } where start < end <= hours

pub spec fn lists(spells: [Spell], hour: Int) -> Bool {
  any spell in spells { spell.start <= hour < spell.end }
}

// How many of the hours before `until` are 0.05 m³/s or more over the threshold.
pub spec fn count_above(flow: Hourly, threshold: Flow, until: Int) -> Int {
  opaque

  require until <= hours

  range_list(0, until).count(hour => flow[hour] >= threshold * 3600 + 180)
}

pub fn spells_above(flow: Hourly, threshold: Flow) -> List<Spell> {
  claim every hour in 0..hours { lists(result, hour) == (tenths(flow[hour]) > threshold * 10) }
  claim every index in 1..result.size { result[index - 1].end < result[index].start }
  claim result.sum(spell => spell.end - spell.start) == count_above(flow, threshold, hours)

  // However a reading is rounded, there's no false alarm, and an excess of 0.05 m³/s isn't missed.
  claim every hour in 0..hours {
    if flow[hour] <= threshold * 3600 { not lists(result, hour) }
  }

  claim every hour in 0..hours {
    if flow[hour] >= threshold * 3600 + 180 { lists(result, hour) }
  }

  var spells = List<Spell>()
  var start = 0
  for hour in 0..hours {
    // No spell so far reaches `start`.
    invariant 0 <= start <= hour and every spell in spells { spell.end < start }

    // The hours from `start` on are above the threshold, and will be in the next spell.
    invariant every open in start..hour { tenths(flow[open]) > threshold * 10 }

    // Those before it are settled.
    invariant every done in 0..start {
      lists(spells, done) == (tenths(flow[done]) > threshold * 10)
    }

    invariant spells.sum(spell => spell.end - spell.start) + hour - start
      == count_above(flow, threshold, hour)

    if tenths(flow[hour]) <= threshold * 10 {
      if start < hour { spells.push(Spell { start, end: hour }) }
      start = hour + 1
    }
  }

  if start < hours { spells.push(Spell { start, end: hours }) }
  spells
}

// The hour with the highest reading. On a flat top, it's the one in the middle.
pub fn crest(flow: Hourly, within: Spell = Spell { start: 0, end: hours }) -> Hour {
  claim within.start <= result < within.end
  claim every hour in within.start..within.end { tenths(flow[hour]) <= tenths(flow[result]) }

  var first: Hour = within.start, last: Hour = within.start
  for hour in within.start..within.end {
    invariant within.start <= first <= last < within.end
    invariant every top in first..=last { tenths(flow[top]) == tenths(flow[first]) }

    if tenths(flow[hour]) > tenths(flow[first]) {
      (first, last) = (hour, hour)
    } else if tenths(flow[hour]) == tenths(flow[first]) and hour == last + 1 {
      last = hour
    }
  }

  (first + last) / 2
}

// The crest of each wave. A rise or a dip of up to a twentieth of the week's range is a ripple.
pub fn peaks(flow: Hourly) -> List<Hour> {
  readings = flow.map(tenths)
  range = (readings.max() else 0) - (readings.min() else 0)
  if range == 0 { return [] }

  ripple = range / 20
  var found = List<Hour>()
  var wave_start: Hour? = 0
  var extreme = readings[0]
  for hour, reading in readings {
    if wave_start is some(start) {
      extreme = max(extreme, reading)
      if reading < extreme - ripple {
        found.push(crest(flow, within: Spell { start, end: hour }))
        (wave_start, extreme) = (none, reading)
      }
    } else {
      extreme = min(extreme, reading)
      if reading > extreme + ripple { (wave_start, extreme) = (hour, reading) }
    }
  }

  // A wave may still be rising as the week ends.
  if wave_start is some(start) { found.push(crest(flow, within: Spell { start, end: hours })) }

  found
}
