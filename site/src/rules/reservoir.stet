// A reservoir stores what flows in, gives what it can of what's asked, and spills when it's full.
import ./units { Hourly, Levels, Volume, hours }

pub data Operation { stored: Levels, released: Hourly, spilled: Hourly }

// It never releases water that it doesn't have, spills only when it's full, and loses nothing.
pub spec fn is_lawful(operation: Operation, capacity: Int, inflow: Hourly) -> Bool {
  every hour in 0..hours {
    available = operation.stored[hour] + inflow[hour]
    after = operation.stored[hour + 1]
    operation.released[hour] <= available
      and 0 <= after <= capacity
      and (operation.spilled[hour] == 0 or after == capacity)
      and after == available - operation.released[hour] - operation.spilled[hour]
  }
}

// Water that arrives during an hour can be released in that same hour.
pub fn operate(capacity: Volume, at_start: Volume, inflow: Hourly, asked: Hourly) -> Operation {
  require at_start <= capacity
  claim result.stored[0] == at_start
  claim is_lawful(result, capacity, inflow)
  claim every hour in 0..hours {
    result.released[hour] == min(asked[hour], result.stored[hour] + inflow[hour])
  }

  var level = at_start
  var stored: List<Volume> = [level]
  var released = List<Volume>(), spilled = List<Volume>()
  for hour in 0..hours {
    available = level + inflow[hour]
    given = min(asked[hour], available)
    level = min(available - given, capacity)
    released.push(given)
    spilled.push(available - given - level)
    stored.push(level)
  }

  Operation { stored, released, spilled }
}
