// What left a place before the week began.
import json { Json }
import ./units { Hourly, Volume, hours_per_day }

// `recent` ends with the last hour before the week, and `before` left in every hour before those.
pub data Past is Json { before: Volume = 0, recent: List<Volume> = [] }

pub fn Past.at(self, hour: Int) -> Volume {
  require hour < 0

  if hour < -@recent.size { @before } else { @recent[@recent.size + hour] }
}

pub fn Past.most(self) -> Volume { max(@before, @recent.max() else 0) }

// None left from this hour until the week began.
pub fn Past.ended(self) -> Int {
  claim every hour in result..0 { @at(hour) == 0 }
  claim @at(result - 1) > 0 or @most() == 0

  (@recent.find_last_where(volume => volume > 0) else -1) + 1 - @recent.size
}

// What left in an hour that may be before the week or in it.
pub fn Past.or_later(self, week: Hourly, hour: Int) -> Volume {
  if hour < 0 { @at(hour) } else { week[hour] }
}

// The past as it stands once a week's first day has gone by, as far back as `kept` hours.
pub fn Past.a_day_later(self, week: Hourly, kept: Size) -> Past {
  claim every hour in -kept..0 { result.at(hour) == @or_later(week, hour + 24) }
  claim result.recent.size <= kept

  volumes = List.filled_by(kept, n => @or_later(week, n - kept + hours_per_day))
  before = volumes.first() else 0
  Past { before, recent: volumes[volumes.find_where(it => it != before) else kept..] }
}
