// What left a place before the week began.
import json { Json }
import ./units { Hourly, Volume }

// `recent` ends with the last hour before the week, and `before` left in every hour before those.
pub data Past is Json { before: Volume = 0, recent: List<Volume> = [] }

pub fn Past.at(self, hour: Int) -> Volume {
  require hour < 0

  if hour < -@recent.size { @before } else { @recent[@recent.size + hour] }
}

// What left in an hour that may be before the week or in it.
pub fn Past.or_later(self, week: Hourly, hour: Int) -> Volume {
  if hour < 0 { @at(hour) } else { week[hour] }
}
