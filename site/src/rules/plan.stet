// A plan is everything that the forecaster enters: a week, a river and its releases.
import json { Json }
import time
import ./carried { Carried }
import ./river { PlaceId, River }
import ./units { Flow, Hour, Volume, hour_of, hours }

// Each release is known by a letter.
pub const max_releases = 26

// The calendar ends with the year 9999. This isn't in Plan's type, so that a later week that a
// browser has already kept still opens.
pub const latest_first_day = time.Date { year: 9999, month: 12, day: 24 }

pub type ReleaseId = Int where 0 <= it < max_releases
pub type Length = Int where 0 <= it <= hours
pub type BlockLength = Int where 1 <= it <= hours, "Enter a whole number of hours from 1 to 168."
pub type ReleaseFlow = Flow where it >= 1, "Enter a whole number from 1 to 9999."

// A release with a length of 0 has no block. It keeps its letter, and its place in the order, while
// the week begins with some of its water in transit.
pub data Release is Json {
  key id: ReleaseId,
  dam: PlaceId,
  start: Hour,
  length: Length,
  flow: ReleaseFlow,
} where start + length <= hours

pub fn Release.end(self) -> Int { @start + @length }

pub fn Release.has_block(self) -> Bool { @length > 0 }

pub fn Release.asks(self, hour: Int) -> Volume {
  if @start <= hour < @end() { hour_of(@flow) } else { 0 }
}

pub fn Release.volume(self) -> Volume { hour_of(@flow) * @length }

// `carried` is the water on its way from earlier days. "Next day" sets it, and "Start afresh"
// forgets it. It's frozen so that copies of a plan share it.
pub data Plan is Json {
  first_day: time.Date,
  river: River,
  releases: List<Release>,
  carried: Frozen<Carried>? = none,
}
  where are_at_dams(releases, river), "must have each release once, at a dam",
    goes_with(carried, releases, river), "must have carried water that fits its river"

fn goes_with(carried: Frozen<Carried>?, releases: [Release], on: River) -> Bool {
  water = carried else return releases.all(it => it.has_block())
  water.is_for(on)
    and releases.all(it => it.has_block() or water.has_water_of(it.id))
    and water.trails.all(trail => {
      trail.source is not :release(_)
        or releases.any(it => trail.source == :release(it.id) and trail.origin == it.dam)
    })
}

fn are_at_dams(releases: [Release], on: River) -> Bool {
  claim if result {
    every later, release in releases {
      every earlier in 0..later { releases[earlier].id != release.id }
    }
  }

  releases.all(release => {
    is_unique = releases.count(other => other.id == release.id) == 1
    is_unique and on.places.any(place => place.id == release.dam and place.kind is :dam(_))
  })
}

// "Next day" has been pressed since the plan was made or started afresh, even if the river was dry.
pub fn Plan.is_moved_on(self) -> Bool { @carried is not none }

// This skips a release that has no block, and is in the plan only for its water in transit.
pub fn Plan.find_with_block(self, id: ReleaseId) -> Release? {
  @releases.first_where(release => release.id == id and release.has_block())
}

pub fn Plan.releases_at(self, dam: PlaceId) -> List<Release> {
  @releases.filter(release => release.dam == dam)
}

pub fn Plan.releases_with_blocks_at(self, dam: PlaceId) -> List<Release> {
  @releases_at(dam).filter(release => release.has_block())
}

// What's in the date's field. An `unfinished` date has a blank part.
pub type DateEntry = date(time.Date) | unfinished | after_9999

pub type DateRefusal = carries_water | too_late

// Gives the week another date. In a week that has been moved on, that would move water that has
// already left, so any entry but its own date is refused for that, even one that's too late.
pub fn Plan.relabeled(self, entry: DateEntry) -> Plan {
  spec is_late = entry is :after_9999 or (entry is :date(day) and day > latest_first_day)
  claim (fails :carries_water) == (@carried is not none and entry != :date(@first_day))
  claim (fails :too_late) == (@carried is none and is_late)
  claim if succeeds {
    result == if entry is :date(first_day) { Plan { ..self, first_day } } else { self }
  }

  if @is_moved_on() {
    if entry != :date(@first_day) { fail DateRefusal.carries_water }
    return self
  }

  match entry {
    :date(first_day) if first_day <= latest_first_day => Plan { ..self, first_day }
    :date(_) | :after_9999 => fail DateRefusal.too_late
    :unfinished => self
  }
}

pub fn Plan.free_id(self) -> ReleaseId? {
  claim if result is some(id) {
    every release in @releases { release.id != id }
  }

  for id in 0..max_releases {
    if @releases.all(release => release.id != id) { return id }
  }

  none
}

// A release that's changed keeps its turn at the dam, and a new one goes last.
pub fn Plan.with_release(self, release: Release) -> Plan {
  claim result.river == @river and result.first_day == @first_day and result.carried == @carried
  claim if @releases.all(other => other.id != release.id) {
    result.releases == @releases + [release]
  } else {
    result.releases == @releases.map(other => if other.id == release.id { release } else { other })
  }

  var releases = @releases
  if releases.find_where(other => other.id == release.id) is some(index) {
    releases[index] = release
  } else {
    releases.push(release)
  }

  Plan { ..self, releases }
}

// This stops only the water that hasn't left.
pub fn Plan.without_release(self, id: ReleaseId) -> Plan {
  claim result.river == @river and result.first_day == @first_day and result.carried == @carried
  claim every release in @releases {
    if release.has_block() or release.id != id {
      result.releases.has(release) == (release.id != id)
    }
  }

  if @carried is some(water) and water.has_water_of(id) and @find_with_block(id) is some(release) {
    return @with_release(Release { ..release, start: 0, length: 0 })
  }

  Plan {
    ..self,
    releases: @releases.filter(release => release.id != id or not release.has_block()),
  }
}
