// The hours that each town is above its threshold, and any trouble at the dams.
import icons { Icon }
import ../rules/outlook { town_awaiting }
import ../rules/station { Station }
import ../rules/warning { crest }
import ../selecting
import ../session
import ../words

// This is always one line, so that the calendar doesn't jump while a block is dragged.
pub view Verdict() {
  live flooded = session.outcome.stations
    .filter(at => at.hours_above() > 0)
    .map(at => (at.place.name, at.hours_above()))

  <p class="verdict" class.flooded={not @flooded.is_empty()} role="status">
    if @flooded.is_empty() {
      <Icon name={icons.circle_check}/>
    } else {
      <Icon name={icons.triangle_alert}/>
    }
    <span>
      match @flooded {
        [] => "No town floods this week"
        [(name, count)] => "{name} floods for {count.with_noun("hour", "hours")}"
        else => "{@flooded.size} towns flood"
      }
    </span>
  </p>
}

pub view Warnings() {
  <section class="panel warnings" aria-label="Warnings">
    <h2>"Warnings"</h2>
    <dl>
      for at in session.outcome.stations key at.place.id {
        if at.place.kind is :town(threshold) { <TownWarning at={at} threshold={threshold}/> }
      }
      for at in session.outcome.stations key at.place.id {
        if at.place.kind is :dam(_) { <DamNotice at={at}/> }
      }
    </dl>
    if not session.shown.river.places.any(place => place.kind is :town(_)) {
      <p class="muted">"This river has no town to warn."</p>
    }
  </section>
}

view TownWarning(at: Station, threshold: Int) {
  live spells = at.warning()

  <dt>{at.place.name}</dt>
  <dd>
    if @spells.is_empty() {
      <span class="muted">"Never above {threshold.with_commas()} m³/s"</span>
    }
    for spell in @spells {
      <button
        class="plain flood-hours"
        on.click={selecting.select_flow(at.place.id, crest(at.flow, within: spell))}
      >
        "{words.span(session.shown.first_day, spell.start, spell.end)} ({spell.end - spell.start} h)"
      </button>
    }
  </dd>
}

view DamNotice(at: Station) {
  live notices = dam_notices(at)

  if not @notices.is_empty() {
    <dt>{at.place.name}</dt>
    <dd class="notices">
      for notice in @notices { <p>{notice}</p> }
    </dd>
  }
}

fn dam_notices(at: Station) -> List<Text> {
  first_day = session.shown.first_day
  var notices = List<Text>()
  held = at.held_hours(session.shown)
  if held.first() is some(hour) and at.place.kind is :dam(dam) and dam.limit is some(limit) {
    notices.push(
      "Held to {limit.with_commas()} m³/s for {held.size} h, first at {words.clock(first_day, hour)}."
    )
  }

  if at.operation.spilled.find_where(volume => volume > 0) is some(hour) {
    notices.push(
      "Spills {words.volume(at.operation.spilled.sum())}, first at {words.clock(first_day, hour)}."
    )
  }

  if at.operation.stored.find(0) is some(elapsed) {
    notices.push("Empty by {words.clock(first_day, elapsed)}.")
  }

  for release in session.shown.releases_at(at.place.id) {
    missing = at.shortfall(release)
    if missing > 0 {
      notices.push("Release {words.letter(release.id)} is {words.volume(missing)} short.")
    }

    if town_awaiting(session.shown, release) is some(town) {
      notices.push(
        "Release {words.letter(release.id)} may still be on its way to {town.name} as the week ends."
      )
    }
  }

  notices
}
