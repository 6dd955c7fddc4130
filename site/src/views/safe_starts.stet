// Shows when the selected release could start without flooding any town.
import ../commands
import ../rules/outlook { nearest_safe }
import ../rules/plan { Release }
import ../rules/units { hours }
import ../scouting
import ../session
import ../words

pub view StartsStrip(start_now: Int) {
  by_start = scouting.by_start else return

  <svg class="starts" viewBox="0 0 {hours} 1" preserveAspectRatio="none" aria-hidden="true">
    for start, outcome in by_start key start {
      <rect class="start-{outcome.name}" x={F64(start) - 0.5} width="1" height="1"/>
    }
    <line x1={start_now} x2={start_now} y2="1"/>
  </svg>
}

pub view StartAdvice(release: Release) {
  // With no limit on the river, a release can be short only by running dry.
  has_limits = session.shown.river.places.any(it => it.kind is :dam(dam) and dam.limit is not none)
  shortage = if has_limits { "a release is short" } else { "a release runs dry" }

  <div class="advice">
    if scouting.by_start is some(by_start) {
      match nearest_safe(by_start, release.start) {
        none => <p>"No start this week is safe. Try changing its size, or another release."</p>
        some(start) if start == release.start => <p>"With this start, no town floods."</p>
        some(start) => {
          <p>
            "The nearest safe start is {(start - release.start).abs()} h {if start < release.start { "earlier" } else { "later" }}."
          </p>
          <button class="primary small" on.click={commands.put(Release { ..release, start })}>
            "Move to {words.clock(session.shown.first_day, start)}"
          </button>
        }
      }
      <p class="muted">
        "The strip under the block rates each start."<br/>
        <span><i class="swatch start-safe"></i>"safe"</span>" "
        <span><i class="swatch start-floods"></i>"a town floods"</span>" "
        <span><i class="swatch start-falls_short"></i>{shortage}</span>" "
        <span><i class="swatch start-cuts_steady"></i>"cuts the steady outflow"</span>" "
        <span><i class="swatch start-too_late"></i>"too late to tell"</span>
      </p>
    } else {
      <p class="muted">"Trying every start in the week…"</p>
    }
  </div>
}
