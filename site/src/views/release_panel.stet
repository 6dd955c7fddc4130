// A release's exact figures, to read or to type.
import icons { Icon }
import ../commands { put }
import ../rules/plan { BlockLength, Release }
import ../rules/reshaping { slid, with_end, with_flow }
import ../rules/units { hours }
import ../session
import ../words
import ./parts { Inspector }
import ./safe_starts { StartAdvice }

pub view ReleasePanel(release: Release) {
  at = session.outcome.stations.first_where(it => it.place.id == release.dam) else return
  first_day = session.shown.first_day
  missing = at.shortfall(release)

  <Inspector title="Release {words.letter(release.id)} from {at.place.name}">
    <div class="fields wide-first">
      <label>
        "Starts"
        <select value={release.start} on.change={put(slid(release, value - release.start))}>
          for start in 0..=hours - release.length {
            <option value="{start}">{words.clock(first_day, start)}</option>
          }
        </select>
      </label>
      <label>
        "Hours"
        <input
          inputmode="numeric"
          value={BlockLength(release.length)}
          on.change={put(with_end(release, release.start + value))}
        />
      </label>
      <label>
        "Flow, m³/s"
        <input inputmode="numeric" value={release.flow} on.change={put(with_flow(release, value))}/>
      </label>
    </div>
    <p class="release-total">
      "It asks for {words.volume(release.volume())} by {words.clock(first_day, release.end())}."
      if at.runs_dry(release) {
        <b class="above">" The reservoir runs dry, {words.volume(missing)} short."</b>
      } else if missing > 0 {
        <b class="above">" The dam's limit leaves it {words.volume(missing)} short."</b>
      }
    </p>
    <StartAdvice release={release}/>
    <div class="buttons">
      <button class="small" on.click={commands.run(:delete)}>
        <Icon name={icons.trash_2}/>"Delete"
      </button>
    </div>
  </Inspector>
}
