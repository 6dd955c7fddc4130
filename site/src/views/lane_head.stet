// A place's name, and its readings in the current hour.
import icons { Icon }
import ../commands
import ../moment
import ../rules/station { Station }
import ../selecting
import ../session
import ../words
import ./parts { KindIcon }

pub view LaneHead(at: Station) {
  <div class="lane-head">
    <button
      class="plain place-name"
      aria-label="Edit {at.place.name}"
      aria-pressed={selecting.selection == :place(at.place.id)}
      on.click={selecting.select_place(at.place.id)}
    >
      <KindIcon kind={at.place.kind}/><span>{at.place.name}</span><Icon name={icons.pencil}/>
    </button>
    <span class="reading" class.above={at.is_above(moment.hour)}>
      {words.flow(at.flow[moment.hour])}
    </span>
    if at.place.kind is :dam(dam) {
      <small class="inflow-reading">"Inflow {words.flow(at.arriving[moment.hour])}"</small>
      <small class="level-reading">
        "{words.percent(at.operation.stored[moment.hour + 1], dam.full_volume())} full"
        if at.operation.spilled[moment.hour] > 0 { ", spilling" }
      </small>
      <button
        class="plain add-release"
        aria-label="Add a release at {at.place.name}"
        on.click={commands.add_release(at.place.id)}
      >
        <Icon name={icons.plus}/>"Add a release"
      </button>
    }
    <small class="onward">
      if at.place.flows_to is some(id) and session.shown.river.find(id) is some(next) {
        "↓ {at.place.stretch.travel} h to {next.name}"
      } else {
        "The last gauge"
      }
    </small>
  </div>
}
