// The week runs across, and the river runs down, with a lane for each place.
import ../drawing/lanes { lane_height }
import ../drawing/shapes { middle_of }
import ../moment
import ../rules/station { Station }
import ../rules/units { days }
import ../selecting
import ../session
import ../words
import ./dam_chart { DamChart }
import ./flow_chart { FlowChart }
import ./lane_head { LaneHead }
import ./ribbons { Ribbons }

pub view Calendar() {
  <section class="calendar" aria-label="Calendar">
    <div class="week">
      <div class="days">
        <div class="corner">
          {words.span(session.shown.first_day, moment.hour, moment.hour + 1)}
        </div>
        for index in 0..days {
          <div class="day">
            <b>{words.day(session.shown.first_day, index)}</b>
            <span aria-hidden="true"><i>"06"</i><i>"12"</i><i>"18"</i></span>
          </div>
        }
      </div>
      <div class="lanes">
        for index, at in session.outcome.stations key at.place.id { <Lane at={at} index={index}/> }
        <div class="overlay" aria-hidden="true">
          if selecting.peak is some(peak) {
            <Ribbons stations={session.outcome.stations} peak={peak}/>
          }
          <div class="hour-line" style.left="{middle_of(moment.hour)}%"></div>
        </div>
      </div>
    </div>
  </section>
}

view Lane(at: Station, index: Int) {
  <div
    class="lane"
    id="lane-{at.place.id}"
    role="group"
    aria-label={at.place.name}
    style.height="{lane_height(at.place.kind)}px"
  >
    <LaneHead at={at}/>
    <div
      class="charts"
      on.pointermove={moment.hover(event)}
      on.pointerleave={moment.stop_hovering()}
    >
      match at.place.kind {
        :dam(dam) => <DamChart at={at} index={index} dam={dam}/>
        :town(_) | :gauge => <FlowChart at={at}/>
      }
    </div>
  </div>
}
