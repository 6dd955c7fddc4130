// The inflow that's expected at a place, to sketch or to type.
import browser
import widgets/toasts
import ../drawing/shapes { flow_scale }
import ../rules/inflows { Misread, read_inflow }
import ../rules/river { Inflow, Place, inflow_points }
import ../rules/units { days, hour_of, hours, max_flow }
import ../session
import ../sketching
import ../words

pub view InflowEditor(place: Place, on.change: Inflow) {
  live hourly = place.hourly_inflow()
  live scale =
    sketching.stroke?.scale else flow_scale(max(hour_of(80), (@hourly.max() else 0) * 5 / 4))
  live figures = written(place.inflow)

  <div class="inflow">
    <p class="muted">"Expected inflow. Drag across the chart to sketch it."</p>
    <div
      class="plot sketch"
      on.pointerdown={sketching.begin(place, @scale, event)}
      on.pointermove={sketching.move(event)}
      on.pointerup={sketching.finish(event)}
      on.pointercancel={sketching.cancel()}
    >
      <svg viewBox="0 0 {hours} 100" preserveAspectRatio="none" aria-hidden="true">
        <polygon class="band tint-0" points={@scale.area(:curve, @hourly)}/>
        <polyline class="total" points={@scale.line(:curve, @hourly)}/>
      </svg>
      <span class="axis">"{@scale.top_flow().with_commas()} m³/s"</span>
    </div>
    <div class="weekdays" aria-hidden="true">
      for index in 0..days {
        <span>{words.weekday(session.shown.first_day, index)}</span>
      }
    </div>
  </div>
  <Figures name={place.name} figures={@figures} on.change={on.change(value)}/>
}

// A list with a mistake in it stays in the field, so that it needn't all be typed again.
view Figures(name: Str, figures: Str, on.change: Inflow) {
  var typed = ""
  var is_refused = false

  task follow_the_plan {
    restart on figures

    (@typed, @is_refused) = (figures, false)
  }

  fn submit() {
    inflow = read_inflow(@typed, dots_mark_thousands: reader_writes_dots()) catch misread {
      // The click that ends the entry may take this panel away, so the reason goes outside it.
      toasts.show("{name}'s inflow wasn't changed. {explain(misread)}", kind: :error, duration: 10s)
      @is_refused = true
      return
    }

    (@typed, @is_refused) = (written(inflow), false)
    on.change(inflow)
  }

  <label>
    "In m³/s, every 6 hours. The last figure holds."
    <textarea
      id="inflow-figures"
      aria-invalid={@is_refused}
      value={edit @typed}
      on.change={submit()}
      on.keydown.enter.prevent={submit()}
    ></textarea>
  </label>
}

// The page is in English, so `locale` doesn't know how its reader marks thousands. Some browsers
// give a language that isn't one, such as "en-US@posix".
fn reader_writes_dots() -> Bool {
  format = NumberFormat(window.navigator.language) catch _ { return false }
  format.format(10_000).has('.')
}

fn written(inflow: Inflow) -> Text { inflow.map(flow => "{flow}").join(" ") }

fn explain(misread: Misread) -> Text {
  match misread {
    :mixed(first, second) => "It has both {first.plural} and {second.plural} between figures. Use one row or column, with one kind of divider, and write thousands with no space."
    :not_a_flow(word) => "“{word.first_bytes(20)}” isn't a flow from 0 to {max_flow}."
    :grouped(word) =>
      "“{word.first_bytes(20)}” is unclear. Put spaces between figures, and no commas in them."
    :dotted(word) => "“{word.first_bytes(20)}” could be two numbers. Write thousands with no dot."
    :missing(position) => "Figure {position} is missing. Fill it in, or close the gap."
    :too_many(count) => "That's {count} figures, and a week has room for {inflow_points}."
  }
}
