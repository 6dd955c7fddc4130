// The field for the week's first day.
import browser
import time
import widgets/toasts
import ../rules/plan { latest_first_day }
import ../session
import ../words

fn week_field() -> HTMLInputElement? {
  document.get_element_by_id("week-of")?.as<HTMLInputElement>()
}

// Each key that's typed is refused, so this uses the kind of toast that goes when it's stopped.
action refuse_to_move_water() {
  restart if running

  // The field would show the refused date for as long as it had the focus.
  _ = await Window.next_frame()
  if week_field() is some(field) { field.value = "{session.shown.first_day}" }
  _ = await toasts.show_with_button(
    "The date can't be changed while the week carries water from earlier days. Press “Next day” to move the week on, or “Start afresh” first.",
    "OK",
    kind: :error,
  )
}

pub view WeekField() {
  // A date changes with each part that's typed, so a refusal has to take back the earlier parts.
  var before_typing: time.Date? = none

  fn set_week(first_day: time.Date) {
    session.change(session.shown.relabeled(first_day) else return refuse_to_move_water())
  }

  fn refuse() {
    toasts.show(words.week_too_late, kind: :error)
    if @before_typing is some(first_day) { set_week(first_day) }
  }

  // `on.change` never hears of half a date, or a year of five digits, since neither reads as one.
  fn check_entry() {
    entry = week_field()?.value else return
    if session.shown.carried is not none and entry != "{session.shown.first_day}" {
      refuse_to_move_water()
    } else if entry.size > "9999-12-31".size {
      refuse()
    }
  }

  <label>
    "Week of"
    <input
      id="week-of"
      type="date"
      value={session.shown.first_day}
      on.change={
        if value > latest_first_day and session.shown.carried is none {
          refuse()
        } else {
          set_week(value)
        }
      }
      on.input={check_entry()}
      on.keydown={
        @before_typing = if event.key == "Enter" {
          none
        } else {
          @before_typing else session.shown.first_day
        }
      }
      on.pointerdown={@before_typing = none}
      on.blur={@before_typing = none}
    />
  </label>
}
