// The field for the week's first day. `Plan.relabeled` decides which entries are refused.
import browser
import time
import widgets/toasts
import ../rules/plan { DateEntry, Plan }
import ../session
import ../words

pub view WeekField() {
  // The week's date before the first key of this entry.
  var before_typing: time.Date? = none

  // Every refusal is made here, since `on.input` hears each key. `on.change` comes after it, and
  // only for a whole date with a year of four digits.
  fn check_entry() {
    _ = session.shown.relabeled(entry_in_field()) catch refusal {
      match refusal {
        :carries_water => refuse_to_move_water()
        :too_late => refuse_late_date(@before_typing)
      }
    }
  }

  fn take_unless_refused(first_day: time.Date) {
    session.change(session.shown.relabeled(:date(first_day)) catch _ { return })
  }

  <label>
    "Week of"
    <input
      id="week-of"
      type="date"
      value={session.shown.first_day}
      on.input={check_entry()}
      on.change={take_unless_refused(value)}
      on.keydown={
        @before_typing = if event.key == "Enter" {
          none
        } else {
          @before_typing else session.shown.first_day
        }
      }
      on.pointerdown={@before_typing = none}
      on.blur={@before_typing = none}
    />
  </label>
}

fn week_field() -> HTMLInputElement? {
  document.get_element_by_id("week-of")?.as<HTMLInputElement>()
}

fn entry_in_field() -> DateEntry {
  text = week_field()?.value else panic("the field has just been heard from")
  if time.Date.parse(text) is some(date) { return :date(date) }
  if text.size > "9999-12-31".size { :after_9999 } else { :unfinished }
}

// The plan hasn't changed, so it's only the field that's put back. Each key that's typed is
// refused, so this uses the kind of toast that goes when it's stopped.
action refuse_to_move_water() {
  restart if running

  // The field would show the refused date for as long as it had the focus.
  _ = await Window.next_frame()
  if week_field() is some(field) { field.value = "{session.shown.first_day}" }
  _ = await toasts.show_with_button(
    "The date can't be changed while the week carries water from earlier days. Press “Next day” to move the week on, or “Start afresh” first.",
    "OK",
    kind: :error,
  )
}

// The plan's date has changed with each part that was typed, so it's the plan that's put back. That
// moves no water, since only a week that carries none is told that a date is too late.
fn refuse_late_date(before_typing: time.Date?) {
  toasts.show(words.week_too_late, kind: :error)
  if before_typing is some(first_day) { session.change(Plan { ..session.shown, first_day }) }
}
