// Moves the week on a day, or starts it afresh. Each is one change, which Undo takes back.
import widgets/toasts
import ./moment
import ./rules/moving_on { afresh, next_day, towns_losing_hours }
import ./rules/units { hours_per_day }
import ./session
import ./words

pub fn move_on() {
  moved = next_day(session.shown) else return toasts.show(words.week_too_late, kind: :error)
  session.change(moved)

  // The peak that's selected stays selected.
  moment.choose(max(0, moment.chosen - hours_per_day))
}

pub fn start_afresh() {
  losing = towns_losing_hours(session.shown).map(town => "{town.name}")
  session.change(afresh(session.shown))
  if losing.is_empty() {
    return toasts.show("Started afresh, with a steady past. No town lost any warning hours.")
  }

  toasts.show(
    "Started afresh, with a steady past. Warning hours were lost at {losing.join(", ")}. Undo brings them back.",
    kind: :warning,
    duration: 20s,
  )
}
