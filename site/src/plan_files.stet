// Opens and saves plans. Opening one is a change like any other, so Undo brings the last one back.
import browser
import json
import widgets/toasts
import ./rules/plan { Plan, latest_first_day }
import ./selecting
import ./session
import ./spreadsheet { hourly_csv }
import ./words

pub fn open(opened: Plan) {
  if opened != session.shown {
    toasts.show("Opened. Undo brings back the plan that you had.")
  }

  session.change(opened)
  selecting.select_first_flood()
}

pub action open_file(file: File) {
  queue if running

  text = await Files.read_text(file)
  match json.try_decode<Plan>(text else "") {
    some(opened) if opened.first_day > latest_first_day =>
      toasts.show("That file wasn't opened. {words.week_too_late}", kind: :error)
    some(opened) => open(opened)
    none => toasts.show("That file isn't a plan from this page.", kind: :error)
  }
}

pub fn save() {
  Files.download(File([json.encode(session.shown)], "releases-{session.shown.first_day}.json"))
}

pub fn save_figures() {
  first_day = session.shown.first_day
  Files.download(File([hourly_csv(first_day, session.outcome)], "forecast-{first_day}.csv"))
}
