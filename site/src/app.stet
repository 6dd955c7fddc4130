import browser
import widgets/shortcuts
import widgets/toasts
import widgets/tooltips
import ./chart_presses
import ./commands
import ./mornings
import ./rules/plan { latest_first_day }
import ./session
import ./views/account { WaterAccount }
import ./views/calendar { Calendar }
import ./views/sidebar { Sidebar }
import ./views/toolbar { Toolbar }
import ./views/warnings { Warnings }
import ./words

view Page() {
  var listener = shortcuts.Listener()

  <div
    class="app"
    on.mount={chart_presses.listen(element)}
    on.keydown={
      if @listener.press(event, commands.anywhere) is some(action) { commands.run(action) }
    }
  >
    <Toolbar/>
    <main>
      if session.is_unreadable {
        <p class="alert warning">
          "The plan that this browser kept couldn't be read, so this is the example."
        </p>
      }
      if session.is_unkept {
        <p class="alert danger" role="alert">
          "This browser couldn't keep the plan, so a reload would lose your changes. Save it to a file."
        </p>
      }
      if session.shown.first_day > latest_first_day {
        <p class="alert warning" role="alert">
          "{words.week_too_late} Until you choose an earlier one, its times may be labeled wrongly."
        </p>
      }
      if session.shown.is_moved_on() {
        <div class="carrying">
          <p>"This week carries water from earlier days."</p>
          <button
            class="small"
            data-tip="Forget the water on its way, so that the river can be changed"
            on.click={mornings.start_afresh()}
          >
            "Start afresh"
          </button>
        </div>
      }
      <Calendar/>
      <div class="summaries"><Warnings/><WaterAccount/></div>
    </main>
    <Sidebar/>
    <toasts.ToastList/>
    <tooltips.Tooltips/>
  </div>
}
