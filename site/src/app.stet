import browser
import widgets/shortcuts
import widgets/toasts
import widgets/tooltips
import ./commands
import ./session
import ./typing
import ./views/account { WaterAccount }
import ./views/calendar { Calendar }
import ./views/sidebar { Sidebar }
import ./views/toolbar { Toolbar }
import ./views/warnings { Warnings }

view Page() {
  var listener = shortcuts.Listener()

  <div
    class="app"
    on.mount={typing.end_before_charts(element)}
    on.keydown={
      if @listener.press(event, commands.anywhere) is some(action) { commands.run(action) }
    }
  >
    <Toolbar/>
    <main>
      if session.is_unreadable {
        <p class="alert warning">
          "The plan that this browser kept couldn't be read, so this is the example."
        </p>
      }
      <Calendar/>
      <div class="summaries"><Warnings/><WaterAccount/></div>
    </main>
    <Sidebar/>
    <toasts.ToastList/>
    <tooltips.Tooltips/>
  </div>
}
