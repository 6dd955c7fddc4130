import widgets/shortcuts
import widgets/toasts
import widgets/tooltips
import ./commands
import ./views/account { WaterAccount }
import ./views/calendar { Calendar }
import ./views/sidebar { Sidebar }
import ./views/toolbar { Toolbar }
import ./views/warnings { Warnings }

view Page() {
  var listener = shortcuts.Listener()

  <div
    class="app"
    on.keydown={
      if @listener.press(event, commands.anywhere) is some(action) { commands.run(action) }
    }
  >
    <Toolbar/>
    <main>
      <Calendar/>
      <div class="summaries"><Warnings/><WaterAccount/></div>
    </main>
    <Sidebar/>
    <toasts.ToastList/>
    <tooltips.Tooltips/>
  </div>
}
