// After a tap, the browser clicks whatever is then under the finger. A chart has already acted on
// the tap by then, so that may be a button in the panel that it has opened.
import browser

// Stops the click that would follow a tap on any chart inside `page`.
pub fn end_at_charts(page: HTMLElement) {
  page.on_touchend(lift => {
    touched = lift.target?.as<Element>() else return
    chart = touched.closest(".plot") else return

    // A touch that scrolled the page can't be canceled, and a peak's marker needs its click.
    if not lift.cancelable or touched.closest("button") is not none { return }
    lift.prevent_default()

    // The click would have given a town's chart the focus, for the arrow keys.
    if chart.matches("[tabindex]") { chart.focus(prevent_scroll: true) }
  })
}
