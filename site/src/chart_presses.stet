// Keeps a press on any chart from clashing with the fields and buttons around it.
import browser

pub fn listen(page: HTMLElement) {
  finish_typing_before_a_press(page)
  stop_the_click_after_a_tap(page)
}

// A field's entry takes effect as the field is left. A mouse leaves it before its press is heard,
// but a finger doesn't, and a press on a chart may take the field away or begin to change the plan.
fn finish_typing_before_a_press(page: HTMLElement) {
  page.on_pointerdown(press => {
    is_on_a_chart = press.target?.as<Element>()?.closest(".plot") is not none
    if is_on_a_chart
        and document.active_element is some(field)
        and field.matches("input, textarea") {
      field.blur()
    }
  }, capture: true)
}

// After a tap, the browser clicks whatever is then under the finger. A chart has already acted on
// the tap by then, so that may be a button in the panel that it has opened.
fn stop_the_click_after_a_tap(page: HTMLElement) {
  page.on_touchend(lift => {
    touched = lift.target?.as<Element>() else return
    chart = touched.closest(".plot") else return

    // A touch that scrolled the page can't be canceled, and a peak's marker needs its click.
    if not lift.cancelable or touched.closest("button") is not none { return }
    lift.prevent_default()

    // The click would have given a town's chart the focus, for the arrow keys.
    if chart.matches("[tabindex]") { chart.focus(prevent_scroll: true) }
  })
}
