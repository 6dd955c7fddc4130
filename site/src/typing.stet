// A field's entry takes effect as the field is left. A mouse leaves it before its press is heard,
// but a finger doesn't, and a press on a chart may take the field away or begin to change the plan.
import browser

// Ends the entry before any chart inside `page` hears a press.
pub fn end_before_charts(page: HTMLElement) {
  page.on_pointerdown(press => {
    is_on_a_chart = press.target?.as<Element>()?.closest(".plot") is not none
    if is_on_a_chart
        and document.active_element is some(field)
        and field.matches("input, textarea") {
      field.blur()
    }
  }, capture: true)
}
