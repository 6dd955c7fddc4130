import test_tabs { css }
import ../examples { two_dams }
import ../pages { described, open_with, warnings }
import ../rules/fixtures { fork, monday, north }
import ../rules/plan { Plan, Release }

with test_tabs

// One large release sets the chart's scale, and the rest are stacked in the same hours.
fn stacked(count: Int, start: Int, length: Int) -> Plan {
  large = Release { id: 25, dam: north, start: 70, length: 20, flow: 400 }
  thin = List.filled_by(count, id => Release { id, dam: north, start, length, flow: 5 })
  Plan { ..fork(), releases: thin + [large] }
}

test "no block's letter is printed over another, or outside the chart" {
  set_time_limit(120s)
  (count, start, length) = each((3, 10, 30), (25, 0, 1), (25, 72, 12), (25, 0, 168))
  tab = open_with(stacked(count, start, length))
  tab.resize(390, 800)
  letters = css("#lane-{north} .gates b")
  expect tab.texts(letters).sorted() == List.filled_by(count, id => words.letter(id)) + ["Z"]

  chart = tab.bounding_box(css("#lane-{north} .gates"))
  boxes = tab.bounding_boxes(letters)
  for index, box in boxes {
    expect chart.x <= box.x and box.x + box.width <= chart.x + chart.width
    expect chart.y <= box.y and box.y + box.height <= chart.y + chart.height
    for other in boxes[..index] {
      expect box.x >= other.x + other.width
        or other.x >= box.x + box.width
        or box.y >= other.y + other.height
        or other.y >= box.y + box.height
    }
  }
}

test "a letter stays on its own block if there's room along it" {
  tab = open_with(stacked(3, 10, 30))
  for id, tag in tab.bounding_boxes(css(".block-tag")) {
    block = tab.bounding_box(css("#release-{id}"))
    expect block.x <= tag.x and tag.x + tag.width <= block.x + block.width
    expect tag.y - 3.0 <= block.y + block.height and block.y <= tag.y + tag.height + 3.0
  }

  expect tab.texts(css(".block-tag")) == ["A", "B", "C"]
  expect tab.texts(css(".block-label b")) == ["Z"]
}

test "the keys reshape and delete a block, and undo and redo that" {
  reshaped = "Release B, 165 m³/s, Tue 17:00 – Wed 08:00"
  tab = open_with(two_dams(monday))
  tab.focus(css("#release-1"))
  for key in ["left", "down", "shift+right"] { tab.press(key) }
  expect described(tab, 1) == reshaped and warnings(tab) == ["Wed 02:00–14:00 (12 h)"]
  tab.press("backspace")
  expect tab.count(css("#release-1")) == 0 and tab.is_visible("No town floods this week")
  tab.press("ctrl+z")
  expect described(tab, 1) == reshaped
  tab.press("ctrl+shift+z")
  expect tab.count(css("#release-1")) == 0
}
