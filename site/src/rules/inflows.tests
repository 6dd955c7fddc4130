import ./fixtures { place }

expect read_inflow("12, 14.6\n30\t0;7") == [12, 15, 30, 0, 7]
expect read_inflow("  ") == [0]
expect read_inflow("5 1,200") fails Misread.grouped("1,200")
expect read_inflow("5 -1") fails Misread.not_a_flow("-1")
expect read_inflow("NaN") fails Misread.not_a_flow("NaN")
expect read_inflow("1 ".repeat(30)) fails Misread.too_many(30)

test "a stroke fills in the points that it skipped, in either direction" {
  spring = place(0, "Spring", :gauge, inflow: 5)
  (left, right) = (Mark { point: 1, flow: 10 }, Mark { point: 4, flow: 40 })
  expect stroked(stroked(spring, left, left), left, right).inflow == [5, 10, 20, 30, 40, 5]
  expect stroked(stroked(spring, right, right), right, left).inflow == [5, 10, 20, 30, 40, 5]
}

type Divider = tab | line | windows_line | semicolon

table written(divider: Divider) -> Str {
  :tab          => "\t"
  :line         => "\n"
  :windows_line => "\r\n"
  :semicolon    => "; "
}

// A cell of a spreadsheet, which may be blank, and what's pasted after it.
data Cell { flow: Flow?, divider: Divider }

test "each pasted figure is for the hour of its own cell, or else the list is refused" (
  cells: List<Cell>,
) {
  text = cells.map(cell => "{cell.flow.map(it => "{it}") else ""}{written(cell.divider)}").join("")
  filled = (cells.find_last_where(cell => cell.flow is not none) else -1) + 1
  if filled > inflow_points or cells[..filled].any(cell => cell.flow is none) {
    expect read_inflow(text) fails _
  } else if filled > 0 {
    expect read_inflow(text) == cells.filter_map(cell => cell.flow)
  }
}
