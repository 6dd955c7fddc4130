import ./fixtures { place }

expect read_inflow("12, 14.6, 30, 0, 7") == [12, 15, 30, 0, 7]
expect read_inflow("12, 14.6\n30\t0;7") fails Misread.mixed(:tab, :line)
expect read_inflow("1 000, 0") fails Misread.mixed(:comma, :space)
expect read_inflow(" 800 , 1200 , 5,\t\n") == [800, 1200, 5]
expect read_inflow("800 1 200\n") == [800, 1, 200]
expect read_inflow("800,\n1200") fails Misread.grouped("800,")
expect read_inflow("\n800 1200") fails Misread.missing(1)
expect read_inflow("  ") == [0]
expect read_inflow("5 1,200") fails Misread.grouped("1,200")
expect read_inflow("5 -1") fails Misread.not_a_flow("-1")
expect read_inflow("NaN") fails Misread.not_a_flow("NaN")
expect read_inflow("1 ".repeat(30)) fails Misread.too_many(30)

test "a stroke fills in the points that it skipped, in either direction" {
  spring = place(0, "Spring", :gauge, inflow: 5)
  (left, right) = (Mark { point: 1, flow: 10 }, Mark { point: 4, flow: 40 })
  expect stroked(stroked(spring, left, left), left, right).inflow == [5, 10, 20, 30, 40, 5]
  expect stroked(stroked(spring, right, right), right, left).inflow == [5, 10, 20, 30, 40, 5]
}

type Gap = tab | line | windows_line | semicolon | comma | space

table written(gap: Gap) -> Str {
  :tab          => "\t"
  :line         => "\n"
  :windows_line => "\r\n"
  :semicolon    => ";"
  :comma        => ", "
  :space        => " "
}

// A cell of a spreadsheet, which may be blank, and what's pasted after it.
data Cell { flow: Flow?, gap: Gap, has_a_space_in_its_thousands: Bool, is_padded: Bool }

fn Cell.is_split(self) -> Bool { @has_a_space_in_its_thousands and (@flow else 0) >= 1000 }

fn Cell.pasted(self) -> Text {
  digits = @flow.map(it => "{it}") else ""
  figure = if @is_split() { "{digits[..1]} {digits[1..]}" } else { digits }
  if @is_padded { " {figure} {written(@gap)}" } else { "{figure}{written(@gap)}" }
}

test "each pasted figure is for the hour of its own cell, or else the list is refused" (
  drawn: List<Cell>,
  only_gap: Gap?,
  has_odd_cells: Bool,
) {
  // An odd cell is blank or split. Among cells that spaces divide, nothing would show either.
  has_spaces = drawn.any(cell => (only_gap else cell.gap) == :space)
  cells = drawn.map(cell => {
    gap = only_gap else cell.gap
    if has_odd_cells and not has_spaces { return Cell { ..cell, gap } }
    Cell { ..cell, gap, flow: cell.flow else 0, has_a_space_in_its_thousands: false }
  })

  text = cells.map(cell => cell.pasted()).join("")
  filled = cells[..(cells.find_last_where(cell => cell.flow is not none) else return) + 1]
  kinds = Set.of(filled[..filled.size - 1].map(cell => written(cell.gap).trim_prefix("\r")))

  // One split cell is a list with spaces alone, and so two figures. README.md gives that limit.
  if filled.size == 1 and filled[0].is_split() { return }
  if kinds.size > 1
      or filled.size > inflow_points
      or filled.any(it => it.flow is none or it.is_split()) {
    expect read_inflow(text) fails _
  } else {
    expect read_inflow(text) == filled.filter_map(cell => cell.flow)
  }
}
