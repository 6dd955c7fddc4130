// The two ways to enter an expected inflow: as a list of figures, or as a sketch.
import ./river { Inflow, Place, inflow_points }
import ./units { Flow, max_flow }

// `mark` is how it's written. A comma needs its space, since "1,200" may be one figure.
pub table Divider | mark: Str | plural: Str {
  tab             | "\t"      | "tabs"
  line            | "\n"      | "line breaks"
  semicolon       | ";"       | "semicolons"
  comma           | ", "      | "commas"
  space           | " "       | "spaces"
}

// A line from Windows also has a carriage return before its line break.
const divider_chars = ascii_set_where(c => c == '\r' or Divider.all.any(it => it.mark.has(c)))

pub type Misread =
  | mixed(Divider, Divider)
  | not_a_flow(Text)
  | grouped(Text)
  | dotted(Text)
  | missing(position: Int)
  | too_many(Int)

// Reads figures that are typed, or pasted from a spreadsheet. Nothing at all means no inflow.
// `dots_mark_thousands` is for a reader who writes twelve hundred as 1.200.
pub fn read_inflow(text: Str, dots_mark_thousands: Bool = false) -> Inflow {
  // Dividers after the last figure mean nothing. Those before the first are kept, since they may
  // end a blank cell.
  list = text.trim_end_chars(divider_chars)
  if list.is_empty() { return [0] }

  // A second kind may be a space in a figure's thousands, or the gap between two columns.
  if dividers_between_figures(list) is [first, second, ..] { fail Misread.mixed(first, second) }

  var flows = List<Flow>()
  for cell in cells_of(list) {
    // Skipping a blank cell would bring all the later figures six hours forward.
    if cell.is_blank() { fail Misread.missing(flows.size + 1) }
    for figure in cell.words() { flows.push(read_figure(figure, dots_mark_thousands)) }
  }

  if flows.size > inflow_points { fail Misread.too_many(flows.size) }
  flows
}

// A divider before the first figure isn't between two, and is reported as a missing figure instead.
// Spaces beside another divider don't count.
fn dividers_between_figures(list: Str) -> List<Divider> {
  from_first_figure = list.trim_start_chars(divider_chars)
  Divider.all.filter(divider => {
    if divider != :space { return from_first_figure.contains(divider.mark) }
    cells_of(from_first_figure).any(cell => cell.words().list().size > 1)
  })
}

// This cuts at every divider but spaces.
fn cells_of(list: Str) -> List<Text> {
  var cells: List<Text> = [list]
  for divider in Divider.all.filter(it => it != :space) {
    cells = cells.flat_map(cell => cell.split_text(divider.mark).list().map(it => "{it}"))
  }

  cells
}

fn read_figure(figure: Str, dots_mark_thousands: Bool) -> Flow {
  // "1,200" could be one figure or two, and a wrong guess could hide a flood.
  if figure.has(',') { fail Misread.grouped(figure) }
  (whole, decimals) = figure.cut('.')
  if dots_mark_thousands and whole != "0" and decimals?.size == 3 { fail Misread.dotted(figure) }

  flow = figure.to_float() else fail Misread.not_a_flow(figure)
  if not (0.0 <= flow <= F64(max_flow)) { fail Misread.not_a_flow(figure) }
  flow.round().to_int_clamped(0, max_flow)
}

pub data Mark { point: Int, flow: Flow } where 0 <= point < inflow_points

// A quick stroke skips points, so this sets all of those between two marks.
pub fn stroked(place: Place, from: Mark, to: Mark) -> Place {
  var flows: List<Flow> = List.filled_by(inflow_points, point => place.inflow_at(point))
  for point in min(from.point, to.point) + 1..max(from.point, to.point) {
    flows[point] =
      from.flow + (to.flow - from.flow) * (point - from.point) / (to.point - from.point)
  }

  flows[to.point] = to.flow
  while flows.size > 1 and flows[flows.size - 1] == flows[flows.size - 2] {
    flows.truncate(flows.size - 1)
  }

  Place { ..place, inflow: flows }
}
