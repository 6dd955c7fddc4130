// The two ways to enter an expected inflow: as a list of figures, or as a sketch.
import ./river { Inflow, Place, inflow_points }
import ./units { Flow, max_flow }

pub type Misread =
  | not_a_flow(Text)
  | grouped(Text)
  | dotted(Text)
  | missing(position: Int)
  | too_many(Int)

// Reads figures that are typed, or pasted from a spreadsheet. Nothing at all means no inflow.
// `dots_mark_thousands` is for a reader who writes twelve hundred as 1.200.
pub fn read_inflow(text: Str, dots_mark_thousands: Bool = false) -> Inflow {
  var flows = List<Flow>()
  var is_after_a_blank = false
  for cell in text.replace("\t", ";").replace("\n", ";").split(';') {
    if cell.is_blank() { is_after_a_blank = true }
    for word in cell.words() {
      // Skipping a blank cell would bring all the later figures six hours forward.
      if is_after_a_blank { fail Misread.missing(flows.size + 1) }
      flows.push(read_figure(word, dots_mark_thousands))
    }
  }

  if flows.size > inflow_points { fail Misread.too_many(flows.size) }
  if flows.is_empty() { [0] } else { flows }
}

fn read_figure(word: Str, dots_mark_thousands: Bool) -> Flow {
  figure = word.strip_suffix(",") else word

  // "1,200" could be one figure or two, and a wrong guess could hide a flood.
  if figure.has(',') { fail Misread.grouped(figure) }
  (whole, decimals) = figure.cut('.')
  if dots_mark_thousands and whole != "0" and decimals?.size == 3 { fail Misread.dotted(figure) }

  flow = figure.to_float() else fail Misread.not_a_flow(word)
  if not (0.0 <= flow <= F64(max_flow)) { fail Misread.not_a_flow(word) }
  flow.round().to_int_clamped(0, max_flow)
}

pub data Mark { point: Int, flow: Flow } where 0 <= point < inflow_points

// A quick stroke skips points, so this sets all of those between two marks.
pub fn stroked(place: Place, from: Mark, to: Mark) -> Place {
  var flows: List<Flow> = List.filled_by(inflow_points, point => place.inflow_at(point))
  for point in min(from.point, to.point) + 1..max(from.point, to.point) {
    flows[point] =
      from.flow + (to.flow - from.flow) * (point - from.point) / (to.point - from.point)
  }

  flows[to.point] = to.flow
  while flows.size > 1 and flows[flows.size - 1] == flows[flows.size - 2] {
    flows.truncate(flows.size - 1)
  }

  Place { ..place, inflow: flows }
}
