// The outlines in a chart. Across is in hours, and down is in percent of the chart's height.
import ../rules/units { hours }

// `top` is the value at a chart's upper edge.
pub data Scale { top: Int } where top > 0

// A scale for hourly volumes that goes up to a round flow, with some room above `highest`.
pub fn flow_scale(highest: Int) -> Scale {
  var unit = 1
  loop {
    for round in [10, 15, 20, 25, 30, 40, 50, 60, 80] {
      top = round * unit * 3600
      if top * 85 >= highest * 100 { return Scale { top } }
    }

    unit *= 10
  }
}

pub fn Scale.top_flow(self) -> Int { @top / 3600 }
pub fn Scale.y(self, value: Int) -> F64 { 100.0 - 100.0 * F64(value) / F64(@top) }

// How far across the week a time is, in percent.
pub fn across(elapsed: Int) -> F64 { F64(elapsed) * 100.0 / F64(hours) }
pub fn middle_of(hour: Int) -> F64 { across(hour * 2 + 1) / 2.0 }

// A gate holds each hour's flow, a river passes through it at the half hour, and a level is
// measured on the hour.
pub type Shape = steps | curve | levels

type Point = (F64, F64)

fn Scale.points(self, shape: Shape, values: [Int], first: Int) -> List<Point> {
  var found = List<Point>()
  for index, value in values {
    (x, y) = (F64(first + index), @y(value))
    if shape != :curve or index == 0 { add_point(edit found, (x, y)) }
    if shape == :curve { add_point(edit found, (x + 0.5, y)) }
    if shape == :steps or (shape == :curve and index == values.size - 1) {
      add_point(edit found, (x + 1.0, y))
    }
  }

  found
}

// A level run needs only its two ends.
fn add_point(edit points: List<Point>, point: Point) {
  count = points.size
  if count >= 2 and points[count - 1].1 == point.1 and points[count - 2].1 == point.1 {
    points[count - 1] = point
  } else {
    points.push(point)
  }
}

fn written(points: [Point]) -> Text {
  points.map(((x, y)) => "{x.to_fixed(1)},{y.to_fixed(1)}").join(" ")
}

pub fn Scale.line(self, shape: Shape, values: [Int]) -> Text { written(@points(shape, values, 0)) }

pub fn Scale.area(self, shape: Shape, values: [Int]) -> Text {
  "{@line(shape, values)} {hours},100 0,100"
}

// One of several series that are stacked: `base` is the sum of those under it.
pub data Band { base: List<Int>, top: List<Int> }

pub fn Band.on(base: [Int], values: [Int]) -> Band {
  Band { base, top: List.filled_by(hours, hour => base[hour] + values[hour]) }
}

// The outline covers just the hours in which the band has some thickness.
pub fn Scale.outline(self, shape: Shape, band: Band) -> Text {
  thick = List.filled_by(hours, hour => band.top[hour] > band.base[hour])
  margin = if shape == :curve { 1 } else { 0 }
  first = max(0, (thick.find(true) else return "") - margin)
  end = min(hours, (thick.find_last_where(it => it) else return "") + 1 + margin)
  upper = @points(shape, band.top[first..end], first)
  written(upper + @points(shape, band.base[first..end], first).reversed())
}
