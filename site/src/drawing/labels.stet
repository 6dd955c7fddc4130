// Finds room for each block's letter. Across is in hours, and down is in percent of the chart.
import ../rules/units { hours }
import ./blocks { Block }
import ./shapes { Scale }

// A letter needs this much room when the calendar is at its narrowest.
const letter_width = 5.0
const letter_height = 16.0

// A tall block has its flow written under its letter.
const figure_width = 17.0
const figure_height = 28.0

// `x` and `y` are its middle. A tag is a letter with a background of its own, for a block that's
// too thin to hold it, or whose middle is taken.
pub data Label { x: F64, y: F64, width: F64, height: F64, is_tag: Bool }

fn Label.overlaps(self, other: Label) -> Bool {
  (@x - other.x).abs() * 2.0 < @width + other.width
    and (@y - other.y).abs() * 2.0 < @height + other.height
}

pub fn is_tall(block: Block, scale: Scale) -> Bool { block.release.flow * 3 >= scale.top_flow() }

// There's a label for each block, in the same order. Tall blocks choose first.
pub fn labels_for(stack: [Block], scale: Scale) -> List<Label> {
  var found = stack.map(block => in_the_middle(block, scale))
  var placed = List<Label>()
  for turn in List.filled_by(stack.size, n => n).sorted_by(n => not is_tall(stack[n], scale)) {
    if placed.any(it => it.overlaps(found[turn])) {
      found[turn] = nearest_room(stack[turn], scale, placed)
    }

    placed.push(found[turn])
  }

  found
}

fn in_the_middle(block: Block, scale: Scale) -> Label {
  release = block.release
  x = F64(release.start) + F64(release.length) / 2.0
  y = level(block, scale, x)
  if is_tall(block, scale) {
    width = F64(release.length).clamp(letter_width, figure_width)
    return Label { x, y, width, height: figure_height, is_tag: false }
  }

  is_thin = F64(release.flow * 100) < letter_height * F64(scale.top_flow())
  if is_thin { tag_at(x, y) } else { Label { ..tag_at(x, y), x, y, is_tag: false } }
}

// The best room is along the block itself, then above or below it, and last beside it.
fn nearest_room(block: Block, scale: Scale, placed: [Label]) -> Label {
  (start, end) = (F64(block.release.start), F64(block.release.end()))
  var choices = List<(Label, (Bool, Int, Int, Int))>()
  for hour in 0..hours {
    x = F64(hour) + 0.5
    on_the_block = tag_at(x, level(block, scale, x))
    for rows in -5..=5 {
      tag = tag_at(x, on_the_block.y + F64(rows) * (letter_height + 0.5))
      beside = max(0.0, max(start - x, x - end)).ceil().to_int_clamped(0, hours)
      off_center = (x * 2.0 - start - end).abs().to_int_clamped(0, hours * 2)
      choices.push((tag, (placed.any(it => it.overlaps(tag)), beside, rows.abs(), off_center)))
    }
  }

  (choices.min_by(choice => choice.1) else panic("a week has hours")).0
}

// Halfway up the block, in its hour that's nearest to `x`.
fn level(block: Block, scale: Scale, x: F64) -> F64 {
  hour = x.floor().to_int_clamped(block.release.start, block.release.end() - 1)
  scale.y((block.asked.base[hour] + block.asked.top[hour]) / 2)
}

// A tag stays inside the chart.
fn tag_at(x: F64, y: F64) -> Label {
  Label {
    x: x.clamp(letter_width / 2.0, F64(hours) - letter_width / 2.0),
    y: y.clamp(letter_height / 2.0, 100.0 - letter_height / 2.0),
    width: letter_width,
    height: letter_height,
    is_tag: true,
  }
}
