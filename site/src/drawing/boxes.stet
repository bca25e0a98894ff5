// Sizes the diagram's boxes. Each has a tag for every deposit that it shows, and then a caption.
import ../rules/excerpt { DiagramBox, Excerpt }
import ../rules/wall { Number, Wall, columns, rows }
import ./layout { Layout, Node, lay_out }

pub const tag_width = 34.0
pub const tag_height = 28.0
const padding = 4.0
const least_caption_width = 124.0

// The tags of a circle are further apart, and have room over and under them for its arrows.
const arrow_room = 15.0

fn tag_step(box: DiagramBox) -> F64 {
  tag_width + if box.is_circular() { 20.0 } else { 14.0 }
}

pub fn box_height(box: DiagramBox) -> F64 {
  tag_height + 2.0 * (padding + if box.is_circular() { arrow_room } else { 0.0 })
}

// The left edge of a deposit's tag, within its box.
pub fn tag_x(box: DiagramBox, number: Number) -> F64 {
  padding + F64(box.members.count(member => member < number)) * tag_step(box)
}

pub fn caption_x(box: DiagramBox) -> F64 {
  padding + F64(box.members.size - 1) * tag_step(box) + tag_width + 7.0
}

// A caption widens for a long date. The font is the reader's own, so these are a wide one's
// measures, at the size that diagram.css gives a date.
fn caption_width(dates: Str) -> F64 {
  var width = padding
  for char in dates.chars {
    width += match char {
      ' ' | ',' => 3.9
      'a'..='z' => 6.0
      else => 7.7
    }
  }

  max(width.ceil(), least_caption_width)
}

// `dates` has the text that each box shows, by its head.
pub fn arrange(shown: Excerpt, painted: Wall, dates: Map<Number, Text>) -> Layout {
  claim result.frames.map(frame => frame.head) == shown.boxes.map(box => box.head)
  claim result.routes.map(route => route.line) == shown.lines.keys()

  middles = middles_of(painted)
  nodes = shown.boxes.map(box => Node {
    head: box.head,
    width: caption_x(box) + caption_width(dates[box.head]),
    height: box_height(box),
    wall_x: (middles.get(box.head) else F64(columns)) / F64(columns),
  })

  lay_out(nodes, shown.lines.keys())
}

// The average column of each deposit that's painted.
fn middles_of(painted: Wall) -> Map<Number, F64> {
  var seen = Map<Number, List<Int>>()
  for y in 0..rows {
    for x in 0..columns {
      seen.get_or_insert(painted.at(x, y) else continue, []).push(x)
    }
  }

  Map.of(seen.keys(), number => (number, F64(seen[number].sum()) / F64(seen[number].size)))
}
