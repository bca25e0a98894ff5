// Sizes the diagram's boxes. Each has a tag for every deposit in its group, and then a caption.
import ../rules/matrix
import ../rules/sequence { Group }
import ../rules/study { Study }
import ../rules/wall { Number, Wall, columns, rows }
import ./layout { Layout, Node, lay_out }

pub const tag_width = 34.0
pub const tag_height = 28.0
const padding = 4.0
const least_caption_width = 124.0

// The tags of a circle are further apart, and have room over and under them for its arrows.
const arrow_room = 15.0

fn tag_step(group: Group) -> F64 {
  tag_width + if group.circle.is_empty() { 14.0 } else { 20.0 }
}

pub fn box_height(group: Group) -> F64 {
  tag_height + 2.0 * (padding + if group.circle.is_empty() { 0.0 } else { arrow_room })
}

// The left edge of a deposit's tag, within its box.
pub fn tag_x(group: Group, number: Number) -> F64 {
  padding + F64(group.members.count(member => member < number)) * tag_step(group)
}

pub fn caption_x(group: Group) -> F64 {
  padding + F64(group.members.size - 1) * tag_step(group) + tag_width + 7.0
}

// A caption widens for a long date. The font is the reader's own, so these are a wide one's
// measures, at the size that diagram.css gives a date.
fn caption_width(dates: Str) -> F64 {
  var width = padding
  for char in dates.chars {
    width += match char {
      ' ' | ',' => 3.9
      'a'..='z' => 6.0
      else => 7.7
    }
  }

  max(width.ceil(), least_caption_width)
}

// `dates` has the text that each box shows, by its head.
pub fn arrange(found: Study, painted: Wall, dates: Map<Number, Text>) -> Layout {
  claim result.frames.map(frame => frame.head) == found.groups.map(group => group.head)
  claim result.routes.map(route => route.line) == found.lines.keys()

  proof matrix.lines_make_no_circle(found)
  middles = middles_of(painted)
  nodes = found.groups.map(group => Node {
    head: group.head,
    width: caption_x(group) + caption_width(dates[group.head]),
    height: box_height(group),
    wall_x: (middles.get(group.head) else F64(columns)) / F64(columns),
  })

  lay_out(nodes, found.lines.keys())
}

// The average column of each deposit that's painted.
fn middles_of(painted: Wall) -> Map<Number, F64> {
  var seen = Map<Number, List<Int>>()
  for y in 0..rows {
    for x in 0..columns {
      seen.get_or_insert(painted.at(x, y) else continue, []).push(x)
    }
  }

  Map.of(seen.keys(), number => (number, F64(seen[number].sum()) / F64(seen[number].size)))
}
