// Arranges the diagram's boxes in rows, with later ones higher, and routes its lines between them.
import ../rules/chains { has_chain }
import ../rules/excerpt { Line, as_links, make_no_circle }
import ../rules/links { Link }
import ../rules/wall { Number }

// `wall_x` says how far along the wall the deposit is, from 0 to 1. It decides which of two boxes
// begins on the left, so that the diagram resembles the wall.
pub data Node { head: Number, width: F64, height: F64, wall_x: F64 }

// `x` and `y` are a box's top left corner.
pub data Frame { key head: Number, x: F64, y: F64, width: F64, height: F64 }
pub data Route { key line: Line, path: Text }
pub data Layout { frames: List<Frame>, routes: List<Route>, width: F64, height: F64 }

const column_gap = 16.0
const row_gap = 20.0
const sweeps = 6

// A place in a row, which is either a box or a lane that's kept clear for a line to pass through.
data Slot {
  row: Int,
  x: F64,
  width: F64,
  height: F64,
  above: List<Int> = [],
  below: List<Int> = [],
}

pub spec fn join_nodes(lines: [Line], nodes: [Node]) -> Bool {
  every line in lines {
    nodes.any(node => node.head == line.later) and nodes.any(node => node.head == line.earlier)
  }
}

pub fn lay_out(nodes: [Node], lines: [Line]) -> Layout {
  proved require join_nodes(lines, nodes) and make_no_circle(lines)
  claim result.frames.map(frame => frame.head) == nodes.map(node => node.head)
  claim result.routes.map(route => route.line) == lines

  rows = rows_of(nodes, lines)
  var slots =
    nodes.map(it => Slot { row: rows[it.head], x: it.wall_x, width: it.width, height: it.height })
  var tracks = List<List<Int>>()
  for line in lines {
    tracks.push(add_track(edit slots, slot_of(nodes, line.later), slot_of(nodes, line.earlier)))
  }

  straighten(edit slots)
  bands = bands_of(slots)
  Layout {
    frames: List.filled_by(nodes.size, at => frame_for(nodes[at], slots[at], bands)),
    routes: List.filled_by(lines.size, at => Route {
      line: lines[at],
      path: path_along(tracks[at], slots, bands),
    }),
    width: slots.map(slot => slot.x + slot.width / 2.0).max() else 0.0,
    height: bands.last()?.bottom else 0.0,
  }
}

fn slot_of(nodes: [Node], head: Number) -> Int {
  nodes.find_where(node => node.head == head) else panic("a line leads to a missing box")
}

// Each box goes one row under the lowest of those that are later than it.
fn rows_of(nodes: [Node], lines: [Line]) -> Map<Number, Int> {
  proved require join_nodes(lines, nodes) and make_no_circle(lines)
  claim every line in lines { runs_down(result, line) }

  prove every line in lines {
    depth(nodes, lines, line.later) < depth(nodes, lines, line.earlier)
  } by {
    lines_deepen(nodes, lines, line)
  }

  var rows = Map.of(nodes, node => (node.head, 0))
  for pass in 0..nodes.size {
    invariant every node in nodes { rows.has(node.head) }

    // Each pass settles the boxes that are one deeper.
    invariant every line in lines {
      depth(nodes, lines, line.earlier) > pass or runs_down(rows, line)
    }

    if lines.all(line => rows[line.earlier] > rows[line.later]) { break }
    for at, line in lines {
      invariant every index, it in lines {
        depth(nodes, lines, it.earlier) > pass + Int(index < at) or runs_down(rows, it)
      }

      rows[line.earlier] = max(rows[line.earlier], rows[line.later] + 1)
    }
  }

  rows
}

spec fn runs_down(rows: Map<Number, Int>, line: Line) -> Bool {
  rows.get(line.later) is some(upper) and rows.get(line.earlier) is some(lower) and upper < lower
}

// How many boxes have lines that lead down to this one, counting itself.
spec fn depth(nodes: [Node], lines: [Line], head: Number) -> Int {
  opaque

  claim 0 <= result <= nodes.size

  nodes.count(node => has_chain(as_links(lines), node.head, head))
}

proof fn lines_deepen(nodes: [Node], lines: [Line], line: Line) {
  require make_no_circle(lines) and lines.has(line)
  claim depth(nodes, lines, line.later) <= depth(nodes, lines, line.earlier)
  claim if nodes.any(node => node.head == line.earlier) {
    depth(nodes, lines, line.later) < depth(nodes, lines, line.earlier)
  }

  chains.has_empty_chain(as_links(lines), line.earlier)
  if nodes.last() is some(node) {
    lines_deepen(nodes[..nodes.size - 1], lines, line)
    link = Link { later: line.later, earlier: line.earlier, source: :painted }
    chains.extends(as_links(lines), node.head, link)
  }
}

// Returns the slots that a line visits, with a new lane in each row that it crosses.
fn add_track(edit slots: List<Slot>, from: Int, to: Int) -> List<Int> {
  var track: List<Int> = [from]
  for row in slots[from].row + 1..slots[to].row {
    track.push(slots.size)
    slots.push(Slot { row, x: (slots[from].x + slots[to].x) / 2.0, width: 0.0, height: 0.0 })
  }

  track.push(to)
  for at in 1..track.size {
    slots[track[at - 1]].below.push(track[at])
    slots[track[at]].above.push(track[at - 1])
  }

  track
}

type Pull = upward | downward | both

// Pulls each slot toward those that it's joined to, which shortens lines and undoes most crossings.
fn straighten(edit slots: List<Slot>) {
  var rows = List.filled(row_count(slots), List<Int>())
  for at, slot in slots { rows[slot.row].push(at) }
  for edit row in rows { row.sort_by(at => slots[at].x) }

  for _ in 0..sweeps {
    for edit row in rows { settle(edit slots, edit row, :upward) }
    for at in reverse 0..rows.size { settle(edit slots, edit rows[at], :downward) }
  }

  for _ in 0..sweeps {
    for edit row in rows { settle(edit slots, edit row, :both) }
  }

  left = slots.map(slot => slot.x - slot.width / 2.0).min() else 0.0
  for edit slot in slots { slot.x -= left }
}

fn row_count(slots: [Slot]) -> Int { slots.map(slot => slot.row + 1).max() else 0 }

// Pushing crowded slots to the right keeps them apart, and so does pushing them to the left.
// Halfway between the two they're still apart, and are centered.
fn settle(edit slots: List<Slot>, edit row: List<Int>, pull: Pull) {
  row.sort_by(at => wished_x(slots, at, pull))
  var rightward = row.map(at => wished_x(slots, at, pull))
  var leftward = copy rightward
  for at in 1..row.size {
    rightward[at] =
      max(rightward[at], rightward[at - 1] + spacing(slots[row[at - 1]], slots[row[at]]))
  }

  for at in reverse 1..row.size {
    leftward[at - 1] =
      min(leftward[at - 1], leftward[at] - spacing(slots[row[at - 1]], slots[row[at]]))
  }

  for at, slot in row { slots[slot].x = (leftward[at] + rightward[at]) / 2.0 }
}

fn spacing(one: Slot, other: Slot) -> F64 { (one.width + other.width) / 2.0 + column_gap }

fn wished_x(slots: [Slot], at: Int, pull: Pull) -> F64 {
  slot = slots[at]
  joined = match pull {
    :upward => slot.above
    :downward => slot.below
    :both => slot.above + slot.below
  }

  if joined.is_empty() { slot.x } else { joined.sum(other => slots[other].x) / F64(joined.size) }
}

data Band { top: F64, bottom: F64 }

fn bands_of(slots: [Slot]) -> List<Band> {
  var bands = List<Band>(), top = 0.0
  for row in 0..row_count(slots) {
    height = slots.filter(slot => slot.row == row).map(slot => slot.height).max() else 0.0
    bands.push(Band { top, bottom: top + height })
    top += height + row_gap
  }

  bands
}

fn frame_for(node: Node, slot: Slot, bands: [Band]) -> Frame {
  Frame {
    head: node.head,
    x: slot.x - slot.width / 2.0,
    y: top_of(slot, bands),
    width: slot.width,
    height: slot.height,
  }
}

fn top_of(slot: Slot, bands: [Band]) -> F64 {
  (bands[slot.row].top + bands[slot.row].bottom - slot.height) / 2.0
}

// A line only bends in the gaps between rows, so it never runs behind a box. It curves there, since
// two square lines that shared a stretch would suggest links that don't exist.
fn path_along(track: [Int], slots: [Slot], bands: [Band]) -> Text {
  (first, last) = (slots[track[0]], slots[track[track.size - 1]])
  var path = "M{first.x.to_fixed(1)} {top_of(first, bands) + first.height}"
  for at in 1..track.size {
    (from, to) = (slots[track[at - 1]], slots[track[at]])
    (from_x, to_x, y) = (from.x.to_fixed(1), to.x.to_fixed(1), bands[from.row].bottom)
    bend = y + row_gap / 2.0
    path.add(" V{y} C{from_x} {bend} {to_x} {bend} {to_x} {y + row_gap}")
  }

  "{path} V{top_of(last, bands)}"
}
