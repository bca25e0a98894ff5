// Traces the wall's cells into smooth outlines, like those of a section drawn in ink.
import ../rules/boundaries { Stretch, Survey }
import ../rules/strokes { Point }
import ../rules/wall { Cell, Number, Wall, columns, rows }

// The wall is drawn with this many units to a cell.
pub const scale = 6.0

// A point of the grid, where four cells meet.
data Corner { x: Int, y: Int }

pub data Outline { key number: Number, path: Text }

// Returns an SVG path for each deposit that's painted, to be filled by the even-odd rule.
pub fn trace_outlines(painted: Wall) -> List<Outline> {
  var traced = List<Outline>()
  for number, edges in edges_by_deposit(painted) {
    path = rings(copy edges).map(ring => ring_path(smoothed(painted, ring))).join(" ")
    traced.push(Outline { number, path })
  }

  traced.sorted_by(outline => outline.number)
}

// The corners that each corner of a deposit's boundary leads to, going clockwise round it.
type Edges = Map<Corner, List<Corner>>

fn edges_by_deposit(painted: Wall) -> Map<Number, Edges> {
  var all = Map<Number, Edges>()
  for y in 0..rows {
    for x in 0..columns {
      number = painted.at(x, y) else continue
      if painted.at(x, y - 1) != number { add_edge(edit all, number, x, y, x + 1, y) }
      if painted.at(x + 1, y) != number { add_edge(edit all, number, x + 1, y, x + 1, y + 1) }
      if painted.at(x, y + 1) != number { add_edge(edit all, number, x + 1, y + 1, x, y + 1) }
      if painted.at(x - 1, y) != number { add_edge(edit all, number, x, y + 1, x, y) }
    }
  }

  all
}

fn add_edge(edit all: Map<Number, Edges>, number: Number, x: Int, y: Int, to_x: Int, to_y: Int) {
  edit edges = all.get_or_insert(number, Map())
  edges.get_or_insert(Corner { x, y }, []).push(Corner { x: to_x, y: to_y })
}

fn rings(take edges: Edges) -> List<List<Corner>> {
  var found = List<List<Corner>>()
  for start in edges.keys() {
    var ring = List<Corner>(), corner = start
    while edges.get_or_insert(corner, []).pop() is some(next) {
      ring.push(corner)
      corner = next
    }

    if not ring.is_empty() { found.push(ring) }
  }

  found
}

const smoothing_passes = 14

// No corner moves as far as half a cell, so even a single cell stays visible, and every contact
// that's read can be seen.
const slack = 0.45

// Neighbors smooth their shared boundary between the same fixed corners, so no gap opens up.
fn smoothed(painted: Wall, ring: [Corner]) -> List<Point> {
  fixed = ring.map(corner => is_fixed(painted, corner))
  var points = ring.map(corner => Point { x: F64(corner.x), y: F64(corner.y) })
  for _ in 0..smoothing_passes {
    points = List.filled_by(ring.size, at => {
      if fixed[at] { return points[at] }
      (before, after) = (points[(at + ring.size - 1) % ring.size], points[(at + 1) % ring.size])
      Point {
        x: near(ring[at].x, (before.x + 2.0 * points[at].x + after.x) / 4.0),
        y: near(ring[at].y, (before.y + 2.0 * points[at].y + after.y) / 4.0),
      }
    })
  }

  points
}

fn near(home: Int, position: F64) -> F64 { position.clamp(F64(home) - slack, F64(home) + slack) }

// A corner stays put on the wall's edge, and where more than two boundaries meet.
fn is_fixed(painted: Wall, corner: Corner) -> Bool {
  (x, y) = (corner.x, corner.y)
  if x == 0 or y == 0 or x == columns or y == rows { return true }
  around = [painted.at(x - 1, y - 1), painted.at(x, y - 1), painted.at(x, y), painted.at(x - 1, y)]
  var boundaries = 0
  for at in 0..4 {
    if around[at] != around[(at + 1) % 4] { boundaries += 1 }
  }

  boundaries > 2
}

fn ring_path(points: [Point]) -> Text {
  "M"
    + points
      .map(point => "{(point.x * scale).to_fixed(1)} {(point.y * scale).to_fixed(1)}")
      .join("L")
    + "Z"
}

// On a slope that's steeper than this many cells to a column, a contact is drawn as dots.
const steepest_join = 4

// A line along the foot of the cells where one deposit rests on another.
fn contact_path(cells: [Cell]) -> Text {
  resting = Set.of(cells.map(cell => (Int(cell.x), Int(cell.y))))
  var path = ""
  for cell in cells {
    path.add("M{(F64(cell.x) + 0.5) * scale} {F64(cell.y + 1) * scale}")
    drops = List.filled_by(2 * steepest_join + 1, at => at - steepest_join)
    drop = drops.filter(it => resting.has((cell.x + 1, cell.y + it))).min_by(it => it.abs())
    path.add(if drop is some(it) { "l{scale} {F64(it) * scale}" } else { "h0" })
  }

  path
}

// A line along a contact, or along every edge of a pair's boundary. It's empty if none is painted.
pub fn stretch_path(survey: Survey, stretch: Stretch) -> Text {
  match stretch {
    :contact(contact) => contact_path(survey.contacts.get(contact) else [])
    :boundary(pair) => {
      feet = [pair.low_over_high(), pair.high_over_low()]
        .flat_map(contact => survey.contacts.get(contact) else [])
        .map(cell => "M{F64(cell.x) * scale} {F64(cell.y + 1) * scale}h{scale}")
      sides = (survey.sides.get(pair) else []).map(
        cell => "M{F64(cell.x + 1) * scale} {F64(cell.y) * scale}v{scale}"
      )
      (feet + sides).join("")
    }
  }
}
