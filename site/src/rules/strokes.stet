// Which cells each painting tool covers, given the path that the pointer took.
import ./wall { Cell, Number, Wall, columns, rows }

// A place on the wall, measured in cells. It may be off the edge.
pub data Point { x: F64, y: F64 }

pub type Shape = layer | outline | block | brush(radius: F64)

pub fn Point.cell(self) -> Cell { Cell { x: whole(@x, columns), y: whole(@y, rows) } }

pub fn middle(cell: Cell) -> Point { Point { x: F64(cell.x) + 0.5, y: F64(cell.y) + 0.5 } }

fn whole(position: F64, count: Int) -> Int { position.floor().to_int_clamped(0, count - 1) }

pub fn covered_cells(painted: Wall, shape: Shape, path: [Point]) -> List<Cell> {
  first = path.first() else return []
  match shape {
    :layer => layer_under(painted, path)
    :outline => inside(path)
    :block => box_between(first, path[path.size - 1])
    :brush(radius) => brushed(path, radius)
  }
}

// A layer reaches from its line down to the next boundary. It only takes the place of what most of
// the line runs through, so it passes by a wall or a pit, and can divide a deposit in two.
fn layer_under(painted: Wall, path: [Point]) -> List<Cell> {
  tops = surface(path)
  ground = commonest(tops.map(top => painted.at(top.x, top.y)))
  var cells = List<Cell>()
  for top in tops {
    for y in top.y..rows {
      if painted.at(top.x, y) != ground { break }
      cells.push(Cell { x: top.x, y })
    }
  }

  cells
}

fn commonest(paints: [Number?]) -> Number? {
  try paints.max_by(paint => paints.count(other => other == paint))
}

// It's hard to begin a stroke on the very edge, so a line that comes this close is carried to it.
const edge_reach = 4

// The highest cell that the path visits in each column. A line that's over the wall counts as being
// along its top, but one that's beside it or under it has nothing to fill.
fn surface(path: [Point]) -> List<Cell> {
  var tops = Map<Int, Cell>()
  for point in filled_in(path) {
    if point.x < 0.0 or point.x >= F64(columns) or point.y >= F64(rows) { continue }
    cell = point.cell()
    if cell.y < (tops.get(cell.x)?.y else rows) { tops[cell.x] = cell }
  }

  if tops.is_empty() { return [] }
  var line = tops.values().sorted_by(cell => cell.x)
  (left, right) = (line[0], line[line.size - 1])
  if left.x <= edge_reach {
    for x in 0..left.x { line.push(Cell { x, y: left.y }) }
  }

  if right.x >= columns - 1 - edge_reach {
    for x in right.x + 1..columns { line.push(Cell { x, y: right.y }) }
  }

  line
}

// Adds points until none is more than half a cell from the last, since a fast pointer skips cells.
fn filled_in(path: [Point]) -> List<Point> {
  var points: List<Point> = [path[0]]
  for at in 1..path.size {
    (from, to) = (path[at - 1], path[at])
    count = (2.0 * distance(from, to)).ceil().to_int_clamped(1, 4 * columns)
    for step in 1..=count {
      part = F64(step) / F64(count)
      points.push(Point { x: from.x + (to.x - from.x) * part, y: from.y + (to.y - from.y) * part })
    }
  }

  points
}

pub fn distance(from: Point, to: Point) -> F64 { (to.x - from.x).hypot(to.y - from.y) }

// The cells whose middles the path goes round, once or more, when its ends are joined.
fn inside(path: [Point]) -> List<Cell> {
  var cells = List<Cell>()
  for y in 0..rows {
    crossings = crossings_at(path, F64(y) + 0.5)
    if crossings.is_empty() { continue }
    for x in 0..columns {
      turns = crossings.sum(it => if it.x < F64(x) + 0.5 { it.direction } else { 0 })
      if turns != 0 { cells.push(Cell { x, y }) }
    }
  }

  cells
}

// `direction` is 1 where the path is going down, and -1 where it's going up.
data Crossing { x: F64, direction: Int }

fn crossings_at(path: [Point], level: F64) -> List<Crossing> {
  var crossings = List<Crossing>()
  for at, from in path {
    to = path[(at + 1) % path.size]
    if (from.y <= level) != (to.y <= level) {
      x = from.x + (to.x - from.x) * (level - from.y) / (to.y - from.y)
      crossings.push(Crossing { x, direction: if from.y < to.y { 1 } else { -1 } })
    }
  }

  crossings
}

fn box_between(corner: Point, opposite: Point) -> List<Cell> {
  if misses(corner.x, opposite.x, columns) or misses(corner.y, opposite.y, rows) { return [] }
  (one, other) = (corner.cell(), opposite.cell())
  var cells = List<Cell>()
  for y in min(one.y, other.y)..=max(one.y, other.y) {
    for x in min(one.x, other.x)..=max(one.x, other.x) { cells.push(Cell { x, y }) }
  }

  cells
}

// Whether two positions are both beyond the same edge of the wall.
fn misses(one: F64, other: F64, count: Int) -> Bool {
  max(one, other) < 0.0 or min(one, other) >= F64(count)
}

fn brushed(path: [Point], radius: F64) -> List<Cell> {
  var is_covered = List.filled(columns * rows, false), cells = List<Cell>()
  for point in filled_in(path) {
    corner = Point { x: point.x - radius, y: point.y - radius }
    for cell in box_between(corner, Point { x: point.x + radius, y: point.y + radius }) {
      if not is_covered[cell.index()] and distance(middle(cell), point) <= radius {
        is_covered[cell.index()] = true
        cells.push(cell)
      }
    }
  }

  cells
}
