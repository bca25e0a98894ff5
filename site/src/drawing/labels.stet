// Chooses where each patch of a deposit has its number written.
import ../rules/wall { Cell, Number, Wall, columns, rows }

pub data Label { number: Number, place: Cell }

// A label with this many cells clear all round it has all the room that it needs.
const enough_room = 4

// Each deposit's largest patch gets a label, and so does any other that isn't a mere speck.
const smallest_patch = 16

// A label goes where its patch is thick, near the middle, and away from the pins.
pub fn place_labels(painted: Wall, pins: [Cell]) -> List<Label> {
  var placed = List<Label>()
  for patch in patches(painted).sorted_by(patch => -patch.cells.size) {
    if patch.cells.size < smallest_patch and placed.any(it => it.number == patch.number) {
      continue
    }

    middle_x = patch.cells.sum(cell => Int(cell.x)) / patch.cells.size
    middle_y = patch.cells.sum(cell => Int(cell.y)) / patch.cells.size
    best = patch.cells.min_by(
      cell => (
        is_near_a_pin(pins, cell),
        -room_at(painted, cell),
        (cell.x - middle_x).abs() + (cell.y - middle_y).abs(),
      )
    )
    if best is some(place) { placed.push(Label { number: patch.number, place }) }
  }

  placed
}

// A pin's head stands above the cell that it points to.
fn is_near_a_pin(pins: [Cell], cell: Cell) -> Bool {
  pins.any(pin => (pin.x - cell.x).abs() < 8 and -8 < cell.y - pin.y < 4)
}

fn room_at(painted: Wall, cell: Cell) -> Int {
  (x, y, own) = (cell.x, cell.y, painted.at(cell.x, cell.y))
  for reach in 1..=enough_room {
    is_clear = painted.at(x, y - reach) == own
      and painted.at(x, y + reach) == own
      and painted.at(x - reach, y) == own
      and painted.at(x + reach, y) == own
      and painted.at(x + reach, y + reach - 1) == own
      and painted.at(x - reach, y + reach - 1) == own
    if not is_clear { return reach - 1 }
  }

  enough_room
}

data Patch { number: Number, cells: List<Cell> }

fn patches(painted: Wall) -> List<Patch> {
  var found = List<Patch>(), is_seen = List.filled(columns * rows, false)
  for y in 0..rows {
    for x in 0..columns {
      number = painted.at(x, y) else continue
      start = Cell { x, y }
      if not is_seen[start.index()] {
        found.push(Patch { number, cells: flood(painted, start, edit is_seen) })
      }
    }
  }

  found
}

fn flood(painted: Wall, start: Cell, edit is_seen: List<Bool>) -> List<Cell> {
  own = painted.at(start.x, start.y)
  var cells: List<Cell> = [start], next = 0
  is_seen[start.index()] = true
  while next < cells.size {
    (x, y) = (Int(cells[next].x), Int(cells[next].y))
    next += 1
    for (to_x, to_y) in [(x - 1, y), (x + 1, y), (x, y - 1), (x, y + 1)] {
      if painted.at(to_x, to_y) != own { continue }
      neighbor = Cell { x: to_x, y: to_y }
      if not is_seen[neighbor.index()] { cells.push(neighbor) }
      is_seen[neighbor.index()] = true
    }
  }

  cells
}
