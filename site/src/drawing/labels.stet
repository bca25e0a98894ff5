// Chooses where each patch of a deposit has its number written.
import ../rules/wall { Cell, Number, Wall, columns, rows }
import ./outlines { scale }

// Enlarged labels need more room, so they may go elsewhere.
pub data Label { number: Number, place: Cell, enlarged_place: Cell }

// A label with this many cells clear all round it has all the room that it needs.
const enough_room = 4

// Each deposit's largest patch gets a label, and so does any other that isn't a mere speck.
const smallest_patch = 16

// A label's size on the wall, without its outline.
pub const label_height = 21.0
const outline = 1.0

pub fn label_width(number: Number) -> F64 { 13.0 + 8.0 * F64("{number}".size) }

// section.css enlarges the labels of a small wall by this much.
const enlargement = 1.7

pub fn place_labels(painted: Wall, pins: [Cell]) -> List<Label> {
  var labeled = List<Patch>()
  for patch in take patches(painted).sorted_by(patch => -patch.cells.size) {
    if patch.cells.size >= smallest_patch or not labeled.any(it => it.number == patch.number) {
      labeled.push(patch)
    }
  }

  best = labeled.map(
    patch => best_place(painted, pins, patch, patch.cells) else panic("a patch has no cells")
  )
  (usual, enlarged) =
    (spread(painted, pins, labeled, best, 1.0), spread(painted, pins, labeled, best, enlargement))
  List.filled_by(labeled.size, at => Label {
    number: labeled[at].number,
    place: usual[at],
    enlarged_place: enlarged[at],
  })
}

// A label goes where its patch is thick, near the middle, and away from the pins.
fn best_place(painted: Wall, pins: [Cell], patch: Patch, choices: [Cell]) -> Cell? {
  middle_x = patch.cells.sum(cell => Int(cell.x)) / patch.cells.size
  middle_y = patch.cells.sum(cell => Int(cell.y)) / patch.cells.size
  choices.min_by(
    cell => (
      is_near_a_pin(pins, cell),
      -room_at(painted, cell),
      (cell.x - middle_x).abs() + (cell.y - middle_y).abs(),
    )
  )
}

// Moves labels off each other. Each move is to a clear place, and leaves fewer labels that overlap
// or else fewer by a pin, so this comes to an end.
fn spread(
  painted: Wall,
  pins: [Cell],
  labeled: [Patch],
  take places: List<Cell>,
  zoom: F64,
) -> List<Cell> {
  loop {
    var has_moved = false
    for at, patch in labeled {
      was_clear = is_clear(labeled, places, at, places[at], zoom)
      if was_clear and not is_near_a_pin(pins, places[at]) { continue }
      clear = patch.cells.filter(cell => is_clear(labeled, places, at, cell, zoom))
      place = best_place(painted, pins, patch, clear) else continue
      if was_clear and is_near_a_pin(pins, place) { continue }
      places[at] = place
      has_moved = true
    }

    if not has_moved { return places }
  }
}

// Whether one of the labels would touch no other, if it were at this cell.
fn is_clear(labeled: [Patch], places: [Cell], at: Int, cell: Cell, zoom: F64) -> Bool {
  for other, place in places {
    if other != at
        and F64((place.y - cell.y).abs()) * scale <= zoom * (label_height + outline)
        and F64((place.x - cell.x).abs()) * scale
          <= zoom * ((labeled[at].label_width + labeled[other].label_width) / 2.0 + outline) {
      return false
    }
  }

  true
}

// A pin's head stands above the cell that it points to.
fn is_near_a_pin(pins: [Cell], cell: Cell) -> Bool {
  pins.any(pin => (pin.x - cell.x).abs() < 8 and -8 < cell.y - pin.y < 4)
}

fn room_at(painted: Wall, cell: Cell) -> Int {
  (x, y, own) = (cell.x, cell.y, painted.at(cell.x, cell.y))
  for reach in 1..=enough_room {
    is_own = painted.at(x, y - reach) == own
      and painted.at(x, y + reach) == own
      and painted.at(x - reach, y) == own
      and painted.at(x + reach, y) == own
      and painted.at(x + reach, y + reach - 1) == own
      and painted.at(x - reach, y + reach - 1) == own
    if not is_own { return reach - 1 }
  }

  enough_room
}

data Patch { number: Number, label_width: F64, cells: List<Cell> }

fn patches(painted: Wall) -> List<Patch> {
  var found = List<Patch>(), is_seen = List.filled(columns * rows, false)
  for y in 0..rows {
    for x in 0..columns {
      number = painted.at(x, y) else continue
      start = Cell { x, y }
      if not is_seen[start.index()] {
        found.push(Patch {
          number,
          label_width: label_width(number),
          cells: flood(painted, start, edit is_seen),
        })
      }
    }
  }

  found
}

fn flood(painted: Wall, start: Cell, edit is_seen: List<Bool>) -> List<Cell> {
  own = painted.at(start.x, start.y)
  var cells: List<Cell> = [start], next = 0
  is_seen[start.index()] = true
  while next < cells.size {
    (x, y) = (Int(cells[next].x), Int(cells[next].y))
    next += 1
    for (to_x, to_y) in [(x - 1, y), (x + 1, y), (x, y - 1), (x, y + 1)] {
      if painted.at(to_x, to_y) != own { continue }
      neighbor = Cell { x: to_x, y: to_y }
      if not is_seen[neighbor.index()] { cells.push(neighbor) }
      is_seen[neighbor.index()] = true
    }
  }

  cells
}
