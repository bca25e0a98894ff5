import random
import ../examples
import ../rules/sketches { sketch }

test "every patch of the example is labeled, inside itself and clear of the pins" {
  record = examples.mill_lane()
  pins = record.samples.values().map(sample => sample.place)
  placed = place_labels(record.wall, pins)
  expect placed.all(it => record.wall.at(it.place.x, it.place.y) == it.number)
  expect not placed.any(it => is_near_a_pin(pins, it.place))
  expect Set.of(placed.map(it => it.number)).size == 14
}

test "a speck is labeled only if its deposit has nothing larger" {
  expect place_labels(sketch(["1.111..2"]), []).map(it => (it.number, it.place.x))
    == [(1, 3), (2, 7)]
}

// Thin floors and small blocks, with numbers of every length, all in one corner to crowd them.
fn crowded_wall(seed: Int) -> (Wall, List<Cell>) {
  var rng = random.new(seed), painted = Wall()
  for count in 1..=2 + rng.below(14) {
    number = Number.of(count + [0, 20, 300, 4000][rng.below(4)])
    (left, top) = (rng.below(20), rng.below(14))
    (across, down) = if rng.below(2) == 0 { (60, 2) } else { (8, 8) }
    (right, bottom) = (left + rng.below(across), top + rng.below(down))
    for y in top..=bottom {
      for x in left..=right { painted.paint(Cell { x, y }, number) }
    }
  }

  (painted, List.filled_by(rng.below(4), _ => Cell { x: rng.below(60), y: rng.below(20) }))
}

// A label is 21 high, and 13 wide with 8 more for each digit. Its outline adds 1, and a cell is 6.
fn would_touch(one: (Number, Cell), other: (Number, Cell), percent: Int) -> Bool {
  digits = "{one.0}{other.0}".size
  600 * (one.1.x - other.1.x).abs() <= percent * (14 + 4 * digits)
    and 600 * (one.1.y - other.1.y).abs() <= percent * 22
}

test "a number is on its deposit, and by a pin or on another number only for want of room" (
  seed: u32,
  is_enlarged: Bool,
) {
  (painted, pins) = crowded_wall(seed)
  (all_patches, percent) = (patches(painted), if is_enlarged { 170 } else { 100 })
  placed = place_labels(painted, pins)
    .map(it => (it.number, if is_enlarged { it.enlarged_place } else { it.place }))
  expect Set.of(placed.map(it => it.0)) == Set.of(all_patches.map(it => it.number))
  for (number, place) in placed {
    expect painted.under(place) == number
    others = placed.filter(it => it != (number, place))
    cells = all_patches.filter(it => it.cells.has(place))[0].cells
    clear = cells.filter(cell => not others.any(it => would_touch(it, (number, cell), percent)))
    expect clear.has(place) or clear.is_empty()
    expect not is_near_a_pin(pins, place) or clear.all(it => is_near_a_pin(pins, it))
  }
}
