import random
import ../examples
import ../rules/sketches { sketch }

test "every patch of the example is labeled, inside itself and clear of the pins" {
  record = examples.mill_lane()
  pins = record.samples.values().map(sample => sample.place)
  placed = place_labels(record.wall, pins)
  expect placed.all(it => record.wall.at(it.place.x, it.place.y) == it.number)
  expect not placed.any(it => is_near_a_pin(pins, it.place))
  expect Set.of(placed.map(it => it.number)).size == 14
}

test "a speck is labeled only if its deposit has nothing larger" {
  expect place_labels(sketch(["1.111.2"]), []).map(it => (it.number, it.place.x))
    == [(1, 3), (2, 6)]
}

// Thin floors and small blocks, with numbers of every length, all in one corner to crowd them.
fn crowded_wall(seed: Int) -> (Wall, List<Cell>) {
  var rng = random.new(seed), painted = Wall()
  for count in 1..=2 + rng.below(14) {
    number = Number.of(count + [0, 20, 300, 4000][rng.below(4)])
    (left, top) = (rng.below(20), rng.below(14))
    (across, down) = if rng.below(2) == 0 { (60, 2) } else { (8, 8) }
    (right, bottom) = (left + rng.below(across), top + rng.below(down))
    for y in top..=bottom {
      for x in left..=right { painted.paint(Cell { x, y }, number) }
    }
  }

  (painted, List.filled_by(rng.below(4), _ => Cell { x: rng.below(60), y: rng.below(20) }))
}

// A label is 21 high, and 13 wide with 8 more for each digit. Its outline adds 1, and a cell is 6.
fn would_touch(one: Label, other: Label) -> Bool {
  digits = "{one.number}{other.number}".size
  6 * (one.place.x - other.place.x).abs() <= 14 + 4 * digits
    and 6 * (one.place.y - other.place.y).abs() <= 22
}

test "a number is on its deposit, and by a pin or on another number only for want of room" (
  seed: u32,
) {
  (painted, pins) = crowded_wall(seed)
  (placed, all_patches) = (place_labels(painted, pins), patches(painted))
  expect Set.of(placed.map(it => it.number)) == Set.of(all_patches.map(it => it.number))
  for label in placed {
    expect painted.under(label.place) == label.number
    others = placed.filter(it => it != label)
    clear = all_patches
      .filter(it => it.cells.has(label.place))[0].cells
      .filter(place => not others.any(it => would_touch(it, Label { ..label, place })))
    expect clear.has(label.place) or clear.is_empty()
    expect not is_near_a_pin(pins, label.place) or clear.all(it => is_near_a_pin(pins, it))
  }
}
