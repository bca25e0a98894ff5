// Reads from the painted wall which deposits touch, over, under or at the side, and for how long.
import ./contacts { Contact, find_contacts, is_painted }
import ./wall { Cell, Number, Wall, columns, rows }

// Two deposits, with nothing said about which is the later.
pub data Pair { low: Number, high: Number } where low < high

pub fn pair_of(one: Number, other: Number) -> Pair {
  require one != other
  claim (result.low, result.high) == (one, other) or (result.low, result.high) == (other, one)

  Pair { low: min(one, other), high: max(one, other) }
}

pub fn Pair.has(self, number: Number) -> Bool { @low == number or @high == number }

// The two ways in which one of a pair could lie over the other.
pub fn Pair.low_over_high(self) -> Contact { Contact { upper: @low, lower: @high } }

pub fn Pair.high_over_low(self) -> Contact { Contact { upper: @high, lower: @low } }

// Whether the pair meets along a cell's right edge.
pub spec fn is_side_at(wall: Wall, pair: Pair, x: Int, y: Int) -> Bool {
  (wall.at(x, y) == pair.low and wall.at(x + 1, y) == pair.high)
    or (wall.at(x, y) == pair.high and wall.at(x + 1, y) == pair.low)
}

spec fn meet_at_the_side(wall: Wall, pair: Pair) -> Bool {
  any x in 0..columns {
    any y in 0..rows { is_side_at(wall, pair, x, y) }
  }
}

// Deposits that meet only at a corner don't touch.
pub spec fn do_touch(wall: Wall, pair: Pair) -> Bool {
  is_painted(wall, pair.low_over_high())
    or is_painted(wall, pair.high_over_low())
    or meet_at_the_side(wall, pair)
}

// Just the sides on the wall have been found, with each of their cells once, up to a place in
// reading order.
spec fn is_read_up_to(wall: Wall, found: Map<Pair, List<Cell>>, column: Int, row: Int) -> Bool {
  (every pair, cells in found {
    meet_at_the_side(wall, pair)
      and cells.all_distinct(cell => cell)
      and every cell in cells { (cell.y, cell.x) < (row, column) }
  })
    and every pair: Pair {
      every x in 0..columns {
        every y in 0..rows {
          if (y, x) < (row, column) and is_side_at(wall, pair, x, y) {
            found.get(pair) is some(cells) and cells.has(Cell { x, y })
          }
        }
      }
    }
}

// Finds every pair that meets at the side, with the cells to the left of where it does.
pub fn find_sides(wall: Wall) -> Map<Pair, List<Cell>> {
  claim every pair: Pair { result.has(pair) == meet_at_the_side(wall, pair) }

  // Each edge is there just once, so counting the cells gives the true length.
  claim every pair, cells in result {
    every cell in cells { is_side_at(wall, pair, cell.x, cell.y) }
  }

  claim is_read_up_to(wall, result, 0, rows)

  var found = Map<Pair, List<Cell>>()
  for y in 0..rows {
    for x in 0..columns {
      invariant is_read_up_to(wall, found, x, y)

      left = wall.at(x, y) else continue
      right = wall.at(x + 1, y) else continue
      if left != right {
        found.get_or_insert(pair_of(left, right), []).push(Cell { x, y })
      }
    }
  }

  found
}

// Every edge at which one deposit's cell meets another's.
pub data Survey { contacts: Map<Contact, List<Cell>>, sides: Map<Pair, List<Cell>> }

pub fn survey_of(wall: Wall) -> Survey {
  claim result.contacts == find_contacts(wall) and result.sides == find_sides(wall)
  claim every contact: Contact { result.contacts.has(contact) == is_painted(wall, contact) }
  claim every pair: Pair { result.touches(pair) == do_touch(wall, pair) }

  Survey { contacts: find_contacts(wall), sides: find_sides(wall) }
}

pub fn Survey.has_contact(self, pair: Pair) -> Bool {
  @contacts.has(pair.low_over_high()) or @contacts.has(pair.high_over_low())
}

pub fn Survey.touches(self, pair: Pair) -> Bool { @has_contact(pair) or @sides.has(pair) }

pub fn Survey.pairs(self) -> List<Pair> {
  claim every pair: Pair { result.has(pair) == @touches(pair) }
  claim result.all_distinct(pair => pair)

  Set.of(@contacts.keys().map(it => pair_of(it.upper, it.lower)) + @sides.keys()).keys()
}

pub fn Survey.edges_over(self, contact: Contact) -> Size { @contacts.get(contact)?.size else 0 }

pub fn Survey.edges_beside(self, pair: Pair) -> Size { @sides.get(pair)?.size else 0 }

// What a row of evidence stands for on the wall: one contact, or all of a pair's boundary.
pub type Stretch = contact(Contact) | boundary(Pair)

pub fn Stretch.pair(self) -> Pair {
  match self {
    :contact(contact) => pair_of(contact.upper, contact.lower)
    :boundary(pair) => pair
  }
}

pub fn Survey.edges_along(self, stretch: Stretch) -> Int {
  match stretch {
    :contact(contact) => @edges_over(contact)
    :boundary(pair) =>
      @edges_over(pair.low_over_high()) + @edges_over(pair.high_over_low()) + @edges_beside(pair)
  }
}

// Whether a contact's upper deposit lies over the lower for longer than they meet at the side.
pub fn Survey.caps(self, contact: Contact) -> Bool {
  @edges_over(contact) > @edges_beside(pair_of(contact.upper, contact.lower))
}
