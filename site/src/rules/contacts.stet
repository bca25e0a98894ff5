// Reads from the painted wall which deposits lie directly over which.
import fields
import json { Json }
import ./wall { Cell, Number, Wall, columns, rows }

pub data Contact { upper: Number, lower: Number } where upper != lower
pub Contact is Json
pub Contact is fields.Fields

// Deposits that only touch side by side, or at a corner, have no contact.
pub spec fn is_seen_at(wall: Wall, contact: Contact, x: Int, y: Int) -> Bool {
  wall.at(x, y) == contact.upper and wall.at(x, y + 1) == contact.lower
}

pub spec fn is_painted(wall: Wall, contact: Contact) -> Bool {
  any x in 0..columns {
    any y in 0..rows { is_seen_at(wall, contact, x, y) }
  }
}

// Just the contacts on the wall have been found, with each of their cells once, up to a place in
// reading order.
spec fn is_read_up_to(wall: Wall, found: Map<Contact, List<Cell>>, column: Int, row: Int) -> Bool {
  (every contact, cells in found {
    is_painted(wall, contact)
      and cells.all_distinct(cell => cell)
      and every cell in cells { (cell.y, cell.x) < (row, column) }
  })
    and every contact: Contact {
      every x in 0..columns {
        every y in 0..rows {
          if (y, x) < (row, column) and is_seen_at(wall, contact, x, y) {
            found.get(contact) is some(cells) and cells.has(Cell { x, y })
          }
        }
      }
    }
}

// Finds every contact, however short, with the cells of its upper deposit that rest on the lower.
pub fn find_contacts(wall: Wall) -> Map<Contact, List<Cell>> {
  claim every contact: Contact { result.has(contact) == is_painted(wall, contact) }
  claim every contact, cells in result {
    every cell in cells { is_seen_at(wall, contact, cell.x, cell.y) }
  }

  // No stretch of a contact is missed or repeated, so all of it can be marked and measured.
  claim is_read_up_to(wall, result, 0, rows)

  var found = Map<Contact, List<Cell>>()
  for y in 0..rows {
    for x in 0..columns {
      invariant is_read_up_to(wall, found, x, y)

      upper = wall.at(x, y) else continue
      lower = wall.at(x, y + 1) else continue
      if upper != lower {
        found.get_or_insert(Contact { upper, lower }, []).push(Cell { x, y })
      }
    }
  }

  found
}
