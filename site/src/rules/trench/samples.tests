// Follows samples through random runs of changes, beside a plain model in which each is a bag with
// a deposit's number on it.
import ../sketches { recorded, sample }
import ../study { Study }

// These are a cell of the top row, a deposit or a sample.
type Small = Int where 1 <= it <= 3

type Deed =
  | add(Small)
  | paint(Small, Small)
  | erase(Small)
  | pin(Small, Small)
  | drag(Small, Small)
  | renumber(Small, Small)
  | remove(Small)
  | reopen

// Where a sample's pin is, and the number on its bag. A 0 is bare wall, or no deposit.
data Bag { x: Int, number: Int }

test "samples keep to a plain model of their bags, whatever is done" (deeds: List<Deed>) {
  var record = recorded([".12."]), row = [0, 1, 2, 0], bags = Map<Int, Bag>()
  for deed in deeds {
    known = record.deposits.keys()
    match deed {
      :add(number) => record.put_deposit(number, Deposit { kind: :pit, material: :ash })
      :paint(x, number) => {
        record.paint([Cell { x, y: 0 }], number)
        if not known.has(number) { continue }
        row[x] = number
        for _, edit bag in bags {
          if bag == (Bag { x, number: 0 }) { bag.number = number }
        }
      }
      :erase(x) => {
        record.paint([Cell { x, y: 0 }], none)
        row[x] = 0
      }
      :pin(id, x) => {
        record.put_sample(id, Sample { ..sample(x, 0, 1, 2), deposit: Number.of(row[x]) })
        bags[id] = Bag { x, number: row[x] }
      }
      :drag(id, x) => {
        record.drop_pin(id, Cell { x, y: 0 })
        if bags.has(id) { bags[id] = Bag { x, number: row[x] } }
      }
      :renumber(from, to) => {
        record.renumber(from, to)
        if not known.has(to) { relabel(edit row, edit bags, from, to) }
      }
      :remove(number) => {
        record.remove_deposit(number)
        relabel(edit row, edit bags, number, 0)
      }
      :reopen => record = json.decode<Trench>(json.encode(record))
    }
  }

  found = Study(record)
  for id, bag in bags {
    expect (found.find_of(id)?.deposit else 0) == bag.number
    expect found.misplaced.has(id) == (bag.number == 0 or bag.number != row[bag.x])
  }
}

fn relabel(edit row: [Int], edit bags: Map<Int, Bag>, from: Int, to: Int) {
  for edit paint in row {
    if paint == from { paint = to }
  }

  for _, edit bag in bags {
    if bag.number == from { bag.number = to }
  }
}
