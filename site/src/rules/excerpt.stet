// What the diagram shows of the sequence, once the user has left some deposits out of it. The order
// and the dates are still worked out from all of them.
import ./links { Link }
import ./order { Order }
import ./sequence { Group, Line }
import ./study { Study }
import ./trench { Trench }
import ./wall { Number }

// What remains of a group. Its head is the lowest number that remains.
pub data DiagramBox { key head: Number, members: List<Number>, group: Group }

// Leaving out part of a circle doesn't mend it.
pub fn DiagramBox.is_circular(self) -> Bool { not @group.circle.is_empty() }

pub fn DiagramBox.arrows(self) -> List<Link> {
  @group.circle.filter(link => @members.has(link.later) and @members.has(link.earlier))
}

pub type Excerpt {
  pub readonly boxes: List<DiagramBox>,
  pub readonly lines: Set<Line>,
  pub readonly left_out: List<Number>,
}

pub fn Excerpt.new(found: Study, record: Trench) -> Excerpt {
  boxes = found.groups.filter_map(group => box_for(group, record))
  Excerpt {
    lines: lines_between(found, boxes),
    left_out: record.deposits.keys().filter(number => record.is_left_out(number)).sorted(),
    boxes,
  }
}

fn box_for(group: Group, record: Trench) -> DiagramBox? {
  members = group.members.filter(number => not record.is_left_out(number))
  DiagramBox { head: try members.min(), members, group }
}

// A box whose line came down from one that has gone is joined to the nearest that remain over it.
// It would otherwise seem to have no order with them.
fn lines_between(found: Study, boxes: [DiagramBox]) -> Set<Line> {
  heads = Map.of(boxes, box => (box.group.head, box.head))
  var lines = Set<Line>()
  for line in found.lines {
    earlier = heads.get(line.earlier) else continue
    if heads.get(line.later) is some(later) {
      lines.add(Line { later, earlier })
    } else {
      for later in nearest_over(found.order, boxes, earlier) { lines.add(Line { later, earlier }) }
    }
  }

  lines
}

// The heads of the boxes that are later than a deposit, with no other box between.
fn nearest_over(order: Order, boxes: [DiagramBox], number: Number) -> List<Number> {
  var nearest = List<Number>()
  for box in boxes {
    if order.standing(box.head, number) != :later { continue }
    if nearest.any(other => order.standing(box.head, other) == :later) { continue }
    nearest.retain(other => order.standing(other, box.head) != :later)
    nearest.push(box.head)
  }

  nearest
}

// What becomes of a link that was read from the wall.
pub type Fate = drawn | implied(through: Number) | circular | left_out

pub fn Excerpt.fate_of(self, order: Order, link: Link) -> Fate {
  if order.reaches(link.earlier, link.later) { return :circular }
  if @left_out.has(link.later) or @left_out.has(link.earlier) { return :left_out }
  if order.between(link, left_out: @left_out) is some(middle) { :implied(middle) } else { :drawn }
}
