// What the diagram shows: its boxes, its lines, and what becomes of each link. This is the second
// of two stages. It takes the groups and successions of all the deposits, and closes them up round
// those that the user has left out. The order and the dates are still worked out from all of them.
import ./chains { has_chain }
import ./links { Link }
import ./matrix
import ./order { Order, is_later }
import ./sequence { Group, are_together, head_of }
import ./study { Study }
import ./successions { Succession, is_direct, successions_of }
import ./trench { Trench }
import ./wall { Number }

// What remains of a group. Its head is the lowest number that remains.
pub data DiagramBox { key head: Number, members: List<Number>, group: Group }

// Leaving out part of a circle doesn't mend it.
pub fn DiagramBox.is_circular(self) -> Bool { @group.is_circular() }

pub fn DiagramBox.arrows(self) -> List<Link> {
  claim every link: Link {
    result.has(link)
      == (@group.circle.has(link) and @members.has(link.later) and @members.has(link.earlier))
  }

  @group.circle.filter(link => @members.has(link.later) and @members.has(link.earlier))
}

// A line of the diagram, between the heads of two boxes.
pub data Line { later: Number, earlier: Number }

// The lines as links between heads, so that a claim can follow them as a reader would.
pub spec fn as_links(lines: [Line]) -> [Link] {
  claim every link: Link {
    result.has(link)
      == (link.source == :painted and lines.has(Line { later: link.later, earlier: link.earlier }))
  }

  lines
    .filter(line => line.later != line.earlier)
    .map(line => Link { later: line.later, earlier: line.earlier, source: :painted })
}

pub spec fn make_no_circle(lines: [Line]) -> Bool {
  every line in lines { not has_chain(as_links(lines), line.earlier, line.later) }
}

pub type Excerpt {
  pub readonly boxes: List<DiagramBox>,
  pub readonly lines: Set<Line>,
  pub readonly left_out: List<Number>,
}
  // No line ends where a box was.
  claim every line in @lines {
    is_a_head(@boxes, line.later) and is_a_head(@boxes, line.earlier)
  }
  claim make_no_circle(@lines.keys())

pub spec fn is_a_head(boxes: [DiagramBox], number: Number) -> Bool {
  any box in boxes { box.head == number }
}

// The first is a box that's later than the second, and no box comes between them.
pub spec fn is_next_over(links: [Link], boxes: [DiagramBox], upper: Number, lower: Number) -> Bool {
  is_a_head(boxes, upper) and is_later(links, upper, lower) and every box in boxes {
    not (is_later(links, upper, box.head) and is_later(links, box.head, lower))
  }
}

pub spec fn are_lines_between(links: [Link], boxes: [DiagramBox], lines: [Line]) -> Bool {
  every line: Line {
    lines.has(line)
      == (is_a_head(boxes, line.earlier) and is_next_over(links, boxes, line.later, line.earlier))
  }
}

// Each box stands for a group of its own.
pub spec fn are_boxes_of(found: Study, boxes: [DiagramBox]) -> Bool {
  boxes.all_distinct(box => box.group.head) and every box in boxes {
    found.groups.has(box.group) and box.group.members.has(box.head)
  }
}

pub fn Excerpt.new(found: Study, record: Trench) -> Excerpt {
  claim every number: Number { result.left_out.has(number) == record.is_left_out(number) }
  claim every at in 1..result.left_out.size { result.left_out[at - 1] < result.left_out[at] }

  // A group has a box if any of it remains. That shows just those, and is headed by the lowest.
  claim are_boxes_of(found, result.boxes)
  claim every group in found.groups {
    every member in group.members {
      record.is_left_out(member)
        or any box in result.boxes { box.group == group and box.members.has(member) }
    }
  }

  claim every box in result.boxes {
    box.members == box.group.members.filter(member => not record.is_left_out(member))
      and box.members.has(box.head)
      and every member in box.members { box.head <= member }
  }

  claim every box in result.boxes {
    if box.group.members.all_distinct(member => member) {
      box.members.all_distinct(member => member)
    }
  }

  claim are_lines_between(found.order.links, result.boxes, result.lines.keys())

  boxes = found.groups.filter_map(group => box_for(group, record))
  lines = lines_between(found, boxes)
  proof matrix.lines_make_no_circle(found.order.links, lines.keys())
  Excerpt {
    lines,
    left_out: record.deposits.keys().filter(number => record.is_left_out(number)).sorted(),
    boxes,
  }
}

fn box_for(group: Group, record: Trench) -> DiagramBox? {
  claim if result is some(box) and group.members.all_distinct(member => member) {
    box.members.all_distinct(member => member)
  }

  members = group.members.filter(number => not record.is_left_out(number))
  DiagramBox { head: try members.min(), members, group }
}

fn lines_between(found: Study, boxes: [DiagramBox]) -> Set<Line> {
  proved require are_boxes_of(found, boxes)
  claim are_lines_between(found.order.links, boxes, result.keys())

  spec links = found.order.links
  whole = successions_of(found.order).keys()
  lines = whole.flat_map(succession => lines_for(found, boxes, succession))
  prove every succession in whole {
    every it in lines_for(found, boxes, succession) { lines.has(it) }
  }

  prove every line in lines {
    is_a_head(boxes, line.earlier) and is_next_over(links, boxes, line.later, line.earlier)
  }

  prove every upper in boxes {
    every lower in boxes {
      if is_next_over(links, boxes, upper.head, lower.head) {
        lines.has(Line { later: upper.head, earlier: lower.head })
      }
    }
  } by {
    successions.arrives_by_a_succession(found.order, whole, upper.head, lower.head)
    if is_next_over(links, boxes, upper.head, lower.head) {
      prove any succession in whole {
        lines_for(found, boxes, succession).has(Line { later: upper.head, earlier: lower.head })
      }
    }
  }

  Set.of(lines)
}

// A succession is one line if both its groups have boxes. If only the earlier has, that's joined to
// the nearest boxes over it, since it would otherwise seem to have no order with them.
fn lines_for(found: Study, boxes: [DiagramBox], succession: Succession) -> List<Line> {
  proved require are_boxes_of(found, boxes) and is_direct(found.order, succession)

  spec links = found.order.links
  claim every it in result {
    is_a_head(boxes, it.earlier) and is_next_over(links, boxes, it.later, it.earlier)
  }

  claim every lower in boxes {
    every upper in boxes {
      if lower.group.head == succession.earlier
          and has_chain(links, upper.head, succession.later)
          and is_next_over(links, boxes, upper.head, lower.head) {
        result.has(Line { later: upper.head, earlier: lower.head })
      }
    }
  }

  earlier = boxes.first_where(box => box.group.head == succession.earlier)?.head else return []
  proof sequence.stands_for(links, earlier, succession.earlier)
  if boxes.first_where(box => box.group.head == succession.later)?.head is some(later) {
    proof sequence.stands_for(links, later, succession.later)
    prove every box in boxes {
      if are_together(links, box.head, later) { box.head == later }
    } by {
      sequence.heads_tell_groups_apart(found.order, box.head, later)
    }

    return [Line { later, earlier }]
  }

  nearest_over(found.order, boxes, earlier).map(later => Line { later, earlier })
}

// The heads of the boxes that are later than a deposit, with no other box between.
fn nearest_over(order: Order, boxes: [DiagramBox], number: Number) -> List<Number> {
  claim every it: Number {
    result.has(it) == is_next_over(order.links, boxes, it, number)
  }

  proof chains.all_join(order.links)
  var nearest = List<Number>()
  for at, box in boxes {
    invariant every it in nearest {
      is_a_head(boxes, it)
        and is_later(order.links, it, number)
        and every other in nearest { not is_later(order.links, it, other) }
    }

    invariant every it in boxes[..at] {
      if is_later(order.links, it.head, number) {
        any other in nearest { it.head == other or is_later(order.links, it.head, other) }
      }
    }

    if order.standing(box.head, number) != :later { continue }
    if nearest.any(other => order.standing(box.head, other) == :later) { continue }
    nearest.retain(other => order.standing(other, box.head) != :later)
    nearest.push(box.head)
  }

  nearest
}

// What becomes of a link in the diagram, as Contacts tells it.
pub type Fate = drawn | implied(through: Number) | circular | left_out

pub fn Excerpt.fate_of(self, order: Order, link: Link) -> Fate {
  spec leads_back = has_chain(order.links, link.earlier, link.later)
  claim (result is :circular) == leads_back
  claim (result is :left_out)
    == (not leads_back and (@left_out.has(link.later) or @left_out.has(link.earlier)))
  claim if result is :implied(middle) {
    not @left_out.has(middle)
      and is_later(order.links, link.later, middle)
      and is_later(order.links, middle, link.earlier)
  }

  if order.reaches(link.earlier, link.later) { return :circular }
  if @left_out.has(link.later) or @left_out.has(link.earlier) { return :left_out }
  if order.between(link, left_out: @left_out) is some(middle) { :implied(middle) } else { :drawn }
}

// The deposits that are left out, but are in a circle.
pub fn Excerpt.missing_from_circles(self, found: Study) -> List<Number> {
  claim result == @left_out.filter(number => any group in found.groups {
    not group.circle.is_empty() and group.members.has(number)
  })

  @left_out.filter(number => found.is_circular(number))
}

// The deposits that are left out, but have either sample of a conflict.
pub fn Excerpt.missing_from_conflicts(self, found: Study) -> List<Number> {
  claim result == @left_out.filter(number => any it in found.conflicts {
    it.older.deposit == number or it.younger.deposit == number
  })

  @left_out.filter(
    number => found.conflicts.any(it => it.older.deposit == number or it.younger.deposit == number)
  )
}

// Of the links between deposits that are in the diagram, just those that are called drawn have a
// line.
pub proof fn drawn_links_have_lines(
  found: Study,
  record: Trench,
  link: Link,
  upper: DiagramBox,
  lower: DiagramBox,
) {
  require found.order.links.has(link)
  require Excerpt(found, record).boxes.has(upper) and upper.members.has(link.later)
  require Excerpt(found, record).boxes.has(lower) and lower.members.has(link.earlier)

  spec shown = Excerpt(found, record)
  claim (shown.fate_of(found.order, link) is :drawn)
    == shown.lines.has(Line { later: upper.head, earlier: lower.head })

  spec links = found.order.links
  chains.has_empty_chain(links, link.later)
  chains.extends(links, link.later, link)
  heads_stand_for_members(found, record, upper, link.later)
  heads_stand_for_members(found, record, lower, link.earlier)
  prove not shown.left_out.has(link.later) and not shown.left_out.has(link.earlier)
  prove every box in shown.boxes { not shown.left_out.has(box.head) }
  if shown.fate_of(found.order, link) is :implied(middle) {
    chains.leaves_by_a_link(links, middle, link.earlier)
    prove any box in shown.boxes { box.members.has(middle) }
    prove every box in shown.boxes {
      if box.members.has(middle) {
        is_later(links, upper.head, box.head) and is_later(links, box.head, lower.head)
      }
    } by {
      if box.members.has(middle) { heads_stand_for_members(found, record, box, middle) }
    }
  } else if shown.fate_of(found.order, link) is :drawn {
    prove is_next_over(links, shown.boxes, upper.head, lower.head)
  }
}

// A box's head has chains to and from the same deposits as each of its members.
pub proof fn heads_stand_for_members(
  found: Study,
  record: Trench,
  box: DiagramBox,
  member: Number,
) {
  require Excerpt(found, record).boxes.has(box) and box.members.has(member)

  spec links = found.order.links
  claim every other: Number {
    has_chain(links, member, other) == has_chain(links, box.head, other)
      and has_chain(links, other, member) == has_chain(links, other, box.head)
  }

  prove found.groups.has(box.group) and box.group.members.has(member)
  sequence.heads_tell_groups_apart(found.order, member, box.head)
  sequence.stands_for(links, member, box.head)
}
