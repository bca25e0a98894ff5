// Proofs that someone who follows just the lines that the diagram is given reads the true order,
// whatever is left out of it. None of this file runs.
import ./chains { Steps, has_chain, leads_within, one_fewer }
import ./excerpt { DiagramBox, Excerpt, are_lines_between, is_a_head }
import ./links { Link }
import ./omission { all_numbers, span }
import ./order { Order, is_implied, is_later }
import ./sequence { Line, are_lines_of, as_links, head_of, line_for, make_no_circle }
import ./study { Study }
import ./trench { Trench }
import ./wall { Number }

// Lines lead down from one box to another exactly when links lead from a deposit in the first to
// a deposit in the second, even if that's by way of deposits that are left out.
pub proof fn lines_give_the_order(
  found: Study,
  record: Trench,
  upper: DiagramBox,
  lower: DiagramBox,
  from: Number,
  to: Number,
) {
  require Excerpt(found, record).boxes.has(upper) and upper.members.has(from)
  require Excerpt(found, record).boxes.has(lower) and lower.members.has(to)

  spec shown = Excerpt(found, record)
  claim has_chain(as_links(shown.lines.keys()), upper.head, lower.head)
    == has_chain(found.order.links, from, to)

  spec links = found.order.links
  excerpt.heads_stand_for_members(found, record, upper, from)
  excerpt.heads_stand_for_members(found, record, lower, to)
  sequence.heads_tell_groups_apart(found.order, upper.head, lower.head)
  chains.shortcuts_add_no_chain(as_links(shown.lines.keys()), links, upper.head, lower.head)
  chains.has_empty_chain(as_links(shown.lines.keys()), upper.head)
  if is_later(links, upper.head, lower.head) {
    descend(links, shown.boxes, shown.lines.keys(), upper.head, lower.head)
  }
}

// Two boxes have a line, or else a box between them, to and from which the span is smaller.
proof fn descend(links: [Link], boxes: [DiagramBox], lines: [Line], from: Number, to: Number) {
  require are_lines_between(links, boxes, lines)
  require is_a_head(boxes, from) and is_a_head(boxes, to) and is_later(links, from, to)
  claim has_chain(as_links(lines), from, to)
  decreases span(links, from, to, all_numbers)

  if lines.has(Line { later: from, earlier: to }) {
    chains.extends(as_links(lines), from, Link { later: from, earlier: to, source: :painted })
    return
  }

  prove every box in boxes {
    if is_later(links, from, box.head) and is_later(links, box.head, to) {
      has_chain(as_links(lines), from, to)
    }
  } by {
    omission.span_shrinks(links, from, to, from, box.head, all_numbers)
    omission.span_shrinks(links, from, to, box.head, to, all_numbers)
    descend(links, boxes, lines, from, box.head)
    descend(links, boxes, lines, box.head, to)
    chains.joins(as_links(lines), from, box.head, to)
  }
}

pub proof fn lines_make_no_circle(links: [Link], lines: [Line]) {
  require every line in lines { is_later(links, line.later, line.earlier) }
  claim make_no_circle(lines)

  prove every line in lines { not has_chain(as_links(lines), line.earlier, line.later) } by {
    chains.shortcuts_add_no_chain(as_links(lines), links, line.earlier, line.later)
  }
}

// The other lines never lead from one end of a line to the other.
pub proof fn no_line_can_be_spared(found: Study, record: Trench, line: Line) {
  require Excerpt(found, record).lines.has(line)

  spec shown = Excerpt(found, record)
  spec others = as_links(shown.lines.keys().filter(other => other != line))
  claim not has_chain(others, line.later, line.earlier)

  spec links = found.order.links
  prove every it in others { has_chain(links, it.later, it.earlier) } by {
    prove shown.lines.has(Line { later: it.later, earlier: it.earlier })
  }

  prove every last in others {
    if last.earlier == line.earlier { not has_chain(others, line.later, last.later) }
  } by {
    prove shown.lines.has(Line { later: last.later, earlier: last.earlier })
    prove is_a_head(shown.boxes, last.later) and is_a_head(shown.boxes, line.later)
    chains.shortcuts_add_no_chain(others, links, line.later, last.later)
    sequence.heads_tell_groups_apart(found.order, line.later, last.later)
    prove not (is_later(links, line.later, last.later)
      and is_later(links, last.later, line.earlier))
  }
}

// In the whole sequence, a chain down to another group comes into it by one of the lines.
pub proof fn arrives_by_a_line(order: Order, lines: [Line], from: Number, to: Number) {
  require are_lines_of(order, lines)
  claim if is_later(order.links, from, to) {
    any line in lines {
      line.earlier == head_of(order, to) and has_chain(order.links, from, line.later)
    }
  }

  start = head_of(order, from)
  lines_lose_no_order(order, lines, from, to)
  prove every last in as_links(lines) {
    if has_chain(as_links(lines), start, last.later) { has_chain(order.links, from, last.later) }
  } by {
    chains.shortcuts_add_no_chain(as_links(lines), order.links, start, last.later)
    chains.joins(order.links, from, start, last.later)
  }
}

proof fn lines_lose_no_order(order: Order, lines: [Line], from: Number, to: Number) {
  require are_lines_of(order, lines)

  spec is_drawn = has_chain(as_links(lines), head_of(order, from), head_of(order, to))
  claim if has_chain(order.links, from, to) { is_drawn }

  spec kept = order.links.filter(link => not is_implied(order.links, link))
  omission.omitting_loses_no_order(order.links, kept, from, to)
  prove every steps: Steps {
    if leads_within(kept, from, to, steps) { is_drawn }
  } by {
    follow(order, lines, kept, from, to, steps)
  }
}

// Each link that's kept either stays inside a box, or has a line.
proof fn follow(order: Order, lines: [Line], kept: [Link], from: Number, to: Number, steps: Steps) {
  require are_lines_of(order, lines) and leads_within(kept, from, to, steps)
  require every link in kept { order.links.has(link) and not is_implied(order.links, link) }
  claim has_chain(as_links(lines), head_of(order, from), head_of(order, to))
  decreases max(steps.count, 0)

  if from == to { return }

  prove every last in kept {
    if last.earlier == to and leads_within(kept, from, last.later, one_fewer(steps)) {
      has_chain(as_links(lines), head_of(order, from), head_of(order, to))
    }
  } by {
    follow(order, lines, kept, from, last.later, one_fewer(steps))
    chains.has_empty_chain(order.links, last.later)
    sequence.heads_tell_groups_apart(order, last.later, to)
    if not has_chain(order.links, to, last.later) {
      line = line_for(order, last)

      // The link leaves its box and isn't implied, so it's drawn.
      prove lines.has(line)
      drawn = Link { later: line.later, earlier: line.earlier, source: :painted }
      chains.extends(as_links(lines), head_of(order, from), drawn)
    }
  }
}
