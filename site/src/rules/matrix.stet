// Proofs that someone who follows just the diagram's lines, which are `Excerpt.lines`, reads the
// true order, whatever is left out. None of this file runs.
import ./chains { has_chain }
import ./excerpt {
  DiagramBox, Excerpt, Line, are_lines_between, as_links, is_a_head, make_no_circle,
}
import ./links { Link }
import ./order { is_later }
import ./reduction { all_numbers, span }
import ./sequence
import ./study { Study }
import ./trench { Trench }
import ./wall { Number }

// Lines lead down from one box to another exactly when links lead from a deposit in the first to
// a deposit in the second, even if that's by way of deposits that are left out.
pub proof fn lines_give_the_order(
  found: Study,
  record: Trench,
  upper: DiagramBox,
  lower: DiagramBox,
  from: Number,
  to: Number,
) {
  require Excerpt(found, record).boxes.has(upper) and upper.members.has(from)
  require Excerpt(found, record).boxes.has(lower) and lower.members.has(to)

  spec shown = Excerpt(found, record)
  claim has_chain(as_links(shown.lines.keys()), upper.head, lower.head)
    == has_chain(found.order.links, from, to)

  spec links = found.order.links
  excerpt.heads_stand_for_members(found, record, upper, from)
  excerpt.heads_stand_for_members(found, record, lower, to)
  sequence.heads_tell_groups_apart(found.order, upper.head, lower.head)
  chains.shortcuts_add_no_chain(as_links(shown.lines.keys()), links, upper.head, lower.head)
  chains.has_empty_chain(as_links(shown.lines.keys()), upper.head)
  if is_later(links, upper.head, lower.head) {
    descend(links, shown.boxes, shown.lines.keys(), upper.head, lower.head)
  }
}

// Two boxes have a line, or else a box between them, to and from which the span is smaller.
proof fn descend(links: [Link], boxes: [DiagramBox], lines: [Line], from: Number, to: Number) {
  require are_lines_between(links, boxes, lines)
  require is_a_head(boxes, from) and is_a_head(boxes, to) and is_later(links, from, to)
  claim has_chain(as_links(lines), from, to)
  decreases span(links, from, to, all_numbers)

  if lines.has(Line { later: from, earlier: to }) {
    chains.extends(as_links(lines), from, Link { later: from, earlier: to, source: :painted })
    return
  }

  prove every box in boxes {
    if is_later(links, from, box.head) and is_later(links, box.head, to) {
      has_chain(as_links(lines), from, to)
    }
  } by {
    reduction.span_shrinks(links, from, to, from, box.head, all_numbers)
    reduction.span_shrinks(links, from, to, box.head, to, all_numbers)
    descend(links, boxes, lines, from, box.head)
    descend(links, boxes, lines, box.head, to)
    chains.joins(as_links(lines), from, box.head, to)
  }
}

pub proof fn lines_make_no_circle(links: [Link], lines: [Line]) {
  require every line in lines { is_later(links, line.later, line.earlier) }
  claim make_no_circle(lines)

  prove every line in lines { not has_chain(as_links(lines), line.earlier, line.later) } by {
    chains.shortcuts_add_no_chain(as_links(lines), links, line.earlier, line.later)
  }
}

// The other lines never lead from one end of a line to the other.
pub proof fn no_line_can_be_spared(found: Study, record: Trench, line: Line) {
  require Excerpt(found, record).lines.has(line)

  spec shown = Excerpt(found, record)
  spec others = as_links(shown.lines.keys().filter(other => other != line))
  claim not has_chain(others, line.later, line.earlier)

  spec links = found.order.links
  prove every it in others { has_chain(links, it.later, it.earlier) } by {
    prove shown.lines.has(Line { later: it.later, earlier: it.earlier })
  }

  prove every last in others {
    if last.earlier == line.earlier { not has_chain(others, line.later, last.later) }
  } by {
    prove shown.lines.has(Line { later: last.later, earlier: last.earlier })
    prove is_a_head(shown.boxes, last.later) and is_a_head(shown.boxes, line.later)
    chains.shortcuts_add_no_chain(others, links, line.later, last.later)
    sequence.heads_tell_groups_apart(found.order, line.later, last.later)
    prove not (is_later(links, line.later, last.later)
      and is_later(links, last.later, line.earlier))
  }
}
