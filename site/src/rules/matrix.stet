// Proofs that someone who follows just the lines that the diagram is given reads the true order.
// None of this file runs.
import ./chains { Steps, has_chain, leads_within, one_fewer }
import ./links { Link }
import ./omission
import ./order { Order, is_implied, is_later }
import ./sequence { Group, Line, are_lines_of, as_links, head_of, line_for, make_no_circle }
import ./study { Study }
import ./wall { Number }

// Lines lead down from one box to another exactly when links lead from a deposit in the first to
// a deposit in the second.
pub proof fn lines_give_the_order(
  found: Study,
  upper: Group,
  lower: Group,
  from: Number,
  to: Number,
) {
  require found.groups.has(upper) and upper.members.has(from)
  require found.groups.has(lower) and lower.members.has(to)
  claim has_chain(as_links(found.lines.keys()), upper.head, lower.head)
    == has_chain(found.order.links, from, to)

  lines_invent_no_order(found.order, found.lines.keys(), from, to)
  lines_lose_no_order(found.order, found.lines.keys(), from, to)
}

pub proof fn lines_make_no_circle(found: Study) {
  claim make_no_circle(found.lines.keys())

  spec drawn = as_links(found.lines.keys())
  prove every line in found.lines.keys() { not has_chain(drawn, line.earlier, line.later) } by {
    chains.shortcuts_add_no_chain(drawn, found.order.links, line.earlier, line.later)
  }
}

// The other lines never lead from one end of a line to the other.
pub proof fn no_line_can_be_spared(found: Study, line: Line) {
  require found.lines.has(line)

  spec others = as_links(found.lines.keys().filter(other => other != line))
  claim not has_chain(others, line.later, line.earlier)

  spec links = found.order.links
  prove every last in others {
    if last.earlier == line.earlier { not has_chain(others, line.later, last.later) }
  } by {
    prove found.lines.has(Line { later: last.later, earlier: last.earlier })
    chains.shortcuts_add_no_chain(others, links, line.later, last.later)
    sequence.heads_tell_groups_apart(found.order, line.later, last.later)
    prove not (is_later(links, line.later, last.later)
      and is_later(links, last.later, line.earlier))
  }
}

proof fn lines_invent_no_order(order: Order, lines: [Line], from: Number, to: Number) {
  require are_lines_of(order, lines)
  claim if has_chain(as_links(lines), head_of(order, from), head_of(order, to)) {
    has_chain(order.links, from, to)
  }

  (start, end) = (head_of(order, from), head_of(order, to))
  chains.shortcuts_add_no_chain(as_links(lines), order.links, start, end)
  chains.joins(order.links, from, start, end)

  // The chain between the heads is carried on to the deposit at each end.
  chains.joins(order.links, from, end, to)
}

proof fn lines_lose_no_order(order: Order, lines: [Line], from: Number, to: Number) {
  require are_lines_of(order, lines)

  spec is_drawn = has_chain(as_links(lines), head_of(order, from), head_of(order, to))
  claim if has_chain(order.links, from, to) { is_drawn }

  spec kept = order.links.filter(link => not is_implied(order.links, link))
  omission.omitting_loses_no_order(order.links, kept, from, to)
  prove every steps: Steps {
    if leads_within(kept, from, to, steps) { is_drawn }
  } by {
    follow(order, lines, kept, from, to, steps)
  }
}

// Each link that's kept either stays inside a box, or has a line.
proof fn follow(order: Order, lines: [Line], kept: [Link], from: Number, to: Number, steps: Steps) {
  require are_lines_of(order, lines) and leads_within(kept, from, to, steps)
  require every link in kept { order.links.has(link) and not is_implied(order.links, link) }
  claim has_chain(as_links(lines), head_of(order, from), head_of(order, to))
  decreases max(steps.count, 0)

  if from == to { return }

  prove every last in kept {
    if last.earlier == to and leads_within(kept, from, last.later, one_fewer(steps)) {
      has_chain(as_links(lines), head_of(order, from), head_of(order, to))
    }
  } by {
    follow(order, lines, kept, from, last.later, one_fewer(steps))
    chains.has_empty_chain(order.links, last.later)
    sequence.heads_tell_groups_apart(order, last.later, to)
    if not has_chain(order.links, to, last.later) {
      line = line_for(order, last)

      // The link leaves its box and isn't implied, so it's drawn.
      prove lines.has(line)
      drawn = Link { later: line.later, earlier: line.earlier, source: :painted }
      chains.extends(as_links(lines), head_of(order, from), drawn)
    }
  }
}
