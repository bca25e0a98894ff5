// Proofs that leaving deposits out of the diagram changes no date, and hides no deposit and no
// trouble. None of this file runs.
import ./chains
import ./dating { Conflict, Find, limits_of }
import ./excerpt { Excerpt }
import ./links { Link }
import ./sequence { Group, head_of }
import ./study { Study }
import ./trench { Trench }
import ./wall { Number }

// The two records may differ in what's left out of the diagram, and in how deposits are described.
spec fn have_the_same_evidence(one: Trench, other: Trench) -> Bool {
  identical(
    (one.wall, one.corrections, one.statements),
    (other.wall, other.corrections, other.statements),
  )
    and identical((one.samples, one.readings), (other.samples, other.readings))
    and every number: Number {
      one.deposits.has(number) == other.deposits.has(number)
        and one.is_dug(number) == other.is_dug(number)
    }
}

// Leaving deposits out, or putting them back, changes no link and no year.
pub proof fn leaving_out_changes_no_date(one: Trench, other: Trench, number: Number) {
  require have_the_same_evidence(one, other)

  spec before = Study(one)
  spec after = Study(other)
  claim every link: Link { before.order.links.has(link) == after.order.links.has(link) }
  claim before.limits(number).earliest() == after.limits(number).earliest()
  claim before.limits(number).latest() == after.limits(number).latest()

  prove every link: Link { before.order.links.has(link) == after.order.links.has(link) }
  prove every find: Find { before.finds.has(find) == after.finds.has(find) }
  same_evidence_gives_same_years(before, after, number)
}

proof fn same_evidence_gives_same_years(one: Study, other: Study, number: Number) {
  require every link: Link { one.order.links.has(link) == other.order.links.has(link) }
  require every find: Find { one.finds.has(find) == other.finds.has(find) }
  claim one.limits(number).earliest() == other.limits(number).earliest()
  claim one.limits(number).latest() == other.limits(number).latest()

  chains.more_links_keep_every_chain(one.order.links, other.order.links)
  chains.more_links_keep_every_chain(other.order.links, one.order.links)
  (first, second) =
    (limits_of(one.order, one.finds, number), limits_of(other.order, other.finds, number))
  prove first.earliest() == second.earliest() and first.latest() == second.latest()
}

// Whatever is left out, each deposit of a circle is in a red box, or is warned of.
pub proof fn no_circle_is_hidden(record: Trench, group: Group, member: Number) {
  require Study(record).circles.has(group) and group.members.has(member)

  spec shown = Excerpt(Study(record), record)
  claim shown.missing_from_circles(Study(record)).has(member)
    or any box in shown.boxes { box.is_circular() and box.members.has(member) }
}

// Whatever is left out, the deposit of each sample in a conflict is in a box that has no possible
// date, or is warned of.
pub proof fn no_conflict_is_hidden(record: Trench, conflict: Conflict, number: Number) {
  require Study(record).conflicts.has(conflict)
  require number == conflict.older.deposit or number == conflict.younger.deposit

  spec found = Study(record)
  spec shown = Excerpt(found, record)
  claim shown.missing_from_conflicts(found).has(number) or any box in shown.boxes {
    box.members.has(number) and found.limits(box.group.head).is_impossible()
  }

  // The younger sample holds the deposit up past the year to which the older holds it down.
  chains.has_empty_chain(found.order.links, number)
  prove found.limits(number).is_impossible()
  prove every find in found.finds { record.deposits.has(find.deposit) }
  prove record.deposits.has(number)
  is_shown_or_named(record, number)
  prove if shown.left_out.has(number) { shown.missing_from_conflicts(found).has(number) }
  prove every box in shown.boxes {
    if box.members.has(number) { found.limits(box.group.head).is_impossible() }
  } by {
    if box.members.has(number) { study.members_share_their_dates(found, box.group, number) }
  }
}

// Every deposit is either in the diagram or named under it, and never both. Nothing else is either.
pub proof fn is_shown_or_named(record: Trench, number: Number) {
  spec shown = Excerpt(Study(record), record)
  spec is_shown = any box in shown.boxes { box.members.has(number) }
  claim (is_shown or shown.left_out.has(number)) == record.deposits.has(number)
  claim not (is_shown and shown.left_out.has(number))
  claim every box in shown.boxes { box.members.all_distinct(member => member) }
  claim every at, box in shown.boxes {
    every earlier in 0..at {
      not (box.members.has(number) and shown.boxes[earlier].members.has(number))
    }
  }

  found = Study(record)
  prove every box in shown.boxes { box.group.members.all_distinct(member => member) } by {
    prove found.groups.has(box.group)
  }

  prove every box in shown.boxes {
    if box.members.has(number) { box.group.head == head_of(found.order, number) }
  }
}
