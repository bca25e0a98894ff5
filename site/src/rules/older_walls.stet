// A proof that walls from before digging and readings keep their order. None of this file runs.
import ./contacts { Contact }
import ./links { Correction, Link, Statement }
import ./study { Study }
import ./trench { Trench }

// A wall with nothing dug and no readings, as every older one is, has the links that it always had:
// its contacts as they're painted or corrected, and its statements.
pub proof fn older_walls_keep_their_links(record: Trench, link: Link) {
  require record.readings.is_empty() and every _, it in record.deposits { not it.is_dug }

  spec upright = Contact { upper: link.later, lower: link.earlier }
  spec upside_down = Contact { upper: link.earlier, lower: link.later }
  claim Study(record).order.links.has(link) == match link.source {
    :painted => contacts.is_painted(record.wall, upright) and not record.corrections.has(upright)
    :reversed => contacts.is_painted(record.wall, upside_down)
      and record.corrections.get(upside_down) == Correction.reversed
    :stated => record.has_stated(Statement {
      first: link.later,
      relation: :later_than,
      second: link.earlier,
    })
    :equated =>
      record.has_stated(Statement { first: link.later, relation: :same_as, second: link.earlier })
    :cutting | :sealing | :read(_) => false
  }
}
