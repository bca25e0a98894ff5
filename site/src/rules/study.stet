// Puts the rules together, to work out all that follows from a trench's record.
import ./contacts { Contact, find_contacts }
import ./dating { Conflict, Find, Limits, find_conflicts, limits_of }
import ./links { Link, gather_links, is_vouched_for }
import ./order { Order }
import ./sequence { Group, Line }
import ./trench { Sample, Trench }
import ./wall { Cell, Number }

pub type Study {
  pub readonly contacts: Map<Contact, List<Cell>>,
  pub readonly order: Order,
  // The order without its circular links, which tells what's safe from what leans on a circle.
  pub readonly firm_order: Order,
  pub readonly groups: List<Group>,
  pub readonly lines: Set<Line>,
  pub readonly finds: List<Find>,
  pub readonly conflicts: List<Conflict>,
  // The samples that are pinned to bare wall, and so date nothing.
  pub readonly strays: List<Number>,
}

pub fn Study.new(record: Trench) -> Study {
  claim every contact: Contact {
    result.contacts.has(contact) == contacts.is_painted(record.wall, contact)
  }

  claim every link: Link {
    result.order.links.has(link)
      == is_vouched_for(link, result.contacts.keys(), record.corrections, record.statements)
  }

  // Every sample is either weighed against the others, with its own dates, or listed as a stray.
  claim every id, sample in record.samples {
    if record.wall.at(sample.place.x, sample.place.y) is some(deposit) {
      result.finds.has(Find { id, deposit, range: sample.range, verdict: sample.verdict })
    } else {
      result.strays.has(id)
    }
  }

  claim every find in result.finds {
    record.samples.get(find.id) is some(sample)
      and (sample.range, sample.verdict) == (find.range, find.verdict)
      and record.wall.at(sample.place.x, sample.place.y) == find.deposit
  }

  // No sample is counted twice, and none is both weighed and listed as a stray.
  claim result.finds.all_distinct(find => find.id) and result.strays.all_distinct(id => id)
  claim every id in result.strays {
    record.samples.get(id) is some(sample)
      and record.wall.at(sample.place.x, sample.place.y) is none
  }

  // Every deposit is in just one box, and no box holds a deposit that doesn't exist.
  claim every number: Number {
    record.deposits.has(number) == any group in result.groups { group.members.has(number) }
  }

  claim every at, group in result.groups {
    group.members.all_distinct(member => member) and every other in result.groups[..at] {
      every member in group.members { not other.members.has(member) }
    }
  }

  claim result.groups == sequence.groups(result.order, record.deposits.keys())
  claim result.conflicts == find_conflicts(result.order, result.finds)
  claim result.lines == sequence.lines_to_draw(result.order)

  painted = find_contacts(record.wall)
  found = Order(gather_links(painted.keys(), record.corrections, record.statements))
  ids = record.samples.keys().sorted()
  finds = finds_for(record, ids)
  Study {
    firm_order: Order(found.links.filter(link => not is_circular(found, link))),
    groups: sequence.groups(found, record.deposits.keys()),
    lines: sequence.lines_to_draw(found),
    conflicts: find_conflicts(found, finds),
    strays: ids.filter(id => find_for(record, id) is none),
    contacts: painted,
    order: found,
    finds,
  }
}

fn is_circular(found: Order, link: Link) -> Bool {
  link.source != :equated and found.reaches(link.earlier, link.later)
}

fn finds_for(record: Trench, ids: [Number]) -> List<Find> {
  claim if ids.all_distinct(id => id) { result.all_distinct(find => find.id) }

  ids.filter_map(id => find_for(record, id))
}

fn find_for(record: Trench, id: Number) -> Find? {
  sample = try record.samples.get(id)
  deposit = try record.wall.at(sample.place.x, sample.place.y)
  Find { id, deposit, range: sample.range, verdict: sample.verdict }
}

pub fn Study.limits(self, number: Number) -> Limits { limits_of(@order, @finds, number) }

pub fn Study.circles(self) -> List<Group> {
  claim every group: Group {
    result.has(group) == (@groups.has(group) and not group.circle.is_empty())
  }

  @groups.filter(group => not group.circle.is_empty())
}

pub fn Study.is_disputed(self, id: Number) -> Bool {
  @conflicts.any(conflict => conflict.older.id == id or conflict.younger.id == id)
}

// Whether a deposit's dates rest on a sample that's in a conflict, or come by way of a circle.
pub fn Study.is_in_doubt(self, number: Number) -> Bool {
  limits = @limits(number)
  if limits.floor is some(find)
      and (@is_disputed(find.id) or not @firm_order.reaches(number, find.deposit)) {
    return true
  }

  limits.ceiling is some(find)
    and (@is_disputed(find.id) or not @firm_order.reaches(find.deposit, number))
}
