// Puts the rules together, to work out all that follows from a trench's record.
import ./boundaries { Pair, Stretch, Survey, do_touch, survey_of }
import ./chains { has_chain }
import ./contacts { Contact }
import ./dating { Conflict, Find, Limits, find_conflicts, holds_down, holds_up, limits_of }
import ./linking { gather_links, is_settled, is_vouched_for, stretches_of }
import ./links { Correction, Link }
import ./order { Order }
import ./sequence { Group, head_of, is_in_a_circle }
import ./trench { Sample, Trench }
import ./wall { Number }
import ./years { Year }

part study/question_marks

pub type Study {
  pub readonly survey: Survey,
  // The rows that list every touching pair.
  pub readonly stretches: List<Stretch>,
  pub readonly order: Order,
  pub readonly groups: List<Group>,
  // The groups that are circular.
  pub readonly circles: List<Group>,
  pub readonly finds: List<Find>,
  pub readonly conflicts: List<Conflict>,
  // The samples whose pins lie on another deposit or on bare wall, and then those that are in no
  // deposit, and so date nothing.
  pub readonly misplaced: List<Number>,
  // The pairs that touch but have no order, which the user is asked about.
  pub readonly questions: List<Pair>,
  // The order without the links of its circles, and the finds that are in no conflict. A date that
  // these alone give needs no question mark.
  pub readonly firm_order: Order,
  pub readonly firm_finds: List<Find>,
}
  claim every group in @groups {
    group.circle == sequence.circle_links(@order, group.head)
      and every member in group.members { head_of(@order, member) == group.head }
  }
  claim @groups.all_distinct(group => group.head)
  claim every group: Group {
    @circles.has(group) == (@groups.has(group) and not group.circle.is_empty())
  }
  // Both ends of every link are in a group.
  claim every link in @order.links {
    @groups.any(group => group.members.has(link.later))
      and @groups.any(group => group.members.has(link.earlier))
  }
  claim every link: Link {
    @firm_order.links.has(link) == (@order.links.has(link) and not is_in_a_circle(@order, link))
  }
  claim every find: Find {
    @firm_finds.has(find) == (@finds.has(find) and not is_among(@conflicts, find.id))
  }

pub fn Study.new(record: Trench) -> Study {
  // However the links go round, following them comes to an end.
  claim terminates
  claim every contact: Contact {
    result.survey.contacts.has(contact) == contacts.is_painted(record.wall, contact)
  }

  claim every link: Link {
    result.order.links.has(link) == is_vouched_for(link, result.survey, record)
  }

  // A pair is asked about, and just once, exactly when it touches, has no chain either way, has no
  // reading, and has no painted contact that's set aside.
  claim every pair: Pair {
    result.questions.has(pair)
      == (do_touch(record.wall, pair)
        and not has_chain(result.order.links, pair.low, pair.high)
        and not has_chain(result.order.links, pair.high, pair.low)
        and not (any it in record.readings { it.pair() == pair })
        and not has_a_contact_set_aside(record, pair))
  }

  claim result.questions.all_distinct(pair => pair)

  // Every sample is either weighed against the others, with its own dates, or is in no deposit and
  // is listed.
  claim every id, sample in record.samples {
    if sample.deposit is some(deposit) {
      result.finds.has(Find { id, deposit, range: sample.range, verdict: sample.verdict })
    } else {
      result.misplaced.has(id)
    }
  }

  claim every find in result.finds {
    record.samples.get(find.id) is some(sample)
      and (sample.range, sample.verdict) == (find.range, find.verdict)
      and sample.deposit == find.deposit
  }

  // No sample is counted twice.
  claim result.finds.all_distinct(find => find.id)

  // A sample is listed, and just once, exactly when its pin isn't on a deposit that's its own.
  claim every id, sample in record.samples {
    is_at_home =
      record.wall.at(sample.place.x, sample.place.y) is some(paint) and sample.deposit == paint
    result.misplaced.has(id) == not is_at_home
  }

  claim result.misplaced.all_distinct(id => id)
  claim every id in result.misplaced { record.samples.has(id) }

  // Every deposit is in just one group, and no group holds a deposit that doesn't exist.
  claim every number: Number {
    record.deposits.has(number) == any group in result.groups { group.members.has(number) }
  }

  claim every at, group in result.groups {
    group.members.all_distinct(member => member) and every other in result.groups[..at] {
      every member in group.members { not other.members.has(member) }
    }
  }

  claim result.survey == survey_of(record.wall)
  claim result.stretches == stretches_of(result.survey, record)
  claim result.groups == sequence.groups(result.order, record.deposits.keys())
  claim result.conflicts == find_conflicts(result.order, result.finds)

  survey = survey_of(record.wall)
  found = Order(gather_links(survey, record))
  prove every link in found.links {
    record.deposits.has(link.later) and record.deposits.has(link.earlier)
  }

  groups = sequence.groups(found, record.deposits.keys())
  ids = record.samples.keys().sorted()
  finds = finds_for(record, ids)
  conflicts = find_conflicts(found, finds)
  Study {
    firm_order: Order(found.links.filter(link => not is_in_a_circle(found, link))),
    circles: groups.filter(group => group.is_circular()),
    firm_finds: finds.filter(find => not is_among(conflicts, find.id)),
    misplaced: misplaced_among(record, ids),
    questions: questions_for(survey, record, found),
    stretches: stretches_of(survey, record),
    survey,
    order: found,
    groups,
    finds,
    conflicts,
  }
}

pub spec fn has_a_contact_set_aside(record: Trench, pair: Pair) -> Bool {
  any contact in [pair.low_over_high(), pair.high_over_low()] {
    contacts.is_painted(record.wall, contact)
      and record.corrections.get(contact) == Correction.set_aside
  }
}

fn questions_for(survey: Survey, record: Trench, order: Order) -> List<Pair> {
  survey.pairs()
    .filter(
      it => order.standing(it.low, it.high) == :unordered and not is_settled(survey, record, it)
    )
    .sorted_by(it => (it.low, it.high))
}

fn finds_for(record: Trench, ids: [Number]) -> List<Find> {
  claim if ids.all_distinct(id => id) { result.all_distinct(find => find.id) }

  ids.filter_map(id => find_for(record, id))
}

fn find_for(record: Trench, id: Number) -> Find? {
  sample = try record.samples.get(id)
  deposit = try sample.deposit
  Find { id, deposit, range: sample.range, verdict: sample.verdict }
}

fn misplaced_among(record: Trench, ids: [Number]) -> List<Number> {
  claim every id: Number {
    result.has(id) == (ids.has(id) and (is_displaced(record, id) or find_for(record, id) is none))
  }

  claim if ids.all_distinct(id => id) { result.all_distinct(id => id) }

  ids.filter(id => is_displaced(record, id)) + ids.filter(id => find_for(record, id) is none)
}

fn is_displaced(record: Trench, id: Number) -> Bool {
  sample = record.samples.get(id) else return false
  sample.deposit is not none and sample.deposit != record.wall.under(sample.place)
}

// The link that a stretch of the wall gives, if it gives one.
pub fn Study.link_at(self, stretch: Stretch) -> Link? {
  @order.links.first_where(link => link.stretch() == stretch)
}

// The two deposits of a stretch, in the order that its row names them.
pub fn Study.ends_of(self, stretch: Stretch) -> (Number, Number) {
  match stretch {
    :contact(contact) => (contact.upper, contact.lower)
    :boundary(pair) =>
      @link_at(stretch).map(it => (it.later, it.earlier)) else (pair.low, pair.high)
  }
}

pub fn Study.is_circular(self, number: Number) -> Bool {
  claim result == any group in @groups { not group.circle.is_empty() and group.members.has(number) }

  @circles.any(group => group.members.has(number))
}

// It's none if the sample is in no deposit.
pub fn Study.find_of(self, id: Number) -> Find? { @finds.first_where(find => find.id == id) }

// The samples that this one is in conflict with.
pub fn Study.rivals_of(self, id: Number) -> List<Number> {
  claim every other: Number {
    result.has(other) == any it in @conflicts {
      (it.older.id == id and it.younger.id == other)
        or (it.younger.id == id and it.older.id == other)
    }
  }

  @conflicts
    .filter(it => it.older.id == id or it.younger.id == id)
    .map(it => if it.older.id == id { it.younger.id } else { it.older.id })
}

pub fn Study.is_disputed(self, id: Number) -> Bool {
  claim result
    == any conflict in @conflicts { conflict.older.id == id or conflict.younger.id == id }

  is_among(@conflicts, id)
}

fn is_among(conflicts: [Conflict], id: Number) -> Bool {
  conflicts.any(conflict => conflict.older.id == id or conflict.younger.id == id)
}
