// Turns the painted boundaries and the user's own word into links. The order is built from these
// and from nothing else.
import ./boundaries { Pair, Stretch, Survey, pair_of }
import ./contacts { Contact }
import ./links { Correction, Link, Reading, Statement }
import ./trench { Trench }
import ./wall { Number }

// Whether the wall or the user vouches for a link. A correction counts only while its contact is
// on the wall, and a reading only while its pair touches.
pub spec fn is_vouched_for(link: Link, survey: Survey, record: Trench) -> Bool {
  (later, earlier) = (link.later, link.earlier)
  upright = Contact { upper: later, lower: earlier }
  upside_down = Contact { upper: earlier, lower: later }
  are_touching = survey.touches(pair_of(later, earlier))
  is_read = any it in record.readings { it.pair() == pair_of(later, earlier) }
  is_corrected = (survey.contacts.has(upright) and record.corrections.has(upright))
    or (survey.contacts.has(upside_down) and record.corrections.has(upside_down))
  is_plain = not is_read and (is_corrected or not (record.is_dug(later) or record.is_dug(earlier)))
  seems_later = if survey.caps(upright) != survey.caps(upside_down) {
    survey.caps(upright)
  } else {
    record.is_dug(later) and not record.is_dug(earlier)
  }

  is_inferred = are_touching and not is_read and not is_plain and seems_later
  match link.source {
    :read(verb) => are_touching
      and verb != :no_order
      and record.readings.has(Reading { first: later, verb, second: earlier })
    :painted => is_plain and survey.contacts.has(upright) and not record.corrections.has(upright)
    :reversed => is_plain
      and survey.contacts.has(upside_down)
      and record.corrections.get(upside_down) == Correction.reversed
    :cutting => is_inferred and record.is_dug(later)
    :sealing => is_inferred and not record.is_dug(later)
    :stated =>
      record.statements.has(Statement { first: later, relation: :later_than, second: earlier })
    :equated => record.statements.has(Statement {
      first: later,
      relation: :same_as,
      second: earlier,
    }) or record.statements.has(Statement { first: earlier, relation: :same_as, second: later })
  }
}

pub fn gather_links(survey: Survey, record: Trench) -> List<Link> {
  claim every link: Link { result.has(link) == is_vouched_for(link, survey, record) }

  listed = stretches_of(survey, record)
  from_wall = listed.filter_map(stretch => link_from_stretch(survey, record, stretch))
  prove every stretch in listed {
    if link_from_stretch(survey, record, stretch) is some(link) { from_wall.has(link) }
  }

  prove every link: Link {
    from_wall.has(link) == (link.stretch() is not none and is_vouched_for(link, survey, record))
  } by {
    if is_vouched_for(link, survey, record) and link.stretch() is some(stretch) {
      the_right_stretch_is_named(link, survey, record)
    }
  }

  stated = record.statements.flat_map(links_from_statement)
  prove every link: Link {
    stated.has(link) == (link.stretch() is none and is_vouched_for(link, survey, record))
  }

  from_wall + stated
}

// A touching pair is read a contact at a time, or else by its whole boundary.
pub fn stretches_of(survey: Survey, record: Trench) -> List<Stretch> {
  claim every stretch: Stretch { result.has(stretch) == is_listed(stretch, survey, record) }

  singly = survey.contacts.keys()
    .filter(contact => goes_by_contacts(survey, record, pair_of(contact.upper, contact.lower)))
  whole = survey.pairs().filter(pair => not goes_by_contacts(survey, record, pair))
  singly.map(contact => Stretch.contact(contact)) + whole.map(pair => Stretch.boundary(pair))
}

spec fn is_listed(stretch: Stretch, survey: Survey, record: Trench) -> Bool {
  match stretch {
    :contact(contact) =>
      survey.contacts.has(contact) and goes_by_contacts(survey, record, stretch.pair())
    :boundary(pair) => survey.touches(pair) and not goes_by_contacts(survey, record, pair)
  }
}

fn goes_by_contacts(survey: Survey, record: Trench, pair: Pair) -> Bool {
  if record.reading_of(pair) is not none or not survey.has_contact(pair) { return false }
  (not record.is_dug(pair.low) and not record.is_dug(pair.high))
    or correction_in_force(survey, record, pair.low_over_high()) is not none
    or correction_in_force(survey, record, pair.high_over_low()) is not none
}

// Whether the user has had her say about a pair's order, so that there's no need to ask.
pub fn is_settled(survey: Survey, record: Trench, pair: Pair) -> Bool {
  record.reading_of(pair) is not none
    or correction_in_force(survey, record, pair.low_over_high()) == Correction.set_aside
    or correction_in_force(survey, record, pair.high_over_low()) == Correction.set_aside
}

fn correction_in_force(survey: Survey, record: Trench, contact: Contact) -> Correction? {
  if survey.contacts.has(contact) { record.corrections.get(contact) } else { none }
}

fn link_from_stretch(survey: Survey, record: Trench, stretch: Stretch) -> Link? {
  proved require is_listed(stretch, survey, record)
  claim every link: Link {
    (result == link) == (link.stretch() == stretch and is_vouched_for(link, survey, record))
  }

  match stretch {
    :contact(contact) => link_from_contact(contact, record.corrections.get(contact))
    :boundary(pair) => link_from_boundary(survey, record, pair)
  }
}

fn link_from_contact(contact: Contact, correction: Correction?) -> Link? {
  match correction {
    none => Link { later: contact.upper, earlier: contact.lower, source: :painted }
    some(:reversed) => Link { later: contact.lower, earlier: contact.upper, source: :reversed }
    some(:set_aside) => none
  }
}

fn link_from_boundary(survey: Survey, record: Trench, pair: Pair) -> Link? {
  if record.reading_of(pair) is some(it) {
    if it.verb == :no_order { return none }
    return Link { later: it.first, earlier: it.second, source: :read(it.verb) }
  }

  capping = only_one(pair, survey.caps(pair.low_over_high()), survey.caps(pair.high_over_low()))
  later = capping else try only_one(pair, record.is_dug(pair.low), record.is_dug(pair.high))
  earlier = if later == pair.low { pair.high } else { pair.low }
  Link { later, earlier, source: if record.is_dug(later) { :cutting } else { :sealing } }
}

// The one of a pair that something is true of, unless it's true of both or of neither.
fn only_one(pair: Pair, of_low: Bool, of_high: Bool) -> Number? {
  if of_low == of_high { none } else if of_low { pair.low } else { pair.high }
}

fn links_from_statement(statement: Statement) -> List<Link> {
  (first, second) = (statement.first, statement.second)
  match statement.relation {
    :later_than => [Link { later: first, earlier: second, source: :stated }]
    :same_as => [
      Link { later: first, earlier: second, source: :equated },
      Link { later: second, earlier: first, source: :equated },
    ]
  }
}

// The stretch that's shown for a link is one that's listed, and is all that the link rests on. A
// link that's shown with no stretch rests on a statement alone.
pub proof fn the_right_stretch_is_named(link: Link, survey: Survey, record: Trench) {
  require is_vouched_for(link, survey, record)

  claim if link.stretch() is some(stretch) {
    stretches_of(survey, record).has(stretch) and link_from_stretch(survey, record, stretch) == link
  } else {
    any statement in record.statements { links_from_statement(statement).has(link) }
  }
}
