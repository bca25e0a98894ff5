// Turns the painted contacts and the user's own statements into links. The order is built from
// these and from nothing else.
import json { Json }
import ./boundaries { Stretch }
import ./contacts { Contact }
import ./wall { Number }

// What the user says about a contact that the wall shows wrongly.
pub type Correction = reversed | set_aside
pub Correction is Json

pub type Relation = later_than | same_as
pub Relation is Json

pub data Statement { first: Number, relation: Relation, second: Number } where first != second
pub Statement is Json

pub fn Statement.swapped(self) -> Statement {
  claim (result.first, result.relation, result.second) == (@second, @relation, @first)

  Statement { first: @second, relation: @relation, second: @first }
}

pub type Source = painted | reversed | stated | equated

// Two patches of one deposit are `equated` by a link each way, so neither is later than the other.
pub data Link { later: Number, earlier: Number, source: Source } where later != earlier

// Whether the wall or the user vouches for a link. A correction counts only while its contact is
// on the wall.
pub spec fn is_vouched_for(
  link: Link,
  painted: [Contact],
  corrections: Map<Contact, Correction>,
  statements: [Statement],
) -> Bool {
  upright = Contact { upper: link.later, lower: link.earlier }
  upside_down = Contact { upper: link.earlier, lower: link.later }
  match link.source {
    :painted => painted.has(upright) and not corrections.has(upright)
    :reversed => painted.has(upside_down) and corrections.get(upside_down) == Correction.reversed
    :stated =>
      statements.has(Statement { first: link.later, relation: :later_than, second: link.earlier })
    :equated => statements.has(Statement {
      first: link.later,
      relation: :same_as,
      second: link.earlier,
    }) or statements.has(Statement { first: link.earlier, relation: :same_as, second: link.later })
  }
}

pub fn gather_links(
  painted: [Contact],
  corrections: Map<Contact, Correction>,
  statements: [Statement],
) -> List<Link> {
  claim every link: Link {
    result.has(link) == is_vouched_for(link, painted, corrections, statements)
  }

  painted.filter_map(contact => link_from_contact(contact, corrections.get(contact)))
    + statements.flat_map(links_from_statement)
}

fn link_from_contact(contact: Contact, correction: Correction?) -> Link? {
  match correction {
    none => Link { later: contact.upper, earlier: contact.lower, source: :painted }
    some(:reversed) => Link { later: contact.lower, earlier: contact.upper, source: :reversed }
    some(:set_aside) => none
  }
}

fn links_from_statement(statement: Statement) -> List<Link> {
  (first, second) = (statement.first, statement.second)
  match statement.relation {
    :later_than => [Link { later: first, earlier: second, source: :stated }]
    :same_as => [
      Link { later: first, earlier: second, source: :equated },
      Link { later: second, earlier: first, source: :equated },
    ]
  }
}

// The part of the wall that a link was read from, or none if it comes from a statement.
pub fn Link.stretch(self) -> Stretch? {
  match @source {
    :painted => Stretch.contact(Contact { upper: @later, lower: @earlier })
    :reversed => Stretch.contact(Contact { upper: @earlier, lower: @later })
    :stated | :equated => none
  }
}

// The contact that's shown for a link is on the wall, and is all that the link rests on. A link
// that's shown with no contact rests on a statement alone.
pub proof fn the_right_contact_is_named(
  link: Link,
  painted: [Contact],
  corrections: Map<Contact, Correction>,
  statements: [Statement],
) {
  require is_vouched_for(link, painted, corrections, statements)

  claim if link.stretch() is some(:contact(contact)) {
    painted.has(contact) and is_vouched_for(link, [contact], corrections, [])
  } else {
    is_vouched_for(link, [], corrections, statements)
  }
}

test "a contact can be kept, reversed or set aside, and its opposite is left alone" {
  painted = [
    Contact { upper: 1, lower: 2 },
    Contact { upper: 2, lower: 1 },
    Contact { upper: 3, lower: 4 },
  ]
  var corrections = Map<Contact, Correction>()
  corrections[painted[1]] = :set_aside
  corrections[painted[2]] = :reversed
  expect gather_links(painted, corrections, []) == [
    Link { later: 1, earlier: 2, source: :painted },
    Link { later: 4, earlier: 3, source: :reversed },
  ]
}

test "a correction gives no link once its contact has been painted out" {
  var corrections = Map<Contact, Correction>()
  corrections[Contact { upper: 3, lower: 4 }] = :reversed
  expect gather_links([], corrections, []) == []
}
