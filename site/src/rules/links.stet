// The links that the order is built from, and what the user can say to change them.
import json { Json }
import ./boundaries { Pair, Stretch, pair_of }
import ./contacts { Contact }
import ./wall { Number }

// What the user says about a contact that the wall shows wrongly.
pub type Correction = reversed | set_aside
pub Correction is Json

pub type Relation = later_than | same_as
pub Relation is Json

pub data Statement { first: Number, relation: Relation, second: Number } where first != second
pub Statement is Json

pub fn Statement.swapped(self) -> Statement {
  claim (result.first, result.relation, result.second) == (@second, @relation, @first)

  Statement { first: @second, relation: @relation, second: @first }
}

pub type Verb = cuts | abuts | seals | no_order
pub Verb is Json

// What the user makes of a pair's boundary. The first is the later, unless they have no order.
pub data Reading { first: Number, verb: Verb, second: Number } where first != second
pub Reading is Json

pub fn Reading.pair(self) -> Pair { pair_of(@first, @second) }

// The seven readings that a pair can be given.
pub fn readings_for(pair: Pair) -> List<Reading> {
  ordering = Verb.all.filter(verb => verb != :no_order)
  ordering.map(verb => Reading { first: pair.low, verb, second: pair.high })
    + ordering.map(verb => Reading { first: pair.high, verb, second: pair.low })
    + [Reading { first: pair.low, verb: :no_order, second: pair.high }]
}

// A link that's `cutting` or `sealing` is inferred from the whole boundary of a dug deposit, and
// one that's `read` is the user's own reading.
pub type Source = painted | reversed | cutting | sealing | read(Verb) | stated | equated

// Two patches of one deposit are `equated` by a link each way, so neither is later than the other.
pub data Link { later: Number, earlier: Number, source: Source } where later != earlier

// The part of the wall that a link was read from, or none if it comes from a statement.
pub fn Link.stretch(self) -> Stretch? {
  match @source {
    :painted => Stretch.contact(Contact { upper: @later, lower: @earlier })
    :reversed => Stretch.contact(Contact { upper: @earlier, lower: @later })
    :cutting | :sealing | :read(_) => Stretch.boundary(pair_of(@later, @earlier))
    :stated | :equated => none
  }
}
