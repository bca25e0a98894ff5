// Keys for what's drawn, which stay the same when a deposit is renumbered. A control that's keyed
// by a number itself would be replaced, and lose the focus or the click that was on its way to it.
import ../rules/boundaries { Pair, Stretch }
import ../rules/links { Link, Reading, Statement }
import ../rules/sequence { Group }
import ../rules/wall { Number }

// Renumbering swaps two keys, so no two numbers ever share one.
var swapped = Map<Number, Number>()

// Whatever holds a number itself can tell by this that it may be out of date.
pub var renumberings = 0

pub fn follow(from: Number, to: Number) {
  @renumberings += 1
  (moved, spare) = (deposit(from), deposit(to))
  @swapped[to] = moved
  @swapped[from] = spare
}

pub fn deposit(number: Number) -> Number { @swapped.get(number) else number }

pub fn group(it: Group) -> List<Number> { it.members.map(deposit).sorted() }

pub fn pair(it: Pair) -> Text { between(it.low, "and", it.high, is_mutual: true) }

pub fn stretch(it: Stretch) -> Text {
  match it {
    :contact(contact) => between(contact.upper, "over", contact.lower)
    :boundary(both) => pair(both)
  }
}

pub fn statement(it: Statement) -> Text {
  between(it.first, it.relation.name, it.second, is_mutual: it.relation == :same_as)
}

pub fn reading(it: Reading) -> Text {
  between(it.first, it.verb.name, it.second, is_mutual: it.verb == :no_order)
}

pub fn link(it: Link) -> Text {
  between(it.later, "{it.source}", it.earlier, is_mutual: it.source == :equated)
}

// What's mutual may be written with the lower number first, and a renumbering can turn that round.
fn between(first: Number, word: Str, second: Number, is_mutual: Bool = false) -> Text {
  (one, other) = (deposit(first), deposit(second))
  if is_mutual and other < one { "{other} {word} {one}" } else { "{one} {word} {other}" }
}
