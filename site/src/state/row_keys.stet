// Keys for what's drawn, which stay the same when a deposit is renumbered. A control that's keyed by
// a number itself would be replaced, and lose the focus.
import ../rules/wall { Number }

// Renumbering swaps two keys, so no two numbers ever share one.
var swapped = Map<Number, Number>()

pub fn deposit(number: Number) -> Number { @swapped.get(number) else number }

pub fn follow(from: Number, to: Number) {
  (moved, spare) = (deposit(from), deposit(to))
  @swapped[to] = moved
  @swapped[from] = spare
}
