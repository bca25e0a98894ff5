// What the user has picked out, to paint with or to read about.
import ../rules/order { Standing }
import ../rules/wall { Number }
import ./notebook

var last_deposit: Number? = none
var last_sample: Number? = none

// The choice lapses while its deposit doesn't exist, as after an Undo.
pub live deposit: Number? = if @last_deposit is some(it) and notebook.record.deposits.has(it) {
  it
} else {
  none
}

pub live sample: Number? = if @last_sample is some(it) and notebook.record.samples.has(it) {
  it
} else {
  none
}

pub fn choose_deposit(number: Number?) { (@last_deposit, @last_sample) = (number, none) }

// A deposit that's renumbered stays chosen, if it was.
pub fn follow(from: Number, to: Number) {
  if @last_deposit == from { @last_deposit = to }
}

pub fn choose_sample(id: Number) { (@last_deposit, @last_sample) = (none, id) }

// How another deposit stands to the chosen one.
pub fn standing_of(number: Number) -> Standing? {
  notebook.study.order.standing(number, try @deposit)
}
