// What the user can say about contacts, deposits and samples.
import widgets/toasts
import ../rules/boundaries { Pair }
import ../rules/contacts { Contact }
import ../rules/dating { Verdict }
import ../rules/links { Correction, Reading, Statement }
import ../rules/trench { Sample }
import ../rules/wall { Number }
import ./notebook

pub fn correct(contact: Contact, correction: Correction?) {
  notebook.change(it => it.correct(contact, correction))
}

pub fn give_reading(reading: Reading) { notebook.change(it => it.give_reading(reading)) }

pub fn withdraw_reading(pair: Pair) { notebook.change(it => it.withdraw_reading(pair)) }

pub fn state(statement: Statement) {
  if notebook.change(it => it.state(statement)) == :needless {
    toasts.show("You've already stated that.")
  }
}

pub fn withdraw(statement: Statement) { notebook.change(it => it.withdraw(statement)) }

pub fn judge(id: Number, verdict: Verdict) {
  sample = notebook.record.samples.get(id) else return
  judged = Sample { ..sample, verdict }
  notebook.change(it => it.put_sample(id, judged))
}

pub fn move_to_its_pin(id: Number) {
  place = notebook.record.samples.get(id)?.place else return
  notebook.change(it => it.drop_pin(id, place))
}
