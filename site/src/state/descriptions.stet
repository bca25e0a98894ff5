// Changes to how deposits and samples are described, and their removal.
import widgets/toasts
import ../rules/trench { Deposit }
import ../rules/wall { Number }
import ./notebook
import ./row_keys
import ./selection

pub fn describe(number: Number, deposit: Deposit) {
  notebook.change(it => it.put_deposit(number, deposit))
}

pub fn mark_dug(number: Number) {
  deposit = notebook.record.deposits.get(number) else return
  describe(number, Deposit { ..deposit, is_dug: true })
}

pub fn put_all_back() { notebook.change(it => it.put_all_back()) }

pub fn rename(number: Number, name: Str) {
  deposit = notebook.record.deposits.get(number) else return
  renamed = Deposit { ..deposit, name }
  notebook.type_into(:deposit_name(number), it => it.put_deposit(number, renamed))
}

pub fn renumber(number: Number, typed: Str) {
  wanted = Number.of(typed.trim().to_int() else 0)
    else return toasts.show("A deposit's number has to be from 1 to 9999.", kind: :warning)

  if wanted == number { return }
  if not notebook.record.deposits.has(number) {
    return toasts.show("Deposit {number} has gone, so it wasn't renumbered.", kind: :warning)
  }

  outcome = notebook.change(it => it.renumber(number, wanted))
  if outcome == :made {
    row_keys.follow(number, wanted)
    selection.follow(number, wanted)
  }

  if outcome == :needless {
    toasts.show(
      "There's already a deposit {wanted}. If it's the same one, state that.",
      kind: :warning,
    )
  }
}

pub fn remove_deposit(number: Number) {
  if notebook.change(it => it.remove_deposit(number)) != :made { return }
  toasts.show("Removed deposit {number}. Undo brings it back.")
}

pub fn remove_sample(id: Number) {
  if notebook.change(it => it.remove_sample(id)) != :made { return }
  toasts.show("Removed sample S{id}. Undo brings it back.")
}
