// The trench that's open, and all that follows from it. Every change is saved, and can be undone.
import storage
import extra/undo
import ../examples
import ../rules/study { Study }
import ../rules/trench { Trench }
import ../rules/wall { Number }

pub type Field = title | deposit_name(Number)

var typing_in: Field? = none
var history = undo.History<Trench>.new(max_steps: 200)

// Undo would erase another tab's work, so the history ends when that arrives.
live saved = storage.slot("trench", examples.mill_lane(), on.outside_change: @history.clear())

pub live record = @saved.value
pub live is_unreadable = @saved.is_unreadable
pub live study = Study(@record)
pub live can_undo = @history.can_undo()
pub live can_redo = @history.can_redo()

// Returns false if that left the record as it was.
pub fn change(make_change: fn(edit Trench)) -> ignorable Bool {
  var changed = copy @record
  make_change(edit changed)
  if changed == @record { return false }
  @history.record(@record)
  save(changed)
  true
}

// Each key is saved, but a run of typing in one field is a single step to undo.
pub fn type_into(field: Field, make_change: fn(edit Trench)) {
  if @typing_in != field or not @can_undo { @history.record(@record) }
  var changed = copy @record
  make_change(edit changed)
  save(changed)
  @typing_in = field
}

pub fn go_back() {
  var shown = copy @record
  if @history.undo(edit shown) { save(shown) }
}

pub fn go_forward() {
  var shown = copy @record
  if @history.redo(edit shown) { save(shown) }
}

fn save(changed: Trench) {
  @typing_in = none
  @saved.set(changed)
}
