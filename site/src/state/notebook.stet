// The trench that's open, and all that follows from it. Every change is saved, and can be undone.
import router
import storage
import extra/undo
import widgets/toasts
import ../examples
import ../rules/excerpt { Excerpt }
import ../rules/study { Study }
import ../rules/trench { Trench }
import ../rules/wall { Number }

pub type Field = title | deposit_name(Number)

var typing_in: Field? = none
var history = undo.History<Trench>.new(max_steps: 200)

// Earlier builds saved here. It's only read, and stands in until this build has saved a change.
live formerly_saved = storage.slot("trench", examples.mill_lane(), from_text: trench.from_text)

// The area `:unsent` outlasts a crash. Undo would erase another tab's work, so the history ends
// when that arrives.
live saved = storage.slot(
  "trench",
  @formerly_saved.value,
  from_text: trench.from_text,
  area: :unsent,
  on.outside_change: @history.clear(),
)

pub live record = @saved.value

pub live is_unreadable =
  @saved.is_unreadable or (@saved.found is none and @formerly_saved.is_unreadable)

pub live study = Study(@record)
pub live excerpt = Excerpt(@study, @record)
pub live can_undo = @history.can_undo()
pub live can_redo = @history.can_redo()

task keep_unsaved_work {
  run while @saved.has_failed

  await router.ask_before_leaving("This wall couldn't be saved. Leave without downloading it?")
}

// A change is `needless` if it would leave the record as it is. It's `overtaken`, and the user has
// been told, if another tab changed the record first.
pub type Outcome = made | needless | overtaken

pub fn change(make_change: fn(edit Trench)) -> ignorable Outcome {
  before = copy @record
  var changed = copy before
  make_change(edit changed)
  if changed == before { return :needless }
  if not save(changed) { return :overtaken }
  @history.record(before)
  :made
}

// Each key is saved, but a run of typing in one field is a single step to undo.
pub fn type_into(field: Field, make_change: fn(edit Trench)) {
  if @typing_in != field or not @can_undo { @history.record(@record) }
  var changed = copy @record
  make_change(edit changed)
  if save(changed) { @typing_in = field }
}

pub fn go_back() {
  var shown = copy @record
  if @history.undo(edit shown) { _ = save(shown) }
}

pub fn go_forward() {
  var shown = copy @record
  if @history.redo(edit shown) { _ = save(shown) }
}

// A tab can miss another's save. A change isn't carried over to that newer record, where its
// numbers and places may mean something else, so this shows that record instead and returns false.
fn save(changed: Trench) -> Bool {
  @typing_in = none
  seen = copy @record
  was_current = @saved.change(newest => {
    if newest != seen { return false }
    newest = copy changed
    true
  })

  if not was_current {
    @history.clear()
    toasts.show(
      "Another tab had changed this wall, so that wasn't done. Try again.",
      kind: :warning,
    )
  }

  was_current
}
