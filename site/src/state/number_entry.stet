// The number that's being typed on a deposit's card. It's applied or refused when the user moves
// on.
import browser
import ../rules/wall { Number }
import ./descriptions

pub const field_id = "deposit-number"

data Entry { number: Number, typed: Text }

// A press outside the field. A new number moves things about, so it waits until the browser has
// chosen what the press clicks, and is applied just before that hears of it.
type Press = down | lifted

var entry: Entry? = none
var press: Press? = none

pub fn text_for(number: Number) -> Text {
  if @entry is some(it) and it.number == number { it.typed } else { "{number}" }
}

pub fn type_in(number: Number, typed: Str) { @entry = Entry { number, typed } }

// Applies or refuses the number now. Call this when the user moves on with no press to wait for, as
// at Enter or when the page is printed.
pub fn finish() {
  @press = none
  if @entry.take() is some(it) { descriptions.renumber(it.number, it.typed) }
}

// Call this when the field loses the focus. If a press took it, finishing now would move whatever
// was pressed, so that's left to `finish_at_end_of_press`.
pub fn finish_at_blur() {
  if @press is none { finish() }
}

// Call this at any event that may end a press, before acting on it. If no press began outside the
// field, the user is still typing, and `finish` would cut her short.
pub fn finish_at_end_of_press() {
  if @press is not none { finish() }
}

task hear_the_window {
  run while @entry is not none

  window.on_pointerdown(it => {
    is_in_field = it.target?.as<Element>()?.id == field_id
    @press = if it.button == 0 and not is_in_field { :down } else { none }
  }, capture: true)

  window.on_pointerup(_ => if @press == :down { @press = :lifted }, capture: true)

  // A finger that scrolls hasn't left the field.
  window.on_pointercancel(
    it => if it.pointer_type == "touch" { @press = none } else { finish_at_end_of_press() },
    capture: true,
  )
  window.on_click(_ => finish_at_end_of_press(), capture: true)

  // A list that opens as it's pressed may keep the rest of the press to itself.
  window.on_keydown(_ => finish_at_end_of_press(), capture: true)
  window.on_input(_ => finish_at_end_of_press(), capture: true)

  // These take the user away without leaving the field.
  window.on_beforeprint(_ => finish())
  window.on_pagehide(_ => finish())
  await sleep(forever)
}

// A tap's click comes a moment after the finger lifts, and a drag or a disabled button gives none.
task stop_waiting_for_a_click {
  run while @press == :lifted

  await sleep(400ms)
  finish()
}
