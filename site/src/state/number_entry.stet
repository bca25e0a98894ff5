// The number that's being typed on a deposit's card. It's applied or refused when the user moves on.
import browser
import ../rules/wall { Number }
import ./descriptions

data Entry { number: Number, typed: Text }

var entry: Entry? = none

pub fn text_for(number: Number) -> Text {
  if @entry is some(it) and it.number == number { it.typed } else { "{number}" }
}

pub fn type_in(number: Number, typed: Str) { @entry = Entry { number, typed } }

pub fn finish() {
  if @entry.take() is some(it) { descriptions.renumber(it.number, it.typed) }
}

// The field itself hears nothing of these.
task hear_the_window {
  run while @entry is not none

  window.on_beforeprint(_ => finish())
  window.on_pagehide(_ => finish())
  await sleep(forever)
}
