// The sample that's being typed in. Nothing is recorded until its dates can be read.
import widgets/toasts
import ../rules/trench { Sample, next_number }
import ../rules/wall { Cell, Number }
import ../rules/years { Range, parse_year, year_text }
import ./notebook
import ./selection

// `id` and `original` are none for a new sample.
pub data Entry {
  id: Number? = none,
  original: Sample? = none,
  place: Cell,
  name: Text = "",
  earliest: Text = "",
  latest: Text = "",
}

pub type Mistake = unreadable_earliest | unreadable_latest | backward | changed_elsewhere

pub var entry: Entry? = none

pub fn begin_at(place: Cell) { @entry = Entry { place } }

pub fn begin_editing(id: Number) {
  sample = notebook.record.samples.get(id) else return
  (earliest, latest) = (year_text(sample.range.earliest), year_text(sample.range.latest))
  @entry = Entry { id, original: sample, place: sample.place, name: sample.name, earliest, latest }
}

pub fn close() { @entry = none }

// A blank latest year means that the sample dates from a single year.
pub fn Entry.range(self) -> Range {
  earliest = parse_year(@earliest) else fail Mistake.unreadable_earliest
  if @latest.is_blank() { return Range { earliest, latest: earliest } }
  latest = parse_year(@latest) else fail Mistake.unreadable_latest
  if latest < earliest { fail Mistake.backward }
  Range { earliest, latest }
}

// A new sample goes in whatever is under its pin, and one that's being edited stays where it is.
pub fn Entry.deposit(self) -> Number? {
  id = @id else return notebook.record.wall.under(@place)
  try notebook.record.samples.get(id)?.deposit
}

pub fn save(typed: Entry) {
  range = typed.range()
  id = typed.id
    else next_number(notebook.record.samples.keys())
    else return toasts.show("Every sample number is taken.", kind: :error)

  // The form doesn't set the verdict, the place or the deposit, so another tab may change those.
  current = copy notebook.record.samples.get(id)
  if current?.name != typed.original?.name or current?.range != typed.original?.range {
    fail Mistake.changed_elsewhere
  }

  name = typed.name.trim()
  sample = match current {
    some(was) => Sample { ..was, name, range }
    none => Sample { name, place: typed.place, deposit: typed.deposit(), range }
  }

  if notebook.change(it => it.put_sample(id, sample)) == :overtaken { return }
  selection.choose_sample(id)
  close()
}
