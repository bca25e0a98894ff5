// Asks for a sample's name and dates.
import widgets/dialog { AlertDialog }
import ../state/notebook
import ../state/sample_form { Entry, Mistake }

table advice(mistake: Mistake) -> Str {
  :unreadable_earliest => "Write the earliest year as in 350 BC or AD 120. There is no year 0."
  :unreadable_latest   => "Write the latest year as in 350 BC or AD 120. There is no year 0."
  :backward            => "The latest year comes before the earliest. A year BC needs its “BC”."
  :changed_elsewhere   => "Another tab has changed or removed this sample. Cancel to see how it stands."
}

pub view SampleDialog(start: Entry) {
  var typed = start
  var mistake: Mistake? = none
  live title = if start.id is some(id) { "Edit sample S{id}" } else { "New sample" }
  live reading: Text? = ("Read as {@typed.range().text()}." catch _ { none })

  fn submit() {
    sample_form.save(@typed) catch e { @mistake = e }
  }

  // A plain Dialog would close at a click outside it, and lose what had been typed.
  <AlertDialog aria-label={@title} on.close={sample_form.close()}>
    <form on.submit={submit()} on.input={@mistake = none}>
      <hgroup>
        <h2>{@title}</h2>
        if start.deposit() is some(number) {
          <p>"It's pinned in deposit {number}."</p>
        } else if notebook.record.wall.under(start.place) is not none {
          <p>"It isn't in any deposit, so it won't date anything yet."</p>
        } else {
          <p>"It's pinned to the bare wall, so it won't date anything yet."</p>
        }
      </hgroup>
      <label>
        "What it is"
        <input autofocus placeholder="Charcoal, a coin, a sherd" value={edit @typed.name}/>
      </label>
      <div class="years">
        <label>
          "Earliest year"
          <input
            placeholder="350 BC"
            aria-invalid={@mistake == :unreadable_earliest}
            value={edit @typed.earliest}
          />
        </label>
        <label>
          "Latest year"
          <input
            placeholder="AD 120"
            aria-invalid={@mistake is some(:unreadable_latest | :backward)}
            value={edit @typed.latest}
          />
        </label>
      </div>
      if @mistake is some(made) {
        <p class="danger" role="alert">{advice(made)}</p>
      } else {
        <p class="muted reading">
          {@reading else "Use calendar years. For a single year, leave the latest blank."}
        </p>
      }
      <footer>
        <button type="button" on.click={sample_form.close()}>"Cancel"</button>
        <button class="primary">
          if start.id is none { "Pin sample" } else { "Save" }
        </button>
      </footer>
    </form>
  </AlertDialog>
}
