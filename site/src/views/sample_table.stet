// Every sample, with what the sequence makes of it.
import fields
import extra/data_table { column }
import ../rules/trench { Sample }
import ../rules/wall { Number }
import ../state/notebook
import ../wording
import ./findings { SampleLink }

// The range is sorted by its earliest year.
data SampleEntry {
  id: Number,
  title: Text,
  deposit: Text,
  earliest: Int,
  range: Text,
  standing: Text,
}

SampleEntry is fields.Fields

fn entry_for(id: Number, sample: Sample) -> SampleEntry {
  SampleEntry {
    id,
    title: wording.sample_title(notebook.record, id),
    deposit: sample.deposit.map(number => wording.deposit_title(notebook.record, number))
      else "None",
    earliest: sample.range.earliest,
    range: sample.range.text(),
    standing: wording.sample_standing(notebook.study, id),
  }
}

pub view SampleTable() {
  // Dates with more than four digits need more room, which the names would otherwise have.
  live extra = if notebook.record.samples.any((_, it) => it.range.earliest < -9999) {
    70
  } else {
    0
  }

  live columns = [
    column("title", "Sample"),
    column("deposit", "In deposit"),
    column("earliest", "Its own range", width: 170 + @extra),
    column("standing", "In the sequence", width: 260 + @extra),
  ]
  live table = data_table.table(
    notebook.record.samples.map(entry_for),
    it => "{it.id}",
    @columns,
    is_paged: false,
  )

  <data_table.Table
    table={@table}
    label="Samples"
    empty="Pick the Sample tool, and click where one was taken."
    cell={SampleCell}
    class="ledger"
  />
}

view SampleCell(entry: SampleEntry, field: Text) {
  match field {
    "title" => <SampleLink id={entry.id}/>
    "deposit" => "{entry.deposit}"
    "earliest" => "{entry.range}"
    else => <span class.danger={notebook.study.is_disputed(entry.id)}>{entry.standing}</span>
  }
}
