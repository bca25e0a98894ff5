// Every sample, with what the sequence makes of it.
import fields
import extra/data_table { column }
import ../state/notebook
import ../wording
import ./findings { SampleLink }

data SampleEntry { id: Int, deposit: Int?, earliest: Int, range: Text, standing: Text }
SampleEntry is fields.Fields { writes_null = true }

fn entries() -> List<SampleEntry> {
  notebook.record.samples.map((id, sample) => SampleEntry {
    id,
    deposit: if notebook.record.wall.at(sample.place.x, sample.place.y) is some(number) {
      number
    } else {
      none
    },
    earliest: sample.range.earliest,
    range: sample.range.text(),
    standing: wording.sample_standing(notebook.study, id),
  })
}

pub view SampleTable() {
  live columns = [
    column("id", "Sample"),
    column("deposit", "In deposit"),
    column("earliest", "Its own range"),
    column("standing", "In the sequence"),
  ]
  live table = data_table.table(entries(), it => "{it.id}", @columns, is_paged: false)

  <data_table.Table
    table={@table}
    label="Samples"
    empty="Pick the Sample tool, and click where one was taken."
    cell={SampleCell}
    class="ledger"
  />
}

view SampleCell(entry: SampleEntry, field: Text) {
  match field {
    "id" => <SampleLink id={entry.id}/>
    "deposit" => if entry.deposit is some(number) {
      "{wording.deposit_title(notebook.record, number)}"
    } else {
      "None"
    }
    "earliest" => "{entry.range}"
    else => <span class.danger={notebook.study.is_disputed(entry.id)}>{entry.standing}</span>
  }
}
