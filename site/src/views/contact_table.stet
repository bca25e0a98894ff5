// Every touching pair and every statement, with what became of each in the diagram.
import fields
import extra/data_table { column }
import ../rules/boundaries { Stretch }
import ../state/notebook
import ../state/row_keys
import ../wording
import ./evidence { StatementRow, StretchButtons, StretchRow, WithdrawReading }
import ./lighting { LightingTableRow }

data ContactEntry { stretch: Stretch, upper: Text, lower: Text, length: F64, outcome: Text }
ContactEntry is fields.Fields

fn entries() -> List<ContactEntry> {
  notebook.study.stretches.sorted_by(it => notebook.study.ends_of(it)).map(stretch => {
    (upper, lower) = notebook.study.ends_of(stretch)
    ContactEntry {
      stretch,
      upper: wording.deposit_title(notebook.record, upper),
      lower: wording.deposit_title(notebook.record, lower),
      length: wording.length_of(notebook.study, stretch),
      outcome: wording.stretch_outcome(notebook.record, notebook.study, notebook.excerpt, stretch),
    }
  })
}

pub view ContactTable() {
  live columns = [
    column("upper", "Deposit"),
    column("lower", "Lies over or meets"),
    column("length", "Length", width: 96, numeric: true),
    column("outcome", "In the diagram", width: 194, cell_class: "wrap"),
    column("correct", "Correct", sortable: false, width: 212, has_data: false),
  ]
  live table =
    data_table.table(entries(), it => row_keys.stretch(it.stretch), @columns, is_paged: false)

  <data_table.Table
    table={@table}
    label="Contacts"
    empty="No deposit touches another yet."
    class="ledger"
  >
    view row(index, row) {
      <LightingTableRow
        stretch={row.record.stretch}
        table={@table}
        index={index}
        row={row}
        cell={ContactCell}
      />
    }
  </data_table.Table>
  <Remarks/>
}

view ContactCell(entry: ContactEntry, field: Text) {
  match field {
    "upper" => "{entry.upper}"
    "lower" => "{entry.lower}"
    "length" => "{entry.length} cm"
    "outcome" => "{entry.outcome}"
    else => <StretchButtons stretch={entry.stretch}/>
  }
}

view Remarks() {
  live lapsed =
    notebook.record.corrections.keys().filter(it => not notebook.study.survey.contacts.has(it))
  live lapsed_readings =
    notebook.record.readings.filter(it => not notebook.study.survey.touches(it.pair()))

  if not notebook.record.statements.is_empty() {
    <h3>"Your statements"</h3>
    <ul class="statements">
      for statement in notebook.record.statements key row_keys.statement(statement) {
        <StatementRow statement={statement}/>
      }
    </ul>
  }
  if not @lapsed.is_empty() {
    <h3>"Corrections of contacts that are no longer painted"</h3>
    <p class="muted">"These have no effect, unless the contact is painted again."</p>
    <ul class="lapsed">
      for contact in @lapsed key row_keys.stretch(:contact(contact)) {
        <StretchRow stretch={:contact(contact)}/>
      }
    </ul>
  }
  if not @lapsed_readings.is_empty() {
    <h3>"Readings of boundaries that are no longer painted"</h3>
    <p class="muted">"These have no effect, unless the two deposits touch again."</p>
    <ul class="lapsed">
      for reading in @lapsed_readings key row_keys.reading(reading) {
        <li class="evidence">
          <span>
            {wording.reading_text(reading)}<small class="muted">" by your reading"</small>
          </span>
          <WithdrawReading reading={reading}/>
        </li>
      }
    </ul>
  }
}
