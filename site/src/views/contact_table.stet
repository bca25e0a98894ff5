// Every painted contact and every statement, with what became of each in the diagram.
import fields
import extra/data_table { column }
import ../rules/contacts { Contact }
import ../state/notebook
import ../state/selection
import ../wording
import ./evidence { ContactButtons, ContactRow, StatementRow }

data ContactEntry { contact: Contact, upper: Text, lower: Text, length: F64, outcome: Text }
ContactEntry is fields.Fields

fn entries() -> List<ContactEntry> {
  notebook.study.contacts.keys().sorted_by(it => (it.upper, it.lower)).map(contact => ContactEntry {
    contact,
    upper: wording.deposit_title(notebook.record, contact.upper),
    lower: wording.deposit_title(notebook.record, contact.lower),
    length: wording.length_of(notebook.study, contact),
    outcome: wording.contact_outcome(notebook.study, contact),
  })
}

pub view ContactTable() {
  live columns = [
    column("upper", "Deposit"),
    column("lower", "Lies over"),
    column("length", "Length", width: 96, numeric: true),
    column("outcome", "In the diagram", width: 230),
    column("correct", "Correct", sortable: false, width: 176, has_data: false),
  ]
  live table = data_table.table(entries(), it => "{it.contact}", @columns, is_paged: false)

  <data_table.Table
    table={@table}
    label="Contacts"
    empty="No deposit lies over another yet."
    class="ledger"
  >
    view row(index, row) {
      <data_table.TableRow
        table={@table}
        index={index}
        row={row}
        cell={ContactCell}
        on.pointerenter={selection.point_out(row.record.contact)}
        on.pointerleave={selection.point_out(none)}
      />
    }
  </data_table.Table>
  <Remarks/>
}

view ContactCell(entry: ContactEntry, field: Text) {
  match field {
    "upper" => "{entry.upper}"
    "lower" => "{entry.lower}"
    "length" => "{entry.length} cm"
    "outcome" => "{entry.outcome}"
    else => <ContactButtons contact={entry.contact}/>
  }
}

view Remarks() {
  live lapsed = notebook.record.corrections.keys().filter(it => not notebook.study.contacts.has(it))

  if not notebook.record.statements.is_empty() {
    <h3>"Your statements"</h3>
    <ul class="statements">
      for statement in notebook.record.statements key "{statement}" {
        <StatementRow statement={statement}/>
      }
    </ul>
  }
  if not @lapsed.is_empty() {
    <h3>"Corrections of contacts that are no longer painted"</h3>
    <p class="muted">"These have no effect, unless the contact is painted again."</p>
    <ul class="lapsed">
      for contact in @lapsed key "{contact}" { <ContactRow contact={contact}/> }
    </ul>
  }
}
