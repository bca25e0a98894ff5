// The tabs under the wall.
import widgets/tabs { Panel, Tabs }
import ./contact_table { ContactTable }
import ./findings { Findings }
import ./sample_table { SampleTable }
import ./timeline { Timeline }

table Ledger | label: Str {
  findings   | "Findings"
  dates      | "Dates"
  contacts   | "Contacts"
  samples    | "Samples"
}

var shown = Ledger.findings

pub view Ledgers() {
  <section class="sheet ledgers" aria-label="Evidence">
    <Tabs
      id="ledgers"
      aria-label="Evidence"
      items={Ledger.all}
      selected={@shown}
      on.select={@shown = value}
    >
      view label(ledger) {
        {ledger.label}
        if ledger == :findings and findings.count > 0 {
          " " <span class="badge danger">"{findings.count}"</span>
        }
      }
    </Tabs>
    <Panel id="ledgers">
      match @shown {
        :findings => <Findings/>
        :dates => <Timeline/>
        :contacts => <ContactTable/>
        :samples => <SampleTable/>
      }
    </Panel>
  </section>
}
