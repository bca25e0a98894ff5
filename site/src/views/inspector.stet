// The panel about whatever is chosen.
import ../state/selection
import ./deposit_card { DepositCard }
import ./sample_card { SampleCard }

pub view Inspector() {
  <section class="sheet inspector" aria-label="Details" tabindex="-1">
    if selection.sample is some(id) {
      <SampleCard id={id}/>
    } else if selection.deposit is some(number) {
      <DepositCard number={number}/>
    } else {
      <h2>"Reading a trench wall"</h2>
      <ol>
        <li>
          <strong>"Paint"</strong>
          " layers, walls and pits. What lies directly over a deposit is later than it."
        </li>
        <li><strong>"Pin"</strong>" on samples. Their dates spread up and down the sequence."</li>
        <li>
          <strong>"Select"</strong>
          " a deposit to correct its contacts, or to say what it cuts, abuts or is the same as."
        </li>
      </ol>
    }
  </section>
}
