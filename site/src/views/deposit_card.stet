// All about the chosen deposit: its description, its dates and its place in the order.
import icons { Icon }
import ../rules/boundaries { Stretch }
import ../rules/links { Statement }
import ../rules/order { Standing }
import ../rules/trench { Deposit, Kind, Material }
import ../rules/wall { Number }
import ../rules/years { year_text }
import ../state/descriptions
import ../state/judgments
import ../state/notebook
import ../state/number_entry
import ../state/row_keys
import ../wording
import ./evidence { StatementRow, StretchRow }
import ./findings { SampleLink }

pub view DepositCard(number: Number) {
  deposit = notebook.record.deposits.get(number) else return

  <header>
    <h2>"Deposit {number}"</h2>
    <strong class="dates">{wording.dates_text(notebook.study, number)}</strong>
    <button
      class="ghost icon small"
      aria-label="Remove deposit"
      data-tip="Remove deposit"
      on.click={descriptions.remove_deposit(number)}
    >
      <Icon name={icons.trash_2}/>
    </button>
  </header>
  <Description number={number} deposit={deposit}/>
  <StatementForm number={number} key={row_keys.deposit(number)}/>
  <Facts number={number}/>
  <ul class="links">
    for statement in notebook.record.statements key row_keys.statement(statement) {
      if statement.first == number or statement.second == number {
        <StatementRow statement={statement}/>
      }
    }
    for stretch in stretches_around(number) key row_keys.stretch(stretch) {
      <StretchRow stretch={stretch}/>
    }
  </ul>
}

// What's over the deposit comes first.
fn stretches_around(number: Number) -> List<Stretch> {
  notebook.study.stretches.filter(it => it.pair().has(number)).sorted_by(it => {
    (first, second) = notebook.study.ends_of(it)
    (first == number, first, second)
  })
}

view Description(number: Number, deposit: Deposit) {
  <div class="description">
    <NumberField number={number} key={row_keys.deposit(number)}/>
    <label>
      "Name"
      <input
        placeholder={wording.material_name(deposit.material)}
        value={deposit.name}
        on.input={descriptions.rename(number, value)}
      />
    </label>
    <label>
      "Kind"
      <select
        value={deposit.kind}
        on.change={descriptions.describe(number, Deposit { ..deposit, kind: value })}
      >
        for kind in Kind.all { <option value={kind.name}>{kind.name}</option> }
      </select>
    </label>
    <label>
      "Material"
      <select
        value={deposit.material}
        on.change={descriptions.describe(number, Deposit { ..deposit, material: value })}
      >
        for material in Material.all {
          <option value={material.name}>{wording.material_name(material)}</option>
        }
      </select>
    </label>
    <label class="tick">
      <input
        type="checkbox"
        checked={deposit.is_dug}
        on.change={descriptions.describe(number, Deposit { ..deposit, is_dug: checked })}
      />
      "Dug"
    </label>
    <label class="tick whole-row">
      <input
        type="checkbox"
        checked={deposit.is_left_out}
        on.change={descriptions.describe(number, Deposit { ..deposit, is_left_out: checked })}
      />
      "Leave out of the diagram"
    </label>
  </div>
}

view NumberField(number: Number) {
  // A field that's removed never hears that it was left.
  task finish_when_gone {
    on_exit(() => number_entry.finish())
    await sleep(forever)
  }

  <label>
    "Number"
    <input
      id={number_entry.field_id}
      inputmode="numeric"
      value={number_entry.text_for(number)}
      on.input={number_entry.type_in(number, value)}
      on.keydown.enter={number_entry.finish()}
      on.blur={number_entry.finish_at_blur()}
    />
  </label>
}

table Assertion | label: Str {
  same          | "the same as"
  later         | "later than"
  earlier       | "earlier than"
}

view StatementForm(number: Number) {
  var assertion = Assertion.same
  var picked = ""
  live others = notebook.record.deposits.keys().filter(it => it != number).sorted()
  live other = @others.first_where(it => "{it}" == @picked)

  fn state() {
    second = @other else return
    judgments.state(match @assertion {
      :same => Statement { first: number, relation: :same_as, second }
      :later => Statement { first: number, relation: :later_than, second }
      :earlier => Statement { first: second, relation: :later_than, second: number }
    })

    @picked = ""
  }

  <form class="statement" on.submit={state()}>
    <span>"{number} is"</span>
    <select aria-label="Relation" value={edit @assertion}>
      for it in Assertion.all { <option value={it.name}>{it.label}</option> }
    </select>
    <select aria-label="Other deposit" value={edit @picked}>
      <option value="">"choose…"</option>
      for it in @others {
        <option value="{it}">{wording.deposit_title(notebook.record, it)}</option>
      }
    </select>
    <button disabled={@other is none}>"State"</button>
  </form>
}

view Facts(number: Number) {
  live limits = notebook.study.limits(number)
  live is_circular = notebook.study.is_circular(number)

  <dl class="facts">
    if @limits.floor is some(find) {
      <div>
        <dt>"Not before"</dt>
        <dd>
          "{year_text(find.range.earliest)}, by "<SampleLink id={find.id}/>" in {find.deposit}"
        </dd>
      </div>
    }
    if @limits.ceiling is some(find) {
      <div>
        <dt>"Not after"</dt>
        <dd>"{year_text(find.range.latest)}, by "<SampleLink id={find.id}/>" in {find.deposit}"</dd>
      </div>
    }
    <Relatives
      number={number}
      standing={:together}
      label={if @is_circular { "In a circle with" } else { "The same as" }}
    />
    <Relatives number={number} standing={:earlier} label="Earlier than"/>
    <Relatives number={number} standing={:later} label="Later than"/>
    <Relatives number={number} standing={:unordered} label="No order with"/>
  </dl>
}

view Relatives(number: Number, standing: Standing, label: Str) {
  live others = notebook.record.deposits.keys()
    .sorted()
    .filter(other => other != number and notebook.study.order.standing(number, other) == standing)

  if not @others.is_empty() {
    <div><dt>{label}</dt><dd>{wording.listed(@others)}</dd></div>
  }
}
