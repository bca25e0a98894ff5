// Rows that each give one piece of evidence for the order, with the buttons that correct it.
import icons { Icon }
import widgets/menus { Menu, RadioItem }
import ../rules/boundaries { Pair, Stretch }
import ../rules/contacts { Contact }
import ../rules/links { Link, Reading, Statement, readings_for }
import ../state/judgments
import ../state/notebook
import ../wording
import ./lighting { LightingItem, VanishingButton }

pub view LinkRow(link: Link) {
  if link.stretch() is some(stretch) {
    <StretchRow stretch={stretch}/>
  } else {
    <StatementRow
      statement={Statement {
        first: link.later,
        relation: if link.source == :equated { :same_as } else { :later_than },
        second: link.earlier,
      }}
    />
  }
}

pub view StretchRow(stretch: Stretch) {
  <LightingItem class="evidence" stretch={stretch}>
    <span>
      {wording.stretch_text(notebook.study, stretch)}
      <small class="muted">
        " {wording.length_text(notebook.study, stretch)}"
        if stretch is :contact(contact) {
          match notebook.record.corrections.get(contact) {
            some(:reversed) => ", which you reversed"
            some(:set_aside) => ", which you set aside"
            none => ""
          }
        } else if notebook.record.reading_of(stretch.pair()) is some(reading) {
          if reading.verb == :no_order {
            ", with no order by your reading"
          } else {
            ", by your reading"
          }
        }
      </small>
    </span>
    <StretchButtons stretch={stretch}/>
  </LightingItem>
}

pub view StretchButtons(stretch: Stretch) {
  <span class="buttons">
    if stretch is :contact(contact) {
      <CorrectionButtons contact={contact}/>
    } else if notebook.record.reading_of(stretch.pair()) is some(reading) {
      <WithdrawReading reading={reading}/>
    }
    if notebook.study.survey.touches(stretch.pair()) { <ReadingMenu pair={stretch.pair()}/> }
  </span>
}

view ReadingMenu(pair: Pair) {
  live given = notebook.record.reading_of(pair).map(wording.reading_text)

  <Menu
    class="small icon"
    aria-label="Give a reading of {pair.low} and {pair.high}"
    data-tip="Say which cuts, abuts or seals the other"
  >
    view label() { <Icon name={icons.pencil}/> }
    for at, reading in readings_for(pair) key at {
      text = wording.reading_text(reading)
      <RadioItem
        checked={@given == text}
        on.click={if @given != text { judgments.give_reading(reading) }}
      >
        {text}
      </RadioItem>
    }
  </Menu>
}

pub view WithdrawReading(reading: Reading) {
  <VanishingButton
    class="small"
    aria-label="Withdraw {wording.reading_text(reading)}"
    on.click={judgments.withdraw_reading(reading.pair())}
  >
    "Withdraw"
  </VanishingButton>
}

view CorrectionButtons(contact: Contact) {
  live name = "{contact.upper} over {contact.lower}"

  if notebook.record.corrections.has(contact) {
    <VanishingButton
      class="small"
      aria-label="Restore {@name}"
      on.click={judgments.correct(contact, none)}
    >
      "Restore"
    </VanishingButton>
  } else {
    <VanishingButton
      class="small"
      aria-label="Reverse {@name}"
      data-tip="Say that {contact.lower} is really the later"
      on.click={judgments.correct(contact, :reversed)}
    >
      "Reverse"
    </VanishingButton>
    <VanishingButton
      class="small"
      aria-label="Set aside {@name}"
      data-tip="Say that this contact gives no order"
      on.click={judgments.correct(contact, :set_aside)}
    >
      "Set aside"
    </VanishingButton>
  }
}

pub view StatementRow(statement: Statement) {
  live text = wording.statement_text(statement)

  <li class="evidence">
    <span>{@text}<small class="muted">" by your statement"</small></span>
    <button class="small" aria-label="Withdraw {@text}" on.click={judgments.withdraw(statement)}>
      "Withdraw"
    </button>
  </li>
}
