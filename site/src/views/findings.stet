// Everything in the record that doesn't add up, with the ways to settle it.
import ../rules/boundaries { Pair }
import ../rules/dating { Conflict, Oddity, Suspect, by_suspect }
import ../rules/links { Link, readings_for }
import ../rules/routes { shortest_chain, way_round }
import ../rules/sequence { Group }
import ../rules/wall { Number }
import ../state/descriptions
import ../state/judgments
import ../state/notebook
import ../state/row_keys
import ../state/selection
import ../wording
import ./evidence { LinkRow }
import ./lighting { LightingArticle }

live suspects = by_suspect(notebook.study.conflicts)

pub live count = notebook.study.circles.size
  + @suspects.size
  + notebook.study.misplaced.size
  + notebook.study.questions.size

pub view Findings() {
  <div class="findings" tabindex="-1">
    for group in notebook.study.circles key row_keys.group(group) { <Circle group={group}/> }
    for suspect, conflicts in @suspects key "{suspect.find.id} {suspect.seems.name}" {
      <Suspicion suspect={suspect} conflicts={conflicts}/>
    }
    for id in notebook.study.misplaced { <Misplacement id={id}/> }
    for pair in notebook.study.questions key row_keys.pair(pair) { <Question pair={pair}/> }
    if @count == 0 {
      <p class="all-clear">"No order is circular, and no dates that count are in conflict."</p>
    }
    <Doubts/>
  </div>
}

view Circle(group: Group) {
  // Slips of the brush make short contacts, so those come first. A statement that two patches are
  // the same is listed once, though it makes two links.
  live causes = group.circle
    .filter(link => link.source != :equated or link.later < link.earlier)
    .sorted_by(weight_of)
  live undug_pits = group.members.filter(
    number => notebook.record.deposits.get(number) is some(it) and it.kind == :pit and not it.is_dug
  )

  <article class="finding circle">
    <header>
      <h3>"{wording.listed(group.members)} are in a circular order"</h3>
      <span class="buttons">
        for number in @undug_pits key row_keys.deposit(number) {
          <button
            class="small"
            data-tip="Say that it was dug into what's round it"
            on.click={descriptions.mark_dug(number)}
          >
            "Mark {number} dug"
          </button>
        }
      </span>
    </header>
    if @causes.first_where(link => link.source != :equated) is some(first) {
      <p>
        <strong>{wording.chain_text(way_round(group.circle, first))}</strong>
        " can't all be true. Correct one of these, or repaint a contact that's red on the wall."
      </p>
    }
    <ul>
      for link in @causes key row_keys.link(link) { <LinkRow link={link}/> }
    </ul>
  </article>
}

fn weight_of(link: Link) -> Int {
  notebook.study.survey.edges_along(link.stretch() else return 0)
}

view Suspicion(suspect: Suspect, conflicts: [Conflict]) {
  live find = suspect.find
  live is_old = suspect.seems == :too_old

  <article class="finding suspicion">
    <header>
      <h3>
        <SampleLink id={@find.id}/>
        " seems too {if @is_old { "old" } else { "young" }} for its position"
      </h3>
      <span class="buttons">
        <Excuse id={@find.id} seems={suspect.seems}/>
        <button class="small" on.click={judgments.judge(@find.id, :set_aside)}>
          "Set S{@find.id} aside"
        </button>
      </span>
    </header>
    <p>
      "It dates from {@find.range.text()} and is in deposit {@find.deposit}, which these samples make "
      if @is_old { "later than that:" } else { "earlier than that:" }
    </p>
    <ul>
      for conflict in conflicts key "{conflict.older.id} {conflict.younger.id}" {
        other = if @is_old { conflict.younger } else { conflict.older }
        <li class="evidence">
          <span>
            <SampleLink id={other.id}/>", {other.range.text()}"
            <small class="muted">" ({reason_for(conflict)})"</small>
          </span>
          <Excuse id={other.id} seems={if @is_old { Oddity.too_young } else { Oddity.too_old }}/>
        </li>
      }
    </ul>
  </article>
}

// The chain is shown because a wrong link may be to blame, and not a sample.
fn reason_for(conflict: Conflict) -> Text {
  (upper, lower) = (conflict.older.deposit, conflict.younger.deposit)
  if upper == lower { return "both are in {upper}" }
  if notebook.study.firm_order.reaches(upper, lower) {
    return wording.chain_text(shortest_chain(notebook.study.firm_order.links, upper, lower))
  }

  chain = shortest_chain(notebook.study.order.links, upper, lower)
  "{wording.chain_text(chain)}, by way of a circle, so settle that first"
}

view Excuse(id: Number, seems: Oddity) {
  live verdict = wording.excuse_for(seems)

  <button
    class="small"
    data-tip={wording.verdict_meaning(@verdict)}
    on.click={judgments.judge(id, @verdict)}
  >
    "Mark S{id} {@verdict.name}"
  </button>
}

// A sample that's in no deposit, or whose pin isn't on its own.
view Misplacement(id: Number) {
  sample = notebook.record.samples.get(id) else return
  paint = notebook.record.wall.under(sample.place)

  <article class="finding misplacement">
    <header>
      <h3>
        <SampleLink id={id}/>
        match (sample.deposit, paint) {
          (none, _) => " isn't in any deposit"
          (some(own), some(other)) => " belongs to {own}, but its pin is on {other}"
          (some(own), none) => " belongs to {own}, but its pin is on bare wall"
        }
      </h3>
      if paint is some(number) {
        <span class="buttons">
          <button class="small" on.click={judgments.move_to_its_pin(id)}>
            "Move S{id} to {number}"
          </button>
        </span>
      }
    </header>
    if sample.deposit is some(own) {
      <p>"If it came from {own}, drag its pin there, or paint {own} back under it."</p>
    } else {
      <p>"It dates nothing until you drag its pin into one, or paint one under it."</p>
    }
  </article>
}

view Question(pair: Pair) {
  <LightingArticle class="finding question" stretch={:boundary(pair)}>
    <h3>"{pair.low} and {pair.high} touch, but have no order"</h3>
    <span class="buttons">
      for reading in readings_for(pair) key row_keys.reading(reading) {
        <button class="small" on.click={judgments.give_reading(reading)}>
          {wording.reading_text(reading)}
        </button>
      }
    </span>
  </LightingArticle>
}

// A sample that the user has doubted stays in sight.
view Doubts() {
  <ul class="doubts">
    for id, sample in notebook.record.samples key id {
      if sample.verdict == :trusted { continue }
      <li class="evidence">
        <span>
          <SampleLink id={id}/>
          ", {sample.range.text()}, is {wording.verdict_name(sample.verdict).lower_ascii()}."
          <small class="muted">" {wording.verdict_meaning(sample.verdict)}"</small>
        </span>
        <button class="small" on.click={judgments.judge(id, :trusted)}>"Trust S{id} again"</button>
      </li>
    }
  </ul>
}

pub view SampleLink(id: Number) {
  <button class="link" on.click={selection.choose_sample(id)}>
    {wording.sample_title(notebook.record, id)}
  </button>
}
