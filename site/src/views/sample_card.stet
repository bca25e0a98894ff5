// All about the chosen sample, and the user's verdict on it.
import icons { Icon }
import ../rules/dating { Verdict }
import ../rules/wall { Number }
import ../state/descriptions
import ../state/judgments
import ../state/notebook
import ../state/sample_form
import ../wording

pub view SampleCard(id: Number) {
  sample = notebook.record.samples.get(id) else return

  <header>
    <h2>{wording.sample_title(notebook.record, id)}</h2>
    <button
      class="ghost icon small"
      aria-label="Edit sample"
      data-tip="Edit its name and dates"
      on.click={sample_form.begin_editing(id)}
    >
      <Icon name={icons.pencil}/>
    </button>
    <button
      class="ghost icon small"
      aria-label="Remove sample"
      data-tip="Remove sample"
      on.click={descriptions.remove_sample(id)}
    >
      <Icon name={icons.trash_2}/>
    </button>
  </header>
  <dl class="facts">
    <div><dt>"Its own range"</dt><dd>{sample.range.text()}</dd></div>
    if notebook.study.find_of(id) is some(find) {
      <div><dt>"Pinned in"</dt><dd>{wording.deposit_title(notebook.record, find.deposit)}</dd></div>
      <div><dt>"That deposit"</dt><dd>{wording.dates_text(notebook.study, find.deposit)}</dd></div>
    }
    <div><dt>"Standing"</dt><dd>{wording.sample_standing(notebook.study, id)}</dd></div>
  </dl>
  <label>
    "Your verdict"
    <select aria-label="Your verdict" value={sample.verdict} on.change={judgments.judge(id, value)}>
      for verdict in Verdict.all {
        <option value={verdict.name}>{wording.verdict_name(verdict)}</option>
      }
    </select>
    <small>{wording.verdict_meaning(sample.verdict)}</small>
  </label>
}
