// A row for each group of deposits, with the years that it can date from and its samples' ranges.
import ../drawing/axis { Axis, axis_for }
import ../rules/dating { Find, Limits }
import ../rules/sequence { Group }
import ../state/notebook
import ../state/row_keys
import ../state/selection
import ../wording

pub view Timeline() {
  live scale = axis_for(notebook.study.finds.map(find => find.range))
  live rows = notebook.study.groups.sorted_by(group => later_count(group))

  if @scale is none {
    <p class="empty">
      "Pin a sample in a deposit, and its dates will spread through the sequence."
    </p>
  }

  years = @scale else return
  labels = years.labels()

  <Key/>
  <div class="timeline" style.--longest-label={labels.map(it => it.text.size).max()}>
    <div class="scale" aria-hidden="true">
      for label in labels {
        <div
          class.optional={label.room is not none}
          style.left="{years.percent(label.tick)}%"
          style.--room={label.room}
        >
          <span>{label.text}</span>
        </div>
      }
    </div>
    for group in @rows key row_keys.group(group) { <Row group={group} years={years}/> }
  </div>
}

// Sorting by this puts each group under all that are later than it.
fn later_count(group: Group) -> Int {
  notebook.study.groups.count(other => notebook.study.order.reaches(other.head, group.head))
}

view Key() {
  <ul class="key">
    <li><span class="mark window"></span>"When the deposit can have formed"</li>
    <li><span class="mark range"></span>"A sample's own range"</li>
    <li><span class="mark kept"></span>"What the sequence leaves of it"</li>
    <li><span class="mark gap"></span>"Years by which samples conflict"</li>
  </ul>
}

view Row(group: Group, years: Axis) {
  live limits = notebook.study.limits(group.head)
  live from: Int = @limits.earliest() else years.start
  live to: Int = @limits.latest() else years.end

  <div
    class="period"
    class.chosen={selection.standing_of(group.head) == :together}
    data-head={group.head}
  >
    <button class="link" on.click={selection.choose_deposit(group.head)}>
      {wording.group_title(notebook.record, group)}
    </button>
    <div class="track">
      for tick in years.ticks() { <i style.left="{years.percent(tick)}%"></i> }
      if @limits.is_impossible() {
        <Bar class="gap" years={years} from={@to} to={@from}/>
      } else if @limits.floor is not none or @limits.ceiling is not none {
        <Bar
          class="window"
          class.open-start={@limits.floor is none}
          class.open-end={@limits.ceiling is none}
          years={years}
          from={@from}
          to={@to}
        />
      }
      for find in notebook.study.finds {
        if group.members.has(find.deposit) {
          <SampleLane find={find} limits={@limits} years={years}/>
        }
      }
    </div>
    <span class="when" class.danger={@limits.is_impossible()}>
      {wording.group_dates_text(notebook.study, group)}
    </span>
  </div>
}

view SampleLane(find: Find, limits: Limits, years: Axis) {
  live title = "{wording.sample_title(notebook.record, find.id)}, {find.range.text()}"

  <div
    class="lane"
    class.disputed={notebook.study.is_disputed(find.id)}
    class.doubted={find.verdict != :trusted}
    data-sample={find.id}
  >
    <Bar class="range" years={years} from={find.range.earliest} to={find.range.latest}/>
    if find.verdict == :trusted
        and limits.earliest() is some(from)
        and limits.latest() is some(to)
        and from <= to {
      <Bar class="kept" years={years} from={from} to={to}/>
    }
    <button
      class="link"
      style.left="{years.percent(find.range.latest)}%"
      aria-label={@title}
      data-tip={@title}
      on.click={selection.choose_sample(find.id)}
    >
      "S{find.id}"
    </button>
  </div>
}

view Bar(years: Axis, from: Int, to: Int, ...span) {
  <span
    ...
    style.left="{years.percent(from)}%"
    style.width="{(years.percent(to) - years.percent(from)).round_to(2)}%"
  ></span>
}
