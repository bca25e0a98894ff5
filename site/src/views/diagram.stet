// The diagram of the order, which archaeologists call a Harris matrix.
import extra/zoomable { Zoomable }
import ../drawing/boxes { arrange, caption_x, tag_height, tag_width, tag_x }
import ../drawing/layout { Frame, Route }
import ../rules/excerpt { DiagramBox }
import ../rules/links { Link }
import ../rules/trench { Kind }
import ../rules/wall { Number }
import ../state/descriptions
import ../state/easel
import ../state/notebook
import ../state/row_keys
import ../state/selection
import ../wording
import ./soils { Soil }

// A small diagram is given a wider view, so that its boxes aren't blown up.
const least_width = 380.0
const least_height = 480.0

// The zoom buttons go under the diagram.
const button_room = 52.0

pub view Diagram() {
  live dates = Map.of(
    notebook.excerpt.boxes,
    it => (it.head, wording.group_dates_text(notebook.study, it.group)),
  )
  live placed = arrange(notebook.excerpt, notebook.record.wall, @dates)
  live width = max(@placed.width + 16.0, least_width)
  live height = max(@placed.height + button_room, least_height)

  if @placed.frames.is_empty() {
    <p class="empty">"Each deposit that you add will appear here, over whatever it lies on."</p>
    return
  }

  <Zoomable label="Sequence diagram" fills={true}>
    <svg
      class="diagram"
      viewBox="{(@placed.width - @width) / 2.0} -8 {@width} {@height}"
      width={@width}
      height={@height}
    >
      for route in @placed.routes { <Connector route={route}/> }
      for box in notebook.excerpt.boxes key row_keys.group(box.group) {
        frame = @placed.frames.first_where(it => it.head == box.head) else continue
        <DrawnBox box={box} frame={frame} dates={@dates[frame.head]}/>
      }
    </svg>
  </Zoomable>
}

pub view LeftOutNote() {
  if notebook.excerpt.left_out.is_empty() { return }

  <div class="left-out">
    <p>"Left out: {wording.listed(notebook.excerpt.left_out)}"</p>
    <button class="small" on.click={descriptions.put_all_back()}>"Put all back"</button>
  </div>
  <Warning
    trouble="in a circular order"
    numbers={notebook.excerpt.missing_from_circles(notebook.study)}
  />
  <Warning
    trouble="with a sample in conflict"
    numbers={notebook.excerpt.missing_from_conflicts(notebook.study)}
  />
}

view Warning(trouble: Str, numbers: [Number]) {
  if numbers.is_empty() { return }

  <p class="left-out-warning">"Left out, but {trouble}: {wording.listed(numbers)}"</p>
}

view Connector(route: Route) {
  live top = selection.standing_of(route.line.later)
  live bottom = selection.standing_of(route.line.earlier)

  // A line is on a chain through the chosen deposit if it's wholly over it, or wholly under it, or
  // passes through where it's left out.
  live is_on_chain = @bottom is some(:later | :together)
    or @top is some(:earlier | :together)
    or (@top == :later and @bottom == :earlier)

  <path
    class="line"
    class.on-chain={@is_on_chain}
    class.faded={easel.is_studying and not @is_on_chain}
    d={route.path}
    data-line="{route.line.later}-{route.line.earlier}"
  />
}

view DrawnBox(box: DiagramBox, frame: Frame, dates: Str) {
  live is_circular = box.is_circular()
  live standing = selection.standing_of(box.head)
  live name = if @is_circular { "Circular order" } else { name_of(box) }
  live middle = frame.height / 2.0

  <g
    class="box"
    role="presentation"
    class.circular={@is_circular}
    class.chosen={@standing == :together}
    class.faded={easel.is_studying and @standing == :unordered}
    transform="translate({frame.x} {frame.y})"
    data-head={box.head}
    on.click={selection.choose_deposit(box.head)}
  >
    <rect class="frame" width={frame.width} height={frame.height} rx="7"/>
    for at, link in box.arrows() key at { <Arrow box={box} link={link} middle={@middle}/> }
    for number in box.members key row_keys.deposit(number) {
      x = tag_x(box, number)
      if number != box.head and not @is_circular {
        <text class="equals" x={x - 7.0} y={@middle + 4.5}>"="</text>
      }
      <Tag number={number} x={x} y={@middle - tag_height / 2.0}/>
    }
    <text class="name" x={caption_x(box)} y={@middle - 3.0}>{wording.shortened(@name, 18)}</text>
    <text
      class="dates"
      class.trouble={notebook.study.limits(box.head).is_impossible()}
      x={caption_x(box)}
      y={@middle + 11.5}
    >
      {dates}
    </text>
  </g>
}

fn name_of(box: DiagramBox) -> Text {
  deposit = notebook.record.deposits.get(box.head) else return ""
  wording.deposit_name(deposit)
}

// One link of a circle. It goes over the tags if it leads to the right, and under them otherwise.
view Arrow(box: DiagramBox, link: Link, middle: F64) {
  live from = tag_x(box, link.later) + tag_width / 2.0
  live to = tag_x(box, link.earlier) + tag_width / 2.0
  live side = if @from < @to { -1.0 } else { 1.0 }
  live edge = middle + @side * (tag_height / 2.0 + 1.0)
  live peak = @edge + @side * 19.0

  <path
    class="arrow"
    class.equated={link.source == :equated}
    data-link="{link.later}-{link.earlier}"
    d="M{@from} {@edge}C{@from} {@peak} {@to} {@peak} {@to} {@edge}m-4 {@side * 5.0}l4 {-@side * 5.0}l4 {@side * 5.0}"
  />
}

table tag_shape(kind: Kind) -> Str {
  :layer => "M4 0h26q4 0 4 4v20q0 4-4 4H4q-4 0-4-4V4q0-4 4-4z"
  :wall  => "M0 28V0h9v4h4V0h8v4h4V0h9v28z"
  :pit   => "M0 0h34q-1 28-17 28T0 0z"
}

view Tag(number: Number, x: F64, y: F64) {
  deposit = notebook.record.deposits.get(number) else return

  <g
    class="tag"
    transform="translate({x} {y})"
    role="button"
    tabindex="0"
    aria-label="Deposit {number} in the diagram"
    on.click={
      event.stop_propagation()
      selection.choose_deposit(number)
    }
    on.keydown.enter={selection.choose_deposit(number)}
    on.keydown.space.prevent={selection.choose_deposit(number)}
  >
    <Soil class="shape" material={deposit.material} d={tag_shape(deposit.kind)}/>
    <text x={tag_width / 2.0} y="18.5">"{number}"</text>
  </g>
}
