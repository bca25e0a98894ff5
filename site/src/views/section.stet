// The drawing of the trench wall, which archaeologists call a section.
import ../drawing/labels { Label, label_height, label_width, place_labels }
import ../drawing/outlines { scale, stretch_path, trace_outlines }
import ../rules/boundaries { Stretch }
import ../rules/strokes { Point, middle }
import ../rules/wall { cell_centimeters, columns, rows }
import ../state/easel
import ../state/notebook
import ../state/number_entry
import ../state/selection
import ./lighting
import ./pins { Pins }
import ./soils { Soil }

const width = F64(columns) * scale
const height = F64(rows) * scale

// The margins hold the rulers.
const left = 40.0
const top = 10.0
const whole_width = left + width + 16.0
const whole_height = top + height + 24.0

// The event gives pixels on the screen, and the wall may be drawn at any size.
fn point_of(event: PointerEvent) -> Point {
  zoom = whole_width / max(event.width, 1.0)
  Point { x: (event.x * zoom - left) / scale, y: (event.y * zoom - top) / scale }
}

pub view Section() {
  var cursor: Point? = none
  var is_keyed = false

  fn steer(key: KeyEvent) {
    from = (@cursor else Point { x: F64(columns / 2), y: F64(rows / 2) }).cell()
    step = if key.shift { 1.0 } else { 3.0 }
    (across, down) = match key.key {
      "ArrowLeft" => (-step, 0.0)
      "ArrowRight" => (step, 0.0)
      "ArrowUp" => (0.0, -step)
      "ArrowDown" => (0.0, step)
      " " | "Enter" => (0.0, 0.0)
      else => return
    }

    key.prevent_default()
    to = middle(Point { x: middle(from).x + across, y: middle(from).y + down }.cell())
    (@cursor, @is_keyed) = (to, true)
    Window.scroll_into_view("wall-cursor")
    easel.drag(easel.keyboard, to)
    if key.key is " " | "Enter" and not key.repeat { easel.toggle_pen(to) }
  }

  <svg
    class="section tool-{easel.tool.name}"
    viewBox="{-left} {-top} {whole_width} {whole_height}"
    role="application"
    tabindex="0"
    aria-label="Trench wall"
    on.pointerdown={
      if event.button == 0 and not event.ctrl { easel.press(event.id, point_of(event)) }
    }
    on.pointermove={
      if not easel.is_held_by_keys { (@cursor, @is_keyed) = (point_of(event), false) }
      easel.drag(event.id, point_of(event))
    }
    // With the Select tool a finger scrolls, unless it has picked up a pin.
    on.touchstart={if easel.is_carrying { event.prevent_default() }}
    // A gesture ends here, before any click, so a typed number has to be applied first.
    on.pointerup={
      number_entry.finish_at_end_of_press()
      easel.release(event.id)
    }
    on.pointercancel={easel.cancel(event.id)}
    on.keydown={steer(event)}
    on.blur={easel.abandon()}
    on.pointerleave={if not @is_keyed { @cursor = none }}
  >
    <Paper/>
    <Deposits/>
    <Stretches/>
    <Pins/>
    <Guides cursor={@cursor}/>
    if @is_keyed and @cursor is some(at) {
      <path
        id="wall-cursor"
        class="guide cross"
        d="M{at.x * scale} {at.y * scale}m-12 0h24m-12-12v24"
      />
    }
  </svg>
}

view Deposits() {
  live traced = trace_outlines(easel.shown_wall)

  // These two spare placing the numbers again at each key that's typed in a name.
  live painted = notebook.record.wall
  live pinned = notebook.record.samples.values().map(it => it.place)
  live numbers = place_labels(@painted, @pinned)

  for outline in @traced {
    deposit = easel.shown_deposit(outline.number) else continue
    is_faded = easel.is_studying and selection.standing_of(outline.number) == :unordered
    <Soil
      class="deposit"
      class.faded={is_faded}
      material={deposit.material}
      d={outline.path}
      data-number={outline.number}
    />
  }
  for outline in @traced {
    if outline.number == easel.shown_choice {
      <path class="halo" d={outline.path}/>
      <path class="chosen" d={outline.path}/>
    } else if easel.is_studying and selection.standing_of(outline.number) == :together {
      <path class="chosen fellow" d={outline.path}/>
    }
  }
  for at, label in @numbers key at { <NumberLabel label={label}/> }
}

// The contacts and boundaries that cause a circle, and the one that's being pointed at.
view Stretches() {
  for group in notebook.study.circles {
    for stretch in group.circle.filter_map(link => link.stretch()) key "{stretch}" {
      <StretchMark class="circular" stretch={stretch}/>
    }
  }
  if lighting.lit is some(stretch) { <StretchMark class="pointed" stretch={stretch}/> }
}

view StretchMark(stretch: Stretch, ...g) {
  path = stretch_path(notebook.study.survey, stretch)
  if path.is_empty() { return }
  (first, second) = notebook.study.ends_of(stretch)

  <g ... data-contact="{first}-{second}">
    <path class="under" d={path}/>
    <path d={path}/>
  </g>
}

// The line that's being drawn, and the reach of the brush.
view Guides(cursor: Point?) {
  if easel.tool is :layer | :outline and easel.path.size > 1 {
    <polyline
      class="guide"
      points={easel.path.map(it => "{it.x * scale},{it.y * scale}").join(" ")}
    />
  }
  if easel.tool is :brush | :eraser and cursor is some(at) {
    <circle
      class="guide"
      cx={at.x * scale}
      cy={at.y * scale}
      r={F64(easel.brush_size) * scale / 2.0}
    />
  }
}

// Graph paper, with a line every 10 cm and a figure every 50.
view Paper() {
  live step = 10.0 / cell_centimeters * scale

  <rect class="paper" width={width} height={height}/>
  for line in 0..=(columns / 4) {
    x = F64(line) * @step
    <path class="grid" class.major={line % 5 == 0} d="M{x} 0V{height}"/>
    if line % 5 == 0 {
      <text class="ruler across" x={x} y={height + 16.0}>{meters(line)}</text>
    }
  }
  for line in 0..=(rows / 4) {
    y = F64(line) * @step
    <path class="grid" class.major={line % 5 == 0} d="M0 {y}H{width}"/>
    if line % 5 == 0 {
      <text class="ruler down" x="-6" y={y + 4.0}>{meters(line)}</text>
    }
  }
}

fn meters(decimeters: Int) -> Text { "{F64(decimeters) / 10.0} m" }

view NumberLabel(label: Label) {
  live center = middle(label.place)
  live shifted = middle(label.enlarged_place)
  live across = label_width(label.number)

  <g transform="translate({@center.x * scale} {@center.y * scale})">
    <g
      class="label"
      style.--shift="{(@shifted.x - @center.x) * scale}px {(@shifted.y - @center.y) * scale}px"
    >
      <rect
        x={-@across / 2.0}
        y={-label_height / 2.0}
        width={@across}
        height={label_height}
        rx={label_height / 2.0}
      />
      <text y="4.5">"{label.number}"</text>
    </g>
  </g>
}
