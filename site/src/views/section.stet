// The drawing of the trench wall, which archaeologists call a section.
import ../drawing/labels { Label, place_labels }
import ../drawing/outlines { scale, trace_outlines }
import ../rules/strokes { middle }
import ../rules/wall { cell_centimeters, columns, rows }
import ../state/notebook
import ./soils { Soil }

const width = F64(columns) * scale
const height = F64(rows) * scale

// The margins hold the rulers.
const left = 40.0
const top = 10.0
const whole_width = left + width + 16.0
const whole_height = top + height + 24.0

pub view Section() {
  live painted = notebook.record.wall
  live traced = trace_outlines(@painted)
  live numbers = place_labels(@painted, [])

  <svg
    class="section"
    viewBox="{-left} {-top} {whole_width} {whole_height}"
    role="img"
    aria-label="Trench wall"
  >
    <Paper/>
    for outline in @traced {
      deposit = notebook.record.deposits.get(outline.number) else continue
      <Soil
        class="deposit"
        material={deposit.material}
        d={outline.path}
        data-number={outline.number}
      />
    }
    for at, label in @numbers key at { <NumberLabel label={label}/> }
  </svg>
}

// Graph paper, with a line every 10 cm and a figure every 50.
view Paper() {
  live step = 10.0 / cell_centimeters * scale

  <rect class="paper" width={width} height={height}/>
  for line in 0..=(columns / 4) {
    x = F64(line) * @step
    <path class="grid" class.major={line % 5 == 0} d="M{x} 0V{height}"/>
    if line % 5 == 0 {
      <text class="ruler across" x={x} y={height + 16.0}>{meters(line)}</text>
    }
  }
  for line in 0..=(rows / 4) {
    y = F64(line) * @step
    <path class="grid" class.major={line % 5 == 0} d="M0 {y}H{width}"/>
    if line % 5 == 0 {
      <text class="ruler down" x="-6" y={y + 4.0}>{meters(line)}</text>
    }
  }
}

fn meters(decimeters: Int) -> Text { "{F64(decimeters) / 10.0} m" }

view NumberLabel(label: Label) {
  live center = middle(label.place)
  live half = 6.5 + 4.0 * F64("{label.number}".size)

  <g class="label" transform="translate({@center.x * scale} {@center.y * scale})">
    <rect x={-@half} y="-10.5" width={2.0 * @half} height="21" rx="10.5"/>
    <text y="4.5">"{label.number}"</text>
  </g>
}
