// The samples' pins, as they're drawn on the wall.
import ../drawing/outlines { scale }
import ../rules/strokes { middle }
import ../state/easel
import ../state/notebook
import ../state/selection

pub view Pins() {
  for id, sample in notebook.record.samples key id {
    at = middle(easel.shown_place(id, sample.place))
    is_troubled = notebook.study.is_disputed(id) or notebook.study.misplaced.has(id)

    <g
      class="pin"
      class.troubled={is_troubled}
      class.doubted={sample.verdict != :trusted}
      class.chosen={selection.sample == id}
      transform="translate({at.x * scale} {at.y * scale})"
      data-sample={id}
    >
      <path
        d="M0 0l-5-9h-6q-5 0-5-5v-8q0-5 5-5h22q5 0 5 5v8q0 5-5 5h-6z"
        transform="scale(1 {easel.pin_facing(at)})"
      />
      <circle r="2.5"/>
      <text y={4.5 - 18.0 * easel.pin_facing(at)}>"S{id}"</text>
    </g>
  }
}
