// The tool that's in hand, and the gesture that's being made with it. A gesture paints or moves
// things only when it's finished, so one that's interrupted leaves the wall as it was.
import widgets/toasts
import ../rules/strokes { Point, Shape, covered_cells, distance, middle }
import ../rules/trench { Deposit, Kind, Material, next_number }
import ../rules/wall { Cell, Number, Wall }
import ./notebook
import ./sample_form
import ./selection

pub table Tool | label: Str | shortcut: Str | hint: Str {
  select       | "Select"   | "v"           | "Click a deposit or a pin to read about it. Drag a pin to move it."
  layer        | "Layer"    | "l"           | "Draw the top of a layer. It fills down to the next boundary."
  outline      | "Outline"  | "o"           | "Draw round a pit or a patch. It cuts through whatever is there."
  block        | "Block"    | "k"           | "Drag from corner to corner, as for a wall."
  brush        | "Brush"    | "b"           | "Paint freehand, over whatever is there."
  eraser       | "Eraser"   | "e"           | "Rub back to the bare wall."
  sample       | "Sample"   | "s"           | "Click where a sample was taken, and give its dates. Drag a pin to move it."
}

// The brush's width, in cells.
pub type BrushSize = Int where 2 <= it <= 16

// `held` is the sample whose pin was picked up, if any. `fresh` is the deposit that a stroke adds
// if it paints something.
data Gesture { pointer: Int, held: Number?, fresh: Deposit?, path: List<Point> }

// The keyboard counts as a pointer, with an id that no real one has.
pub const keyboard = -2

pub var tool = Tool.select
pub var brush_size: BrushSize = 5
pub var is_magnified = false
var gesture: Gesture? = none

// While a deposit is being read about, and not painted, whatever has no order with it is faded.
pub live is_studying = @tool == :select and selection.deposit is not none

pub live is_painting = kind_for(@tool) is not none
pub live is_carrying = @gesture?.held is not none
pub live is_held_by_keys = @gesture?.pointer == keyboard
pub live path: List<Point> = if @gesture is some(it) { it.path } else { [] }

// The wall as it would be if the gesture ended now.
pub live shown_wall = with_gesture(notebook.record.wall)

live free_number = next_number(notebook.record.deposits.keys())

// The deposit that's chosen, or that the stroke under way would add.
pub live shown_choice = if @gesture?.fresh is none { selection.deposit } else { @free_number }

// Describes a deposit of `shown_wall`, which may not be in the record yet.
pub fn shown_deposit(number: Number) -> Deposit? {
  notebook.record.deposits.get(number) else try @gesture?.fresh
}

// What a stroke leaves behind. The eraser leaves bare wall.
fn paint_of(made: Gesture) -> Number? {
  if @tool == :eraser {
    none
  } else if made.fresh is none {
    selection.deposit
  } else {
    @free_number
  }
}

fn with_gesture(take painted: Wall) -> Wall {
  if @gesture is some(it) {
    paint = paint_of(it)
    for cell in cells_under(it) { painted.paint(cell, paint) }
  }

  painted
}

fn cells_under(made: Gesture) -> List<Cell> {
  // If the deposit goes in the middle of a stroke, that mustn't turn the brush into an eraser.
  if paint_of(made) is none and @tool != :eraser { return [] }

  // A stray click would leave a sliver, and that would make contacts.
  if @tool is :layer | :outline | :block and is_a_click(made.path) { return [] }
  shape: Shape = match @tool {
    :select | :sample => return []
    :layer => :layer
    :outline => :outline
    :block => :block
    :brush | :eraser => :brush(F64(@brush_size) / 2.0)
  }

  covered_cells(notebook.record.wall, shape, made.path)
}

// A click may slip a little.
fn is_a_click(along: [Point]) -> Bool { along.all(point => distance(along[0], point) < 1.5) }

pub fn take_up(chosen: Tool) {
  abandon()
  @tool = chosen
}

pub fn resize_brush(size: BrushSize) { @brush_size = size }

pub fn toggle_magnifier() { @is_magnified = not @is_magnified }

pub fn abandon() { @gesture = none }

pub fn cancel(pointer: Int) {
  if @gesture?.pointer == pointer { abandon() }
}

table kind_for(tool: Tool) -> Kind? {
  :layer or :brush              => :layer
  :outline                      => :pit
  :block                        => :wall
  :select or :eraser or :sample => none
}

table tool_for(kind: Kind) -> Tool {
  :layer => :layer
  :pit   => :outline
  :wall  => :block
}

// A second finger is ignored. Painting with no deposit chosen begins a new one.
pub fn press(pointer: Int, point: Point) {
  if @gesture is some(it) and it.pointer != pointer and it.pointer != keyboard { return }
  fresh = if selection.deposit is none { kind_for(@tool).map(fresh_deposit) } else { none }
  held = if @tool is :select | :sample { pin_at(point) } else { none }
  @gesture = Gesture { pointer, held, fresh, path: [point] }
}

pub fn drag(pointer: Int, point: Point) {
  if edit @gesture is some(it)
      and it.pointer == pointer
      and distance(it.path[it.path.size - 1], point) >= 0.4 {
    it.path.push(point)
  }
}

// Space puts the pen down or lifts it. Where there's nothing to draw or carry, it's a click.
pub fn toggle_pen(point: Point) {
  if @gesture is not none { return release(keyboard) }
  press(keyboard, point)
  if @tool is :select | :sample and not @is_carrying { release(keyboard) }
}

pub fn release(pointer: Int) {
  if @gesture?.pointer != pointer { return }
  made = @gesture.take() else return
  if made.held is some(id) { return put_down(id, made) }
  match @tool {
    :select => select_at(made.path[0])
    :sample => sample_form.begin_at(made.path[0].cell())
    :layer | :outline | :block | :brush | :eraser => finish_painting(made)
  }
}

// A pin near the top hangs downward, so that its head stays in the picture.
pub fn pin_facing(tip: Point) -> F64 {
  if tip.y < 3.0 { -1.0 } else { 1.0 }
}

// Later pins are drawn over earlier ones.
fn pin_at(point: Point) -> Number? {
  var found: Number? = none
  for id, sample in notebook.record.samples {
    tip = middle(sample.place)
    rise = (tip.y - point.y) * pin_facing(tip)
    if (point.x - tip.x).abs() <= 2.8 and -0.8 <= rise <= 4.7 { found = id }
  }

  found
}

// Where a pin is, allowing for its being carried.
pub fn shown_place(id: Number, place: Cell) -> Cell {
  if @gesture is some(it) and it.held == id { carried(place, it.path) } else { place }
}

// A click mustn't nudge a pin.
fn carried(place: Cell, along: [Point]) -> Cell {
  (from, to, tip) = (along[0], along[along.size - 1], middle(place))
  if is_a_click(along) { return place }
  Point { x: tip.x + to.x - from.x, y: tip.y + to.y - from.y }.cell()
}

fn put_down(id: Number, made: Gesture) {
  sample = notebook.record.samples.get(id) else return
  place = carried(sample.place, made.path)
  if not is_a_click(made.path) { notebook.change(it => it.drop_pin(id, place)) }
  selection.choose_sample(id)
}

fn select_at(point: Point) {
  selection.choose_deposit(notebook.record.wall.at(point.cell().x, point.cell().y))
}

fn finish_painting(made: Gesture) {
  cells = cells_under(made)

  // With no number free, a stroke covers nothing, and it's `add_deposit` that says why.
  if made.fresh is some(deposit) and (not cells.is_empty() or @free_number is none) {
    _ = add_deposit(deposit, cells)
    return
  }

  left = paint_of(made)
  if notebook.change(it => it.paint(cells, left)) != :needless or @tool == :eraser { return }
  toasts.show(
    if cells.is_empty() {
      "That covered nothing. {@tool.hint}"
    } else {
      "That's already this deposit. Add a new one to paint another."
    }
  )
}

// Adds a deposit, and picks up the tool that suits it.
pub fn begin_deposit(kind: Kind) {
  if add_deposit(fresh_deposit(kind), []) is not none { take_up(tool_for(kind)) }
}

// The deposit and its first paint are one step to undo.
fn add_deposit(deposit: Deposit, cells: [Cell]) -> Number? {
  number = @free_number else {
    toasts.show("Every number is taken.", kind: :error)
    return none
  }

  outcome = notebook.change(it => {
    it.put_deposit(number, deposit)
    it.paint(cells, number)
  })

  if outcome == :overtaken { return none }
  selection.choose_deposit(number)
  number
}

fn fresh_deposit(kind: Kind) -> Deposit {
  Deposit { kind, material: fresh_material(kind), is_dug: kind == :pit }
}

// The least used of the likely materials, so that a new deposit stands out from its neighbors.
fn fresh_material(kind: Kind) -> Material {
  likely: List<Material> = match kind {
    :layer => [:sand, :clay, :silt, :loam, :gravel, :ash, :mortar, :peat, :topsoil]
    :pit => [:refuse, :peat, :ash, :silt]
    :wall => [:stone, :brick]
  }

  likely.sorted_by(
    material => notebook.record.deposits.count((_, it) => it.material == material)
  )[0]
}
