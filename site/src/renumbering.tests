// A number that's typed on a deposit's card, and whatever is done next.
import json
import test_tabs { BoundingBox, BrowserTab, css, open_tab, wait }
import ./examples
import ./rules/sketches { pinned, recorded, sample }
import ./rules/trench { Trench }
import ./state/easel { Tool }
import ./testing { lines, open_with, stroke, these }

with test_tabs

fn type_number(tab: BrowserTab, deposit: Int, typed: Str) {
  tab.click("Deposit {deposit}")
  tab.type("Number", typed)
}

test "Tab goes from a new number to Name, with or without Enter" {
  tab = open_tab("/")
  type_number(tab, 5, "105")
  if each(false, true) {
    tab.press("enter")
    expect tab.is_focused("Number")
  }

  tab.press("tab")
  expect tab.is_focused("Name")
  for key in "control+a R o o f space f a l l".words() { tab.press(key) }
  expect tab.count(css(".swatch")) == 14
  expect tab.texts(css(".box[data-head='105'] text")) == ["105", "Roof fall", "AD 210–340"]
  expect Set.of(lines(tab).keys().filter(it => it.contains("105")))
    == these("3-105 4-105 105-6 105-9")
}

// What has the focus after each key.
fn focus_trail(tab: BrowserTab, keys: [Str]) -> List<Text> {
  var trail = List<Text>()
  for key in keys {
    tab.press(key)
    trail.push(tab.name_of(css(":focus")))
  }

  trail
}

test "whatever is typed in Number, the keys move the focus as if nothing had been" {
  keys = [each("enter", "end"), each("tab", "shift+tab"), "tab", "tab"]
  tab = open_with(recorded(["5", "6"]))
  tab.click("Deposit 5")
  tab.focus("Number")
  usual = focus_trail(tab, keys)
  for typed in ["5", "6", "five", "", "105", " 5 "] {
    tab.type("Number", typed)
    expect focus_trail(tab, keys) == usual
  }
}

type Hand = mouse | finger

// Presses the first of the wall's cells, drags through any others, and lets go.
fn press_wall(tab: BrowserTab, hand: Hand, path: [(Int, Int)]) {
  if hand == :mouse { return stroke(tab, path) }
  for at, cell in path {
    (x, y) = (6.0 * F64(cell.0) + 3.0, 6.0 * F64(cell.1) + 3.0)
    if at == 0 {
      tab.finger_down(css(".section"), x, y)
    } else {
      tab.finger_move(css(".section"), x, y)
    }
  }

  tab.finger_up()
}

fn card(tab: BrowserTab) -> Text { tab.texts(css(".inspector h2")).join("") }

const taken = "There's already a deposit 2. If it's the same one, state that."

test "a tap on the wall applies or refuses the number, and opens the card of what was tapped" {
  tab = open_with(examples.mill_lane(), has_touch: true)
  tab.resize(each(390, 1400), 900)
  typed = each("100", "2")
  tab.tap("Deposit 1")
  tab.type("Number", typed)
  press_wall(tab, :finger, [(100, 69)])
  expect card(tab) == "Deposit 14" and tab.value("Number") == "14"
  expect lines(tab).has(if typed == "100" { "100-2" } else { "1-2" })
  expect tab.is_visible(taken) == (typed == "2")
}

fn saved(tab: BrowserTab) -> Trench { json.decode<Trench>(tab.stored(:unsent, "trench") else "") }

// Closes whatever is open, and lets the messages go. It's much quicker than a reload.
fn start_over(tab: BrowserTab, record: Trench) {
  tab.press("escape")
  tab.store(:unsent, "trench", json.encode(record))
  if tab.count(css(".toast")) > 0 { wait(6s) }
}

type Move = key(Text) | on_the_wall(Tool, Hand, List<(Int, Int)>) | print | reload

// The wall has deposit 2 at (0, 1), and a pin at (40, 40).
fn every_move() -> List<Move> {
  var moves: List<Move> = [:key("tab"), :key("shift+tab"), :key("escape"), :print, :reload]
  for hand in Hand.all {
    for tool in Tool.all {
      moves.push(
        :on_the_wall(
          tool,
          hand,
          if tool is :select | :sample { [(0, 1)] } else { [(0, 1), (20, 9), (30, 1)] },
        )
      )
    }

    moves.push(:on_the_wall(:select, hand, [(40, 40)]))
    moves.push(:on_the_wall(:select, hand, [(40, 40), (0, 1)]))
  }

  moves
}

// The saved wall, the card and the messages.
fn after_moving_on(
  tab: BrowserTab,
  typed: Str,
  move: Move,
  with_enter: Bool = false,
) -> (Trench, Text, List<Text>) {
  start_over(tab, pinned(recorded(["1", "2"]), [sample(40, 40, 100, 200)]))
  if move is :on_the_wall(tool, _, _) { tab.click(tool.label) }
  type_number(tab, 1, typed)
  if with_enter { tab.press("enter") }
  match move {
    :key(key) => tab.press(key)
    :on_the_wall(_, hand, path) => press_wall(tab, hand, path)
    :print => for is_printing in [true, false] { tab.set_printing(is_printing) }
    :reload => tab.reload()
  }

  (saved(tab), card(tab), tab.texts(css(".toast")))
}

test "however she moves on from a number, it's as if she had pressed Enter first" {
  set_time_limit(120s)
  moves = every_move()
  move = moves[each(0..moves.size)]
  tab = open_with(Trench("Test"), has_touch: true)
  for typed in ["100", "2"] {
    entered = after_moving_on(tab, typed, move, with_enter: true)
    expect entered.0.deposits.has(100) == (typed == "100")
    expect after_moving_on(tab, typed, move) == entered
  }
}

test "a number is refused with a message if another tab removes its deposit meanwhile" {
  tab = open_with(recorded(["1", "2"]))
  type_number(tab, 1, "100")
  tab.store(:unsent, "trench", json.encode(recorded(["2"])))
  expect tab.is_visible("Deposit 1 has gone, so it wasn't renumbered.")
  expect saved(tab) == recorded(["2"])
}

// The window is tall enough that nothing has to be scrolled to.
fn open_whole(record: Trench) -> BrowserTab {
  tab = open_with(record, has_touch: true)
  tab.resize(1400, 2200)
  tab
}

// A hand aims at a place, and stays there even if what it pressed has moved.
fn press(tab: BrowserTab, hand: Hand, place: BoundingBox) {
  (x, y) = (place.x + place.width / 2.0, place.y + place.height / 2.0)
  match hand {
    :mouse => {
      tab.point_at(css("html"), x, y)
      tab.pointer_down()
      tab.pointer_up()
    }
    :finger => {
      tab.finger_down(css("html"), x, y)
      tab.finger_up()
    }
  }
}

test "a click on a numbered button applies the number and chooses that deposit" {
  tab = open_whole(examples.mill_lane())
  tab.click("Brush")
  type_number(tab, 1, "100")
  press(tab, :mouse, tab.bounding_box("Deposit 5"))
  expect card(tab) == "Deposit 5" and tab.is_visible("Deposit 100")

  stroke(tab, [(40, 28)])
  expect saved(tab).wall.at(40, 28) == 5
  expect lines(tab) == these("100-2 2-3 2-4 3-5 4-5 5-6 5-9 6-7 7-8 8-12 9-10 10-12 12-13 13-14")
  expect tab.texts(css(".finding h3")) == ["S2 Iron Age sherd seems too old for its position"]
}

test "a click on Set aside applies the number, and then sets the contact aside" {
  tab = open_whole(examples.mill_lane())
  type_number(tab, 1, "100")
  press(tab, :mouse, tab.bounding_box("Set aside 1 over 2"))
  expect tab.texts(css(".links li > span:first-child"))
    == ["100 lies over 2 for 400 cm, which you set aside"]
  expect not lines(tab).keys().any(it => it.contains("100"))
  for line in ["100-2", "1-2"] {
    tab.click("Undo")
    expect lines(tab).has(line)
  }
}
