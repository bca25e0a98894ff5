// A number that's typed on a deposit's card, and whatever is done next.
import json
import test_tabs { BoundingBox, BrowserTab, css, open_tab, wait }
import ./examples
import ./rules/contacts { Contact }
import ./rules/links { Reading, Statement }
import ./rules/sketches { leaving_out, pinned, recorded, sample }
import ./rules/trench { Deposit, Trench }
import ./state/easel { Tool }
import ./testing { Hand, card_heading, card_rows, headings, lines, open_with, saved, stroke, these }
import ./wording

with test_tabs

fn type_number(tab: BrowserTab, deposit: Int, typed: Str) {
  tab.click("Deposit {deposit}")
  tab.type("Number", typed)
}

test "Tab goes from a new number to Name, with or without Enter" {
  tab = open_tab("/")
  type_number(tab, 5, "105")
  if each(false, true) {
    tab.press("enter")
    expect tab.is_focused("Number")
  }

  tab.press("tab")
  expect tab.is_focused("Name")
  for key in "control+a R o o f space f a l l".words() { tab.press(key) }
  expect tab.count(css(".swatch")) == 14
  expect tab.texts(css(".box[data-head='105'] text")) == ["105", "Roof fall", "AD 210–340"]
  expect Set.of(lines(tab).keys().filter(it => it.contains("105")))
    == these("3-105 4-105 105-6 105-9")
}

// What has the focus after each key.
fn focus_trail(tab: BrowserTab, keys: [Str]) -> List<Text> {
  var trail = List<Text>()
  for key in keys {
    tab.press(key)
    trail.push(tab.name_of(css(":focus")))
  }

  trail
}

test "whatever is typed in Number, the keys move the focus as if nothing had been" {
  keys = [each("enter", "end"), each("tab", "shift+tab"), "tab", "tab"]
  tab = open_with(recorded(["5", "6"]))
  tab.click("Deposit 5")
  tab.focus("Number")
  usual = focus_trail(tab, keys)
  for typed in ["5", "6", "five", "", "105", " 5 "] {
    tab.type("Number", typed)
    expect focus_trail(tab, keys) == usual
  }
}

const taken = "There's already a deposit 2. If it's the same one, state that."

test "a tap on the wall applies or refuses a typed number, and opens the card of what was tapped" {
  tab = open_with(examples.mill_lane(), has_touch: true)
  tab.resize(each(390, 1400), 900)
  typed = each("100", "2")
  tab.tap("Deposit 1")
  tab.type("Number", typed)
  stroke(tab, [(100, 69)], hand: :finger)
  expect card_heading(tab) == "Deposit 14" and tab.value("Number") == "14"
  expect lines(tab).has(if typed == "100" { "100-2" } else { "1-2" })
  expect tab.is_visible(taken) == (typed == "2")
}

// Closes whatever is open, and lets the messages go. It's much quicker than a reload.
fn start_over(tab: BrowserTab, record: Trench) {
  tab.press("escape")
  tab.store(:unsent, "trench", json.encode(record))
  if tab.count(css(".toast")) > 0 { wait(6s) }
}

type Move = key(Text) | on_the_wall(Tool, Hand, List<(Int, Int)>) | print | reload

// The wall has deposit 2 at (0, 1), and a pin at (40, 40).
fn every_move() -> List<Move> {
  var moves: List<Move> = [:key("tab"), :key("shift+tab"), :key("escape"), :print, :reload]
  for hand in Hand.all {
    for tool in Tool.all {
      moves.push(
        :on_the_wall(
          tool,
          hand,
          if tool is :select | :sample { [(0, 1)] } else { [(0, 1), (20, 9), (30, 1)] },
        )
      )
    }

    moves.push(:on_the_wall(:select, hand, [(40, 40)]))
    moves.push(:on_the_wall(:select, hand, [(40, 40), (0, 1)]))
  }

  moves
}

// The saved wall, the card and the messages.
fn after_moving_on(
  tab: BrowserTab,
  typed: Str,
  move: Move,
  with_enter: Bool = false,
) -> (Trench, Text, List<Text>) {
  start_over(tab, pinned(recorded(["1", "2"]), [sample(40, 40, 100, 200)]))
  if move is :on_the_wall(tool, _, _) { tab.click(tool.label) }
  type_number(tab, 1, typed)
  if with_enter { tab.press("enter") }
  match move {
    :key(key) => tab.press(key)
    :on_the_wall(_, hand, path) => stroke(tab, path, hand: hand)
    :print => for is_printing in [true, false] { tab.set_printing(is_printing) }
    :reload => tab.reload()
  }

  (saved(tab), card_heading(tab), tab.texts(css(".toast")))
}

test "however she moves on from a number, it's as if she had pressed Enter first" {
  set_time_limit(120s)
  moves = every_move()
  move = moves[each(0..moves.size)]
  tab = open_with(Trench("Test"), has_touch: true)
  for typed in ["100", "2"] {
    entered = after_moving_on(tab, typed, move, with_enter: true)
    expect entered.0.deposits.has(100) == (typed == "100")
    expect after_moving_on(tab, typed, move) == entered
  }
}

test "a number is refused with a message if another tab removes its deposit meanwhile" {
  tab = open_with(recorded(["1", "2"]))
  type_number(tab, 1, "100")
  tab.store(:unsent, "trench", json.encode(recorded(["2"])))
  expect tab.is_visible("Deposit 1 has gone, so it wasn't renumbered.")
  expect saved(tab) == recorded(["2"])
}

// The window is tall enough that nothing has to be scrolled to.
fn open_whole(record: Trench) -> BrowserTab {
  tab = open_with(record, has_touch: true)
  tab.resize(1400, 2200)
  tab
}

// A hand aims at a place, and stays there even if what it pressed has moved.
fn press(tab: BrowserTab, hand: Hand, place: BoundingBox) {
  (x, y) = (place.x + place.width / 2.0, place.y + place.height / 2.0)
  match hand {
    :mouse => {
      tab.point_at(css("html"), x, y)
      tab.pointer_down()
      tab.pointer_up()
    }
    :finger => {
      tab.finger_down(css("html"), x, y)
      tab.finger_up()
    }
  }
}

test "a click on a numbered button applies a typed number and chooses that deposit" {
  tab = open_whole(examples.mill_lane())
  tab.click("Brush")
  type_number(tab, 1, "100")
  press(tab, :mouse, tab.bounding_box("Deposit 5"))
  expect card_heading(tab) == "Deposit 5" and tab.is_visible("Deposit 100")

  stroke(tab, [(40, 28)])
  expect saved(tab).wall.at(40, 28) == 5
  expect lines(tab) == these("100-2 2-3 2-4 3-5 4-5 5-6 5-9 6-7 7-8 8-12 9-10 10-12 12-13 13-14")
  expect headings(tab) == ["S2 Iron Age sherd seems too old for its position"]
}

test "a click on Set aside applies a typed number, and then sets the contact aside" {
  tab = open_whole(examples.mill_lane())
  type_number(tab, 1, "100")
  press(tab, :mouse, tab.bounding_box("Set aside 1 over 2"))
  expect card_rows(tab) == ["100 lies over 2 for 400 cm, which you set aside"]
  expect not lines(tab).keys().any(it => it.contains("100"))
  for line in ["100-2", "1-2"] {
    tab.click("Undo")
    expect lines(tab).has(line)
  }
}

// Deposit 1 has a row of every kind, on its card, in Findings and in Contacts. As 7 it comes after
// the deposits that it touches, so those rows change their order and their words.
fn with_every_row() -> Trench {
  var record = pinned(recorded(["13", "2.", "14"]), [sample(0, 1, 100, 200)])
  record.put_deposit(1, Deposit { kind: :pit, material: :ash })
  record.put_deposit(9, Deposit { kind: :layer, material: :sand })
  record.state(Statement { first: 1, relation: :same_as, second: 2 })
  record.correct(Contact { upper: 1, lower: 9 }, :reversed)
  for second in [4, 9] {
    record.give_reading(Reading { first: 1, verb: :abuts, second })
  }

  leaving_out(record, [9])
}

// What a press has brought about, with deposit 1 called 7.
data Effect { record: Trench, readings: List<Text>, card: Text, menus: Int, messages: Int }

fn effect_of_press(tab: BrowserTab, hand: Hand, place: BoundingBox) -> Effect {
  press(tab, hand, place)

  // The next press would otherwise make this a double click.
  wait(1s)
  var record = saved(tab)
  record.renumber(1, 7)

  // A reading of "no order" may be kept either way round.
  readings = copy record.readings
  for it in readings { record.withdraw_reading(it.pair()) }
  Effect {
    record,
    readings: readings.map(wording.reading_text),
    card: if card_heading(tab) == "Deposit 1" { "Deposit 7" } else { card_heading(tab) },
    menus: tab.count(css("[role=menu]")),
    messages: tab.count(css(".toast")),
  }
}

fn choose_afresh(tab: BrowserTab) {
  start_over(tab, with_every_row())
  tab.click("Deposit 1")
}

test "after a number, every control that names a deposit does what it would have done anyway" {
  set_time_limit(5m)
  (ledger, part) = each(
    ("Samples", ".palette-row"),
    ("Samples", ".sequence-sheet :is(.diagram, .left-out)"),
    ("Samples", ".inspector > :not(.links)"),
    ("Samples", ".links"),
    ("Findings 2", ".circle"),
    ("Findings 2", ".question"),
    ("Contacts", ".ledgers :is(tbody, ul)"),
  )
  tab = open_whole(with_every_row())
  tab.click(ledger)
  choose_afresh(tab)
  for place in tab.bounding_boxes(css("{part} :is(button, .tag, input:not([inputmode]))")) {
    choose_afresh(tab)
    anyway = effect_of_press(tab, :mouse, place)
    for hand in Hand.all {
      choose_afresh(tab)
      tab.type("Number", "7")
      expect effect_of_press(tab, hand, place) == anyway and not saved(tab).deposits.has(1)
    }
  }
}

test "a box or a row of Dates takes a press, though a typed number changes which deposit heads it" {
  (hand, target) =
    (each(Hand.mouse, Hand.finger), each(".box.circular .name", ".period.chosen > button"))
  tab = open_whole(with_every_row())
  tab.click("Dates")
  type_number(tab, 1, "7")
  press(tab, hand, tab.bounding_box(css(target)))
  expect card_heading(tab) == "Deposit 2" and tab.is_visible("Deposit 7")
}

test "a typed number is applied before a statement, a choice from a list, a download or an Undo" {
  tab = open_whole(recorded(["1.2"]))
  tab.click("Deposit 1")
  tab.type("Other deposit", "2 Silt")
  tab.type("Number", "100")
  tab.click("State")
  expect lines(tab) == these("") and tab.is_visible("Withdraw 100 is the same as 2")

  tab.type("Number", "200")
  tab.click("Material")
  tab.type("Material", "Sand")
  tab.type("Number", "300")
  tab.click("Download")
  expect json.decode<Trench>(tab.downloads()[0].text()).deposits[300].material == :sand

  tab.type("Number", "400")
  tab.click("Undo")
  expect saved(tab).deposits.has(300) and tab.is_enabled("Redo")
}

test "a press that clicks nothing still applies a typed number" {
  tab = open_whole(recorded(["1", "2"]))
  type_number(tab, 1, "100")
  press(tab, each(Hand.mouse, Hand.finger), tab.bounding_box("Undo"))
  wait(1s)
  expect lines(tab) == these("100-2")
}

test "selecting a number's text, or scrolling with a finger, leaves it to be finished" {
  tab = open_with(recorded(["1", "2"]), has_touch: true)
  type_number(tab, 1, "10")
  tab.point_at("Number", 60.0, 10.0)
  tab.pointer_down()
  tab.point_at("Number", -8.0, 10.0)
  tab.pointer_up()
  tab.finger_down(css(".inspector h2"), 10.0, 10.0)
  tab.finger_move(css(".inspector h2"), 10.0, -100.0)
  tab.finger_up()
  wait(1s)
  expect tab.is_focused("Number") and tab.value("Number") == "10" and lines(tab) == these("1-2")
}

test "a row that has been through a renumbering leaves no boundary lit when it goes" {
  tab = open_whole(with_every_row())
  type_number(tab, 1, "7")
  if each(false, true) {
    tab.press("enter")
    tab.focus("7 cuts 3")
    expect tab.count(css(".pointed")) == 1
    tab.press("enter")
  } else {
    press(tab, :finger, tab.bounding_box("1 cuts 3"))
  }

  for _ in 0..2 {
    expect tab.count(css(".pointed")) == 0
    tab.press("control+z")
  }

  expect tab.count(css(".pointed")) == 0 and tab.is_visible("Deposit 1")
}
