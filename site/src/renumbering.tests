// A number that's typed on a deposit's card, and whatever is done next.
import test_tabs { BrowserTab, css, open_tab }
import ./examples
import ./rules/sketches { recorded }
import ./testing { lines, open_with, stroke, these }

with test_tabs

fn type_number(tab: BrowserTab, deposit: Int, typed: Str) {
  tab.click("Deposit {deposit}")
  tab.type("Number", typed)
}

test "Tab goes from a new number to Name, with or without Enter" {
  tab = open_tab("/")
  type_number(tab, 5, "105")
  if each(false, true) {
    tab.press("enter")
    expect tab.is_focused("Number")
  }

  tab.press("tab")
  expect tab.is_focused("Name")
  for key in "control+a R o o f space f a l l".words() { tab.press(key) }
  expect tab.count(css(".swatch")) == 14
  expect tab.texts(css(".box[data-head='105'] text")) == ["105", "Roof fall", "AD 210–340"]
  expect Set.of(lines(tab).keys().filter(it => it.contains("105")))
    == these("3-105 4-105 105-6 105-9")
}

// What has the focus after each key.
fn focus_trail(tab: BrowserTab, keys: [Str]) -> List<Text> {
  var trail = List<Text>()
  for key in keys {
    tab.press(key)
    trail.push(tab.name_of(css(":focus")))
  }

  trail
}

test "whatever is typed in Number, the keys move the focus as if nothing had been" {
  keys = [each("enter", "end"), each("tab", "shift+tab"), "tab", "tab"]
  tab = open_with(recorded(["5", "6"]))
  tab.click("Deposit 5")
  tab.focus("Number")
  usual = focus_trail(tab, keys)
  for typed in ["5", "6", "five", "", "105", " 5 "] {
    tab.type("Number", typed)
    expect focus_trail(tab, keys) == usual
  }
}

type Hand = mouse | finger

// Presses the middle of one of the wall's cells, and lets go.
fn press_wall(tab: BrowserTab, hand: Hand, x: Int, y: Int) {
  if hand == :mouse { return stroke(tab, [(x, y)]) }
  tab.finger_down(css(".section"), 6.0 * F64(x) + 3.0, 6.0 * F64(y) + 3.0)
  tab.finger_up()
}

fn card(tab: BrowserTab) -> Text { tab.texts(css(".inspector h2")).join("") }

const taken = "There's already a deposit 2. If it's the same one, state that."

test "a tap on the wall applies or refuses the number, and opens the card of what was tapped" {
  tab = open_with(examples.mill_lane(), has_touch: true)
  tab.resize(each(390, 1400), 900)
  typed = each("100", "2")
  tab.tap("Deposit 1")
  tab.type("Number", typed)
  press_wall(tab, :finger, 100, 69)
  expect card(tab) == "Deposit 14" and tab.value("Number") == "14"
  expect lines(tab).has(if typed == "100" { "100-2" } else { "1-2" })
  expect tab.is_visible(taken) == (typed == "2")
}
