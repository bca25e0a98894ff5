import json
import test_tabs { BrowserTab, css, open_tab }
import ../rules/trench { Trench }
import ../testing { begin_stroke, card_heading, lines, open_with, point_at, saved, stroke, these }

with test_tabs

// Deposit 1 is at the bottom, and 2 lies over it.
fn two_layers() -> BrowserTab {
  tab = open_with(Trench("Test"))
  for y in [50, 30] {
    tab.click("New layer")
    stroke(tab, [(2, y), (158, y)])
  }

  tab
}

test "layers, a wall and a pit are painted, and the diagram follows" {
  tab = two_layers()
  expect lines(tab) == these("2-1")
  tab.click("New wall")
  stroke(tab, [(20, 10), (30, 40)])
  tab.click("New pit")
  stroke(tab, [(80, 28), (100, 60), (120, 28)])
  expect lines(tab) == these("2-1 3-2 4-2")

  tab.click("Eraser")
  stroke(tab, [(15, 41), (35, 41)])
  expect lines(tab) == these("2-1 4-2")
}

test "a stroke shows as it's drawn, and is one step to undo" {
  tab = two_layers()
  tab.click("New layer")
  begin_stroke(tab, [(2, 20), (60, 15), (158, 20)])
  expect tab.count(css(".deposit")) == 3 and lines(tab) == these("2-1")
  tab.pointer_up()
  tab.click("Undo")
  expect tab.count(css(".deposit")) == 2 and lines(tab) == these("2-1")
  tab.click("Redo")
  tab.reload()
  expect lines(tab) == these("2-1 3-2") and tab.is_disabled("Undo")
}

test "painting with no deposit chosen begins a new one" {
  tab = open_tab("/")
  tab.click("Brush")
  expect tab.is_visible("Painting a new deposit.")
  stroke(tab, [(130, 5), (150, 5)])
  expect tab.is_visible("Painting deposit 15.")
  expect lines(tab).has("15-1") and tab.attribute("Deposit 15", "aria-pressed") == "true"
}

test "a stroke that changes nothing says why, and isn't a step" {
  tab = two_layers()
  stroke(tab, [(2, 40), (158, 40)])
  expect tab.has_text(css(".toast"), "already this deposit")
  tab.click("Undo")
  expect lines(tab) == these("")
}

test "the brush is as wide as its slider says" {
  tab = two_layers()
  tab.click("New layer")
  tab.click("Brush")
  tab.type("Brush size", "13")
  stroke(tab, [(80, 29)])
  expect tab.has_text(css(".links"), "3 lies over 2 for 32.5 cm")
}

test "a stray click with the Layer tool paints no sliver" {
  tab = two_layers()
  tab.click("New layer")
  stroke(tab, [(80, 10), (81, 10)])
  expect tab.count(css(".deposit")) == 2 and tab.has_text(css(".toast"), "covered nothing")
}

test "a second finger doesn't disturb the first one's stroke" {
  tab = open_with(Trench("Test"), has_touch: true)
  tab.click("New wall")
  tab.finger_down(css(".section"), 63.0, 63.0)
  tab.finger_down(css(".section"), 600.0, 300.0, finger: 2)
  tab.finger_move(css(".section"), 123.0, 123.0)
  tab.finger_move(css(".section"), 700.0, 400.0, finger: 2)
  tab.finger_up(finger: 2)
  tab.finger_up()
  expect saved(tab).wall.cells.count(paint => paint == 1) == 11 * 11
}

type Hand = keys | mouse
type Disturbance = other_moves | other_leaves | other_is_canceled

test "a stroke paints the same, whatever the keys or pointers that aren't making it do" {
  set_time_limit(120s)
  (hand, disturbance) = (each(Hand.keys, Hand.mouse), Disturbance.all[each(0..3)])
  tab = open_with(Trench("Test"))
  tab.click("New wall")
  match hand {
    :keys => {
      point_at(tab, 10, 10)
      for key in ["space", "right"] { tab.press_in("Trench wall", key) }
    }
    :mouse => begin_stroke(tab, [(10, 10), (13, 10)])
  }

  match disturbance {
    :other_moves => if hand == :keys { point_at(tab, 150, 60) } else { tab.press("left") }
    :other_leaves => tab.fire_event("Trench wall", "pointerleave")
    :other_is_canceled if hand == :keys => tab.fire_event("Trench wall", "pointercancel")
    :other_is_canceled => {
      tab.finger_down(css(".section"), 600.0, 300.0)
      tab.cancel_touch()
    }
  }

  match hand {
    :keys => for key in ["down", "space"] { tab.press(key) }
    :mouse => {
      point_at(tab, 13, 13)
      tab.pointer_up()
    }
  }

  expect saved(tab).wall.cells.count(paint => paint == 1) == 4 * 4
    and saved(tab).wall.at(13, 13) == 1
}

test "a touch that the browser cancels paints nothing" {
  tab = open_with(Trench("Test"), has_touch: true)
  tab.click("New wall")
  tab.finger_down(css(".section"), 100.0, 100.0)
  tab.finger_move(css(".section"), 200.0, 200.0)
  expect tab.count(css(".deposit")) == 1
  tab.cancel_touch()
  expect tab.count(css(".deposit")) == 0
}

test "a click selects the deposit under it, or none on the bare wall" {
  tab = open_tab("/")
  stroke(tab, [(90, 40)])
  expect tab.texts(css(".box.chosen .tag")) == ["9"] and tab.count(css(".deposit.faded")) == 3
  stroke(tab, [(150, 1)])
  expect tab.count(css(".box.chosen")) == 0
}

test "another tab's work appears, and can't be undone from here" {
  tab = open_tab("/")
  tab.click("New pit")
  open_tab("/").click("New wall")
  expect tab.is_visible("Deposit 16") and tab.is_disabled("Undo")
}

test "a new deposit doesn't take the number of another, after one has been removed" {
  tab = open_tab("/")
  tab.click("Deposit 4")
  tab.click("Remove deposit")
  tab.click("New pit")
  expect card_heading(tab) == "Deposit 15"
  expect tab.texts(css(".box[data-head='14'] .name")) == ["River gravel"]
}

test "a pit whose outline runs on past its start has no hole, and so makes no circle" {
  tab = two_layers()
  tab.click("New pit")

  // A pit that's dug would make no circle even with a hole.
  tab.click("Dug")
  stroke(tab, [(60, 28), (65, 50), (80, 60), (95, 50), (100, 28), (61, 27), (66, 50), (80, 59)])
  expect tab.count(css(".finding.circle")) == 0 and lines(tab) == these("2-1 3-2")
}

test "a layer whose line dips under the wall leaves no sliver there for another to lie on" {
  tab = open_with(Trench("Test"))
  tab.click("New layer")
  stroke(tab, [(2, 50), (40, 74), (158, 74)])
  tab.click("New layer")
  stroke(tab, [(100, 50), (158, 50)])
  expect tab.count(css(".deposit")) == 2 and lines(tab) == these("")
}

test "a stray click adds no deposit and keeps Redo, and a first stroke is one step to undo" {
  tab = open_tab("/")
  for label in ["Mark S2 residual", "Undo", "Layer"] { tab.click(label) }
  stroke(tab, [(90, 40)])
  expect tab.count(css(".swatch")) == 14 and not tab.is_disabled("Redo")

  stroke(tab, [(2, 1), (158, 1)])
  expect tab.is_visible("Painting deposit 15.") and lines(tab).has("15-1")
  tab.click("Undo")
  expect tab.count(css(".swatch")) == 14 and tab.is_disabled("Undo")
}

type Blank = click | keys_click | under_the_wall | escape | other_tool | canceled_touch

fn make(tab: BrowserTab, blank: Blank) {
  match blank {
    :click => stroke(tab, [(80, 30), (81, 30)])
    :keys_click => for key in ["space", "space"] { tab.press_in("Trench wall", key) }
    :under_the_wall => stroke(tab, [(20, 75), (60, 75)])
    :escape | :other_tool => {
      begin_stroke(tab, [(20, 20), (60, 50), (90, 30)])
      expect tab.count(css(".deposit")) == 1
      tab.press(if blank == :escape { "escape" } else { "e" })
      tab.pointer_up()
    }
    :canceled_touch => {
      tab.finger_down(css(".section"), 100.0, 100.0)
      tab.finger_move(css(".section"), 200.0, 200.0)
      tab.cancel_touch()
    }
  }
}

test "with no deposit chosen, a gesture that paints nothing changes nothing" {
  set_time_limit(120s)
  chosen = each("Layer", "Outline", "Block", "Brush")
  tab = open_with(Trench("Test"), has_touch: true)
  for label in ["New pit", "Undo"] { tab.click(label) }
  before = tab.stored(:unsent, "trench")
  for blank in Blank.all {
    // A click of the brush is a dab of paint.
    if chosen == "Brush" and blank is :click | :keys_click { continue }
    tab.click(chosen)
    make(tab, blank)
    expect tab.stored(:unsent, "trench") == before and tab.count(css(".deposit")) == 0
    expect tab.is_disabled("Undo") and not tab.is_disabled("Redo")
  }
}

test "a new deposit shows as it's drawn, and doesn't replace one that another tab adds meanwhile" {
  tab = open_with(Trench("Test"))
  tab.click("Block")
  begin_stroke(tab, [(10, 10), (19, 19)])
  expect tab.attribute(css(".deposit"), "fill") == "url(#soil-stone)"
  expect tab.count(css(".section .chosen")) == 1 and tab.count(css(".swatch")) == 0

  var theirs = Trench("Test")
  theirs.put_deposit(1, Deposit { name: "Theirs", kind: :pit, material: :ash })
  tab.store(:unsent, "trench", json.encode(theirs))
  tab.pointer_up()
  expect saved(tab).deposits[1].name == "Theirs" and saved(tab).deposits[2].kind == :wall
  expect saved(tab).wall.cells.count(paint => paint == 2) == 10 * 10
}
