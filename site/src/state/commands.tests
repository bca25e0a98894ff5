import test_tabs { BoundingBox, BrowserTab, css, open_tab }
import ../testing { begin_stroke, card_rows, dates, point_at }

with test_tabs

fn press_all(tab: BrowserTab, keys: Str) {
  for key in keys.words() { tab.press(key) }
}

test "a wall can be painted and a sample pinned with the keys alone" {
  tab = open_tab("/")
  tab.focus("Trench wall")

  // The cursor starts in the midden, in the middle of the wall.
  press_all(tab, "space")
  expect tab.texts(css(".box.chosen .tag")) == ["9"]
  press_all(tab, "w space right right down space")
  expect tab.count(css(".deposit")) == 15
    and tab.has_text(css(".links"), "15 lies over 9 for 17.5 cm")

  press_all(tab, "s shift+left space")
  expect tab.is_visible("It's pinned in deposit 15.")
}

test "a nudge of the mouse doesn't throw the keys' stroke across the wall" {
  tab = open_tab("/")
  tab.focus("Trench wall")
  press_all(tab, "w space right right")
  point_at(tab, 5, 5)
  press_all(tab, "down space")
  expect card_rows(tab).has("15 lies over 9 for 17.5 cm")
}

test "the keys can reach the far side of a magnified wall, and see it" {
  tab = open_tab("/")
  tab.click("Magnify the wall")
  tab.focus("Trench wall")
  for _ in 0..12 { tab.press("right") }
  expect tab.bounding_box(css(".cross")).overlaps(tab.bounding_box(css(".wall-frame")))
}

test "the keys' cursor is in sight at each edge of the wall, in a small window too" {
  set_time_limit(120s)
  tab = open_tab("/")
  tab.resize(700, 360)
  window = BoundingBox { x: 0.0, y: 0.0, width: 700.0, height: 360.0 }
  if each(false, true) { tab.click("Magnify the wall") }
  tab.focus("Trench wall")
  for (key, count) in [("right", 27), ("down", 12), ("left", 54), ("up", 24)] {
    for _ in 0..count { tab.press(key) }
    cursor = tab.bounding_box(css(".cross"))
    expect cursor.overlaps(window) and cursor.overlaps(tab.bounding_box(css(".wall-frame")))
  }
}

test "Escape, Undo or another tool drops a stroke that's under way" {
  tab = open_tab("/")
  tab.click("New wall")
  begin_stroke(tab, [(130, 2), (150, 12)])
  expect tab.count(css(".deposit")) == 15
  tab.press(each("escape", "control+z", "e"))
  tab.pointer_up()
  expect tab.count(css(".deposit")) == 14 and tab.attribute("Deposit 15", "aria-pressed") == "true"
}

test "the keys undo and redo" {
  tab = open_tab("/")
  tab.click("Mark S2 residual")
  tab.press("control+z")
  expect dates(tab, 12) == "Dates conflict"
  tab.press("control+shift+z")
  expect dates(tab, 12) == "AD 20–138"
}

test "letters that are typed in a field aren't shortcuts" {
  tab = open_tab("/")
  tab.press_in("Title of this wall", "p")
  expect not tab.is_visible("Deposit 15")
  tab.press_in("Trench wall", "p")
  expect tab.is_visible("Deposit 15")
}

test "the help lists the keys, and closes" {
  tab = open_tab("/")
  tab.press("?")
  expect tab.has_text(css("dialog"), "Outline tool")
  expect ["Dug deposits.", "Readings.", "Questions."].all(it => tab.has_text(css("dialog"), it))
  expect ["wide overhang", "narrow pit", "deep fill", "no warning"].all(
    it => tab.has_text(css("dialog"), it)
  )
  tab.click("Close")
  expect tab.count(css("dialog")) == 0
}
