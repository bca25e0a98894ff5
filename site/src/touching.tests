// Pits and walls in a plain wall of four level layers, from the paint to what the page shows.
import test_tabs { BrowserTab, css, open_tab, role }
import ./older_files { OlderFormat, older_text }
import ./rules/contacts { Contact }
import ./rules/sketches { level_layers }
import ./rules/trench { Deposit, Trench }
import ./rules/wall { Cell }
import ./testing {
  Arrival, card_heading, card_rows, download_to_another_browser, headings, is_all_clear, lines,
  open_text, open_with, pin, renumber, state, stroke, table_rows, these,
}

with test_tabs

// The first three layers are each 40 cm deep.
fn plain_wall() -> Trench { level_layers([0, 16, 32, 48]) }

// The cell that begins this many centimeters along the wall, or down it.
fn cell_at(centimeters: Int) -> Int { centimeters * 2 / 5 }

// Paints the chosen deposit between exact edges, in centimeters.
fn paint(tab: BrowserTab, along: (Int, Int), down: (Int, Int)) {
  tab.click("Block")
  stroke(tab, [(cell_at(along.0), cell_at(down.0)), (cell_at(along.1) - 1, cell_at(down.1) - 1)])
}

fn open_with_pit() -> BrowserTab {
  tab = open_with(plain_wall())
  tab.click("New pit")
  paint(tab, (100, 200), (40, 140))
  tab
}

const pit_lines = "1-5 5-2 2-3 3-4"

// Picks a reading from the menu of a pair's row, which is on the card unless `list` says otherwise.
fn give(tab: BrowserTab, pair: Str, reading: Str, list: Str = ".links") {
  tab.click(css("{list} [aria-label='Give a reading of {pair}']"))
  tab.click(css("[role=menuitemradio]", text: reading))
}

fn questions(pairs: [Str]) -> List<Text> { pairs.map(pair => "{pair} touch, but have no order") }

test "a new pit is dug, and cuts the layers that its upright sides pass through" {
  tab = open_with_pit()
  expect tab.is_checked("Dug") and lines(tab) == these(pit_lines) and is_all_clear(tab)
  expect card_rows(tab)
    == ["1 seals 5 for 100 cm", "5 cuts 2 for 80 cm", "5 cuts 3 for 80 cm", "5 cuts 4 for 140 cm"]

  tab.click("Dug")
  expect lines(tab) == these("1-2 2-3 3-4 1-5 5-4")
  expect headings(tab) == questions(["2 and 5", "3 and 5"])
  expect tab.is_visible(role(:tab, "Findings 2")) and tab.count(css(".all-clear")) == 0
  tab.click("Undo")
  expect tab.is_checked("Dug") and is_all_clear(tab)
}

test "an overhang is taken for a seal only once it's longer than the sides, or until it's read" {
  tab = open_with_pit()
  paint(tab, (60, 240), (60, 140))
  expect lines(tab) == these(pit_lines) and card_rows(tab).has("5 cuts 2 for 160 cm")
  paint(tab, (60, 250), (60, 140))
  expect lines(tab) == these("1-2 2-5 5-3 3-4") and card_rows(tab).has("2 seals 5 for 170 cm")
  give(tab, "2 and 5", "5 cuts 2")
  expect lines(tab) == these(pit_lines)
    and card_rows(tab).has("5 cuts 2 for 170 cm, by your reading")
}

test "two pits that meet at the side are asked about, until she says which cuts the other" {
  tab = open_with_pit()
  tab.click("New pit")
  paint(tab, (175, 250), (40, 100))
  expect lines(tab) == these("1-5 1-6 5-2 6-2 2-3 3-4") and headings(tab) == questions(["5 and 6"])
  expect tab.count(css(".question button")) == 7

  tab.hover("6 cuts 5")
  expect tab.attribute(css(".pointed"), "data-contact") == "5-6"
  tab.click("6 cuts 5")
  expect lines(tab) == these("1-6 6-5 5-2 2-3 3-4") and is_all_clear(tab)
  expect tab.count(css(".pointed")) == 0
  tab.click("Undo")
  expect headings(tab) == questions(["5 and 6"])
}

// The path that marks both sides of the pit, between two depths.
fn both_sides(top: Int, bottom: Int) -> Text {
  ys = List.filled_by(cell_at(bottom) - cell_at(top), at => 6 * (cell_at(top) + at))
  ys.map(y => "M240 {y}v6M480 {y}v6").join("")
}

test "a circle lists what a pit cuts, and those boundaries are red" {
  tab = open_with_pit()
  state(tab, "Deposit 5", "earlier than", "3 Silt")
  expect headings(tab) == ["2, 3 and 5 are in a circular order"]
  expect tab.texts(css(".circle strong")) == ["3 after 5 cuts 3"]
  expect tab.texts(css(".circle li > span:first-child")) == [
    "3 is later than 5 by your statement",
    "5 cuts 2 for 80 cm",
    "5 cuts 3 for 80 cm",
    "2 lies over 3 for 300 cm",
  ]

  expect tab.count(css(".section .circular")) == 3
  expect tab.count(css(".circular[data-contact='2-3']")) == 1
  expect tab.attribute(css(".circular[data-contact='5-2'] .under"), "d") == both_sides(40, 80)
  expect tab.attribute(css(".circular[data-contact='5-3'] .under"), "d") == both_sides(80, 120)
}

test "Contacts has one row for each of a pit's boundaries, which lights its base and its sides" {
  tab = open_with_pit()
  tab.click("Contacts")
  expect table_rows(tab) == [
    "1 Silt 2 Silt 300 cm Implied through 5 Reverse Set aside",
    "1 Silt 5 Refuse 100 cm 1 seals 5, drawn",
    "2 Silt 3 Silt 300 cm Drawn Reverse Set aside",
    "3 Silt 4 Silt 300 cm Drawn Reverse Set aside",
    "5 Refuse 2 Silt 80 cm 5 cuts 2, drawn",
    "5 Refuse 3 Silt 80 cm 5 cuts 3, implied through 2",
    "5 Refuse 4 Silt 140 cm 5 cuts 4, implied through 2",
  ]

  tab.hover(css("tbody tr", showing: "5 cuts 4"))
  base = List.filled_by(40, at => "M{240 + 6 * at} 336h6").join("")
  expect tab.attribute(css(".pointed .under"), "d") == base + both_sides(120, 140)
}

test "only a pit starts dug, however it's begun, and changing a deposit's kind leaves Dug alone" {
  tab = open_with(plain_wall())
  for kind in ["layer", "wall"] {
    tab.click("New {kind}")
    tab.type("Kind", "pit")
    expect not tab.is_checked("Dug")
  }

  tab.press("escape")
  tab.click("Outline")
  stroke(tab, [(10, 10), (30, 10), (20, 30)])
  expect card_heading(tab) == "Deposit 7" and tab.is_checked("Dug")
  tab.type("Kind", "layer")
  renumber(tab, "70")
  tab.reload()
  tab.click("Deposit 70")
  expect tab.value("Kind") == "layer" and tab.is_checked("Dug")
}

test "a reading is given from either card or from Contacts, and replaces a corrected contact" {
  set_time_limit(120s)
  (opener, list, row, shown) = each(
    ("Deposit 1", ".links", "li > span:first-child", "2 seals 1 for 400 cm, by your reading"),
    ("Deposit 2", ".links", "li > span:first-child", "2 seals 1 for 400 cm, by your reading"),
    ("Contacts", "tbody", "tr", "2 Silt 1 Silt 400 cm 2 seals 1 by your reading, drawn Withdraw"),
  )
  tab = open_with(plain_wall())
  tab.click(opener)
  tab.click("Set aside 1 over 2")
  give(tab, "1 and 2", "2 seals 1", list: list)
  expect lines(tab) == these("2-1 2-3 3-4") and tab.texts(css("{list} {row}")).has(shown)
  expect not tab.is_visible("Restore 1 over 2")

  // Giving the same reading again isn't a step.
  give(tab, "1 and 2", "1 abuts 2", list: list)
  give(tab, "1 and 2", "1 abuts 2", list: list)
  expect lines(tab) == these("1-2 2-3 3-4")
  tab.click("Undo")
  tab.click("Withdraw 2 seals 1")
  expect lines(tab) == these("2-3 3-4") and tab.is_visible("Restore 1 over 2")
}

test "a pair's menu has the seven readings and marks the one given, and its keys aren't shortcuts" {
  tab = open_with_pit()
  tab.click("Give a reading of 2 and 5")
  expect tab.texts(role(:menuitemradio)).join(", ")
    == "2 cuts 5, 2 abuts 5, 2 seals 5, 5 cuts 2, 5 abuts 2, 5 seals 2, 2 and 5 have no order"
  for key in ["n", "escape"] { tab.press(key) }
  expect card_heading(tab) == "Deposit 5"

  give(tab, "2 and 5", "2 and 5 have no order")
  expect card_rows(tab).has("2 and 5 touch for 80 cm, with no order by your reading")
  tab.click("Contacts")
  expect tab.is_visible("No order by your reading")
  tab.click(css("tbody [aria-label='Give a reading of 2 and 5']"))
  expect tab.texts(css("[role=menuitemradio][aria-checked=true]")) == ["2 and 5 have no order"]
}

// Wall 5 has a later sample than layer 3, which is beside it.
fn open_with_wall() -> BrowserTab {
  tab = open_with(plain_wall())
  tab.click("New wall")
  paint(tab, (100, 150), (40, 120))
  pin(tab, 50, 30, "AD 200", "AD 260")
  pin(tab, 100, 40, "AD 70", "AD 130")
  tab.click("Deposit 5")
  tab
}

fn quoted_chains(tab: BrowserTab) -> List<Text> { tab.texts(css(".suspicion small")) }

test "a wall has no order with the layers beside it, until the questions are answered" {
  tab = open_with_wall()
  expect headings(tab) == questions(["2 and 5", "3 and 5"])
  tab.click("3 abuts 5")
  expect lines(tab) == these("1-2 2-3 3-5 5-4")
  expect headings(tab) == ["S2 seems too old for its position"]
  expect tab.texts(css(".suspicion li > span")) == ["S1, AD 200–260 (3 abuts 5)"]

  give(tab, "3 and 5", "5 cuts 3")
  expect headings(tab) == questions(["2 and 5"])
  tab.click("2 and 5 have no order")
  expect lines(tab) == these("1-2 1-5 2-3 5-3 3-4") and is_all_clear(tab)
}

test "a reading follows its deposit's number, is saved, and lapses while its pair doesn't touch" {
  set_time_limit(120s)
  tab = open_with_wall()
  tab.click("3 abuts 5")
  renumber(tab, "50")
  expect quoted_chains(tab) == ["(3 abuts 50)"]
  other = download_to_another_browser(tab)
  expect quoted_chains(other) == ["(3 abuts 50)"]
  tab.reload()
  expect quoted_chains(tab) == ["(3 abuts 50)"]

  // The eraser is round, so the two strips are painted with a spare deposit, which is then removed.
  tab.click("New layer")
  for along in [(90, 100), (150, 160)] { paint(tab, along, (80, 120)) }
  tab.click("Remove deposit")
  expect headings(tab) == questions(["2 and 50"])
  tab.click("Contacts")
  expect tab.is_visible("Readings of boundaries that are no longer painted")
  expect tab.texts(css(".lapsed li")) == ["3 abuts 50 by your reading Withdraw"]

  tab.click("Deposit 3")
  for along in [(90, 100), (150, 160)] { paint(tab, along, (80, 120)) }
  expect tab.count(css(".lapsed li")) == 0
  tab.click("Findings 1")
  expect quoted_chains(tab) == ["(3 abuts 50)"]
}

test "an older wall opens with nothing dug, and its correction still counts once the pit is" {
  set_time_limit(120s)
  var record = plain_wall()
  record.put_deposit(5, Deposit { kind: :pit, material: :refuse })
  for y in cell_at(40)..cell_at(140) {
    record.paint(List.filled_by(cell_at(100), at => Cell { x: cell_at(100) + at, y }), 5)
  }

  record.correct(Contact { upper: 5, lower: 4 }, :set_aside)
  text =
    older_text(record, each(OlderFormat.before_samples_kept_deposits, OlderFormat.before_digging))
  tab = open_text(text, Arrival.all[each(0..Arrival.all.size)])
  tab.click("Deposit 5")
  expect not tab.is_checked("Dug") and lines(tab) == these("1-2 1-5 2-3 3-4")
  expect headings(tab) == questions(["2 and 5", "3 and 5"])

  tab.click("Dug")
  expect lines(tab) == these(pit_lines) and is_all_clear(tab)
  expect card_rows(tab).has("5 lies over 4 for 100 cm, which you set aside")
}
