import test_tabs { BrowserTab, css, open_tab, role }
import ../rules/sketches { pinned, recorded, sample }
import ../rules/trench { Trench }
import ../testing { lines, open_with, stroke, table_rows, these }

with test_tabs

test "each contact is listed with its length, and with what became of it" {
  tab = open_with(recorded(["111", "221", "333"]))
  tab.click("Contacts")
  expect table_rows(tab) == [
    "1 Silt 2 Silt 5 cm Drawn Reverse Set aside",
    "1 Silt 3 Silt 2.5 cm Implied through 2 Reverse Set aside",
    "2 Silt 3 Silt 5 cm Drawn Reverse Set aside",
  ]

  tab.click("Reverse 1 over 2")
  expect lines(tab) == these("2-1 1-3") and tab.is_visible("Reversed, and drawn")
  tab.click("Set aside 1 over 3")
  expect lines(tab) == these("2-1 2-3")
  tab.click("Restore 1 over 2")
  expect lines(tab) == these("1-2 2-3")
}

test "a pair that only meets at the side has one row, which lights its boundary" {
  (opener, rows, row) = each(
    ("Contacts", "tbody tr[aria-rowindex]", "1 Silt 2 Silt 5 cm No link"),
    ("Deposit 1", ".links li", "1 and 2 touch for 5 cm"),
    ("Deposit 2", ".links li", "1 and 2 touch for 5 cm"),
  )
  tab = open_with(recorded(["21", "21"]))
  tab.click(opener)
  expect tab.texts(css(rows)) == [row] and lines(tab) == these("")
  tab.hover(css(rows))
  expect tab.attribute(css(".pointed .under"), "d") == "M6 0v6M6 6v6"
}

test "a correction whose contact is painted out gives no line, and is listed" {
  tab = open_with(recorded(["11", "22"]))
  tab.click("Contacts")
  tab.click("Reverse 1 over 2")
  expect tab.count(css(".lapsed li")) == 0
  tab.click("Eraser")
  stroke(tab, [(0, 0)])
  expect lines(tab) == these("") and tab.count(css(".lapsed li")) == 1
}

fn sample_order(tab: BrowserTab) -> Text {
  table_rows(tab).map(row => Text(row.first_bytes(2))).join(" ")
}

test "each sample is listed with what the sequence makes of it" {
  tab = open_tab("/")
  tab.click("Samples")
  expect table_rows(tab) == [
    "S1 Hazelnut shell 13 Buried turf 170 BC–AD 60 Conflicts with S2",
    "S2 Iron Age sherd 8 Clay make-up 450–250 BC Conflicts with S1, S3",
    "S3 Charcoal in mortar 12 Stone wall AD 20–210 Conflicts with S2",
    "S4 Coin of Hadrian 7 Mortar floor AD 117–138 Fits",
    "S5 Charred grain 6 Burnt layer AD 120–390 Narrowed to AD 120–340",
    "S6 Hen bone 5 Fallen tile AD 210–340 Fits",
    "S7 Oyster shell 11 Yard, east patch AD 80–420 Narrowed to AD 80–340",
    "S8 Glazed jug 3 Rubbish pit AD 1180–1350 Fits",
  ]
  expect tab.is_visible(role(:tab, "Findings 1"))

  tab.click(css("th button", showing: "In deposit"))
  expect sample_order(tab) == "S8 S6 S5 S4 S2 S7 S3 S1"
}

test "an empty trench has a sentence in place of each table" {
  tab = open_with(Trench("Empty"))
  tab.click("Contacts")
  expect tab.is_visible("No deposit touches another yet.")
  tab.click("Samples")
  expect tab.is_visible("Pick the Sample tool, and click where one was taken.")
}

test "a sample between two that conflict isn't said to fit" {
  samples = [sample(0, 0, 100, 100), sample(0, 1, 50, 300), sample(0, 2, 200, 200)]
  tab = open_with(pinned(recorded(["1", "2", "3"]), samples))
  tab.click("Samples")
  expect table_rows(tab)[1] == "S2 2 Silt AD 50–300 Between conflicting samples"
}

test "the table of samples cuts no long date short" {
  samples = [sample(0, 0, -4_000_000, -1_000_000), sample(0, 1, -3_000_000, -2_000_000)]
  tab = open_with(pinned(recorded(["1", "2", "1"]), samples))
  tab.click("Samples")
  expect tab.is_visible("Narrowed to 3,000,000–2,000,000 BC?")
  for width in [1280, 360] {
    tab.resize(width, 800)
    expect not tab.overflows_horizontally(css("tbody td, tbody td *"))
  }
}

test "Samples sorts by the years of its ranges, and Contacts by the numbers of its lengths" {
  tab = open_tab("/")
  tab.click("Samples")
  for order in ["S2 S1 S3 S7 S4 S5 S6 S8", "S8 S6 S5 S4 S7 S3 S1 S2"] {
    tab.click(css("th button", showing: "Its own range"))
    expect sample_order(tab) == order
  }

  tab.click("Contacts")
  tab.click(css("th button", showing: "Length"))
  lengths =
    tab.texts(css("tbody td:nth-child(3)")).filter_map(it => it.replace(" cm", "").to_float())
  expect lengths.size == 28 and lengths == lengths.sorted_by(it => it)
  expect lengths[0] == 10.0 and lengths[27] == 400.0 and lengths.has(80.0) and lengths.has(105.0)
}
