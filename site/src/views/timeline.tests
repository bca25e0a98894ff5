import test_tabs { BrowserTab, css, open_tab }
import ../examples
import ../rules/sketches { pinned, recorded, sample }
import ../rules/years { Range, Year, parse_year }
import ../testing { card_facts, open_with, renumber }

with test_tabs

// The example's axis runs from 500 BC to AD 1500, so a hundredth of it is 20 years.
fn bar(tab: BrowserTab, selector: Str) -> Text { tab.attribute(css(selector), "style") else "" }

test "bars show each deposit's years, and each sample's range before and after narrowing" {
  tab = open_tab("/")
  tab.click("Dates")
  expect tab.texts(css(".scale span")) == ["500 BC", "BC/AD", "AD 500", "AD 1000", "AD 1500"]
  expect bar(tab, "[data-head='9'] .window") == "left: 29%; width: 13%;"
  expect bar(tab, "[data-head='2'] .window.open-end") == "left: 84%; width: 16%;"
  expect bar(tab, "[data-head='14'] .window.open-start") == "left: 0%; width: 12.5%;"
  expect bar(tab, ".lane[data-sample='5'] .range") == "left: 31%; width: 13.5%;"
  expect bar(tab, ".lane[data-sample='5'] .kept") == "left: 31%; width: 11%;"
  expect bar(tab, "[data-head='12'] .gap") == "left: 12.5%; width: 13.5%;"
  expect tab.count(css(".lane")) == 8 and tab.count(css(".lane .kept")) == 5
}

test "the rows of Dates run from the latest deposit to the earliest, whatever their numbers" {
  tab = open_tab("/")
  tab.click("Deposit 1")
  renumber(tab, "99")
  tab.click("Dates")
  rows = tab.texts(css(".period > button"))
  expect rows.first() == "99 Topsoil" and rows.last() == "14 River gravel"
  expect rows.has("10 = 11 Yard, west patch") and rows.size == 13
}

test "with no samples, the timeline says how to begin" {
  tab = open_with(recorded(["1"]))
  tab.click("Dates")
  expect tab.has_text(css(".ledgers .empty"), "Pin a sample")
}

fn open_dates(upper: (Year, Year), lower: (Year, Year)) -> BrowserTab {
  samples = [sample(0, 0, upper.0, upper.1), sample(0, 1, lower.0, lower.1)]
  tab = open_with(pinned(recorded(["1", "2"]), samples))
  tab.click("Dates")
  tab
}

// These are the first and last years of any sample.
fn expect_a_legible_scale(tab: BrowserTab, earliest: Year, latest: Year) {
  years = axis_for([Range { earliest, latest }]) else panic("there's no axis")
  (texts, boxes) = (tab.texts(css(".scale span")), tab.bounding_boxes(css(".scale span")))
  (panel, track) = (tab.bounding_box(css(".timeline")), tab.bounding_boxes(css(".track"))[0])
  expect texts.size >= 2
    and boxes.size == texts.size
    and not tab.overflows_horizontally(css(".timeline"))
  for at, box in boxes {
    year = if texts[at] == "BC/AD" { 0 } else { Int(parse_year(texts[at]) else panic("no year")) }
    x = track.x + track.width * F64(year - years.start) / F64(years.end - years.start)
    expect at == 0 or boxes[at - 1].x + boxes[at - 1].width + 2.0 <= box.x
    expect panel.x <= box.x and box.x + box.width <= panel.x + panel.width
    expect (box.x + box.width / 2.0 - x).abs() < 1.0
  }
}

test "the scale in Dates can be read on a phone, with samples over a million years old" {
  tab = open_dates((-1_200_000, -800_000), (-2_600_000, -1_900_000))
  tab.resize(390, 800)
  expect_a_legible_scale(tab, -2_600_000, -800_000)
}

// These have labels of every length, from two to seven steps, and ticks beyond the first and last
// years that there are.
const spans: List<(Year, Year)> = [
  (-4_000_000, -4_000_000), (-4_000_000, -3_999_998), (-4_000_000, 9999), (-3_000_000, -2_000_010),
  (-3_500_000, -1_100_000), (-450_000, -20_000), (-45_000, -11_000), (-9000, 9999), (-4100, -1900),
  (-450, 1350), (-1, 1), (1995, 2018), (9999, 9999),
]

test "the scale in Dates can be read whatever its years, in any window and on paper" {
  set_time_limit(120s)
  (earliest, latest) = spans[each(0..spans.size)]
  tab = open_dates((latest, latest), (earliest, latest))

  // The page changes its layout after 640 pixels, and after 928.
  for window in [320, 360, 390, 450, 540, 640, 641, 760, 928, 929, 1024, 1150, 1400] {
    tab.resize(window, 800)
    expect_a_legible_scale(tab, earliest, latest)
  }

  tab.resize(700, 800)
  tab.set_printing(true)
  expect_a_legible_scale(tab, earliest, latest)
}

// Each row's title and dates.
fn periods(tab: BrowserTab) -> List<Text> {
  tab.texts(css(".period > button, .period > .when")).chunks(2).map(it => "{it[0]}: {it[1]}")
}

test "a circle has one row in Dates and is named on the card, until its pit is marked dug" {
  tab = open_with(examples.bell_pit())
  tab.click("Deposit 4")
  tab.click("Dates")
  expect card_facts(tab).has("In a circle with 5")
  expect periods(tab).size == 5 and periods(tab)[3] == "Circle of 4 and 5: Dates conflict"

  tab.click("Dug")
  expect not tab.has_text(css(".inspector"), "circle") and card_facts(tab).has("No order with 3")
  expect periods(tab).size == 6 and periods(tab).has("4 Pit fill: 400–200 BC")
  expect periods(tab).has("5 Clay with flints: 410 BC or earlier")
}
