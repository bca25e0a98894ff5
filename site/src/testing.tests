// Helpers for the page's tests: first those that open it, then those that work its controls, and
// then those that read it back.
import json
import test_tabs { BrowserTab, css, open_blank_tab, open_tab }
import ./rules/trench { Trench }

// Opens the page as if this had been saved at an earlier visit. It goes where earlier builds saved,
// since a test can't write to `:unsent` until the page is open.
pub fn open_with(record: Trench, has_touch: Bool = false) -> BrowserTab {
  tab = open_blank_tab()
  if has_touch { tab.add_touch_screen() }
  tab.store(:local, "trench", json.encode(record))
  tab.visit("/")
  tab
}

pub fn open_file(tab: BrowserTab, text: Str) {
  tab.add_file("wall.json", "application/json", text.bytes)
  tab.type(css("input[type=file]"), "wall.json")
}

// Each way in which a wall's text can reach the page.
pub type Arrival = file | saved | saved_by_an_earlier_build

pub fn open_text(text: Str, arrival: Arrival) -> BrowserTab {
  tab = open_tab("/")
  match arrival {
    :file => open_file(tab, text)
    :saved => tab.store(:unsent, "trench", text)
    :saved_by_an_earlier_build => tab.store(:local, "trench", text)
  }

  tab.reload()
  tab
}

pub fn download_to_another_browser(tab: BrowserTab) -> BrowserTab {
  tab.click("Download")
  other = open_tab("/", browser: "other")
  open_file(other, tab.downloads()[0].text())
  other
}

// The middle of one of the wall's cells, in the units of its drawing.
fn middle_of(x: Int, y: Int) -> (F64, F64) { (6.0 * F64(x) + 3.0, 6.0 * F64(y) + 3.0) }

pub fn point_at(tab: BrowserTab, x: Int, y: Int) {
  (across, down) = middle_of(x, y)
  tab.point_at(css(".section"), across, down)
}

pub type Hand = mouse | finger

// Presses the first of the wall's cells, and drags through any others.
pub fn begin_stroke(tab: BrowserTab, path: [(Int, Int)], hand: Hand = :mouse) {
  for at, (x, y) in path {
    (across, down) = middle_of(x, y)
    match hand {
      :mouse => {
        point_at(tab, x, y)
        if at == 0 { tab.pointer_down() }
      }
      :finger if at == 0 => tab.finger_down(css(".section"), across, down)
      :finger => tab.finger_move(css(".section"), across, down)
    }
  }
}

pub fn stroke(tab: BrowserTab, path: [(Int, Int)], hand: Hand = :mouse) {
  begin_stroke(tab, path, hand: hand)
  if hand == :mouse { tab.pointer_up() } else { tab.finger_up() }
}

// Pins a sample with the Sample tool, and leaves its dialog open if the dates are refused.
pub fn pin(tab: BrowserTab, x: Int, y: Int, earliest: Str, latest: Str) {
  tab.click("Sample")
  stroke(tab, [(x, y)])
  tab.type("Earliest year", earliest)
  tab.type("Latest year", latest)
  tab.click("Pin sample")
}

// On Mill Lane, this drags a block of deposit 14 over the pin of S2, which is in 8.
pub fn paint_over_the_sherd(tab: BrowserTab) {
  tab.click("Deposit 14")
  tab.click("Block")
  stroke(tab, [(40, 50), (48, 70)])
}

// Gives the chosen deposit a number, and presses Enter.
pub fn renumber(tab: BrowserTab, typed: Str) {
  tab.type("Number", typed)
  tab.press("enter")
}

pub fn state(tab: BrowserTab, deposit: Str, relation: Str, other: Str) {
  tab.click(deposit)
  tab.type("Relation", relation)
  tab.type("Other deposit", other)
  tab.click("State")
}

// The diagram's lines, each as "later-earlier".
pub fn lines(tab: BrowserTab) -> Set<Text> {
  var found = Set<Text>()
  for at in 1..=tab.count(css(".diagram .line")) {
    found.add(
      tab.attribute(css(".diagram > .line:nth-of-type({at})"), "data-line")
        else panic("a line has no ends")
    )
  }

  found
}

pub fn these(words: Str) -> Set<Text> { Set.of(words.words().list().map(word => Text(word))) }

// The dates in the box that a deposit heads.
pub fn dates(tab: BrowserTab, head: Int) -> Text {
  tab.texts(css(".box[data-head='{head}'] .dates")).join(" and ")
}

// The heading of each finding.
pub fn headings(tab: BrowserTab) -> List<Text> { tab.texts(css(".finding h3")) }

pub fn is_all_clear(tab: BrowserTab) -> Bool {
  tab.count(css(".all-clear")) == 1 and tab.count(css(".finding")) == 0
}

pub fn card_heading(tab: BrowserTab) -> Text { tab.texts(css(".inspector h2")).join(" and ") }

pub fn card_dates(tab: BrowserTab) -> Text { tab.texts(css(".inspector .dates")).join(" and ") }

// Each of the card's facts with its label, as in "No order with 3".
pub fn card_facts(tab: BrowserTab) -> List<Text> { tab.texts(css(".facts > div")) }

// The card's facts without their labels.
pub fn card_values(tab: BrowserTab) -> List<Text> { tab.texts(css(".facts dd")) }

// The statements and boundaries on a deposit's card, without their buttons.
pub fn card_rows(tab: BrowserTab) -> List<Text> { tab.texts(css(".links li > span:first-child")) }

// The rows of Contacts or of Samples, whichever is open.
pub fn table_rows(tab: BrowserTab) -> List<Text> { tab.texts(css("tbody tr[aria-rowindex]")) }

// The wall as the page last saved it.
pub fn saved(tab: BrowserTab) -> Trench {
  json.decode<Trench>(tab.stored(:unsent, "trench") else "")
}
