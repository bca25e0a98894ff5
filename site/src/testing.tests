// Helpers for the page's tests.
import json
import test_tabs { BrowserTab, css, open_blank_tab }
import ./rules/trench { Trench }

// Opens the page as if this had been saved at an earlier visit. It goes where earlier builds saved,
// since a test can't write to `:unsent` until the page is open.
pub fn open_with(record: Trench, has_touch: Bool = false) -> BrowserTab {
  tab = open_blank_tab()
  if has_touch { tab.add_touch_screen() }
  tab.store(:local, "trench", json.encode(record))
  tab.visit("/")
  tab
}

// Moves the pointer to the middle of one of the wall's cells.
pub fn point_at(tab: BrowserTab, x: Int, y: Int) {
  tab.point_at(css(".section"), 6.0 * F64(x) + 3.0, 6.0 * F64(y) + 3.0)
}

pub fn begin_stroke(tab: BrowserTab, path: [(Int, Int)]) {
  for at, (x, y) in path {
    point_at(tab, x, y)
    if at == 0 { tab.pointer_down() }
  }
}

pub fn stroke(tab: BrowserTab, path: [(Int, Int)]) {
  begin_stroke(tab, path)
  tab.pointer_up()
}

// The diagram's lines, each as "later-earlier".
pub fn lines(tab: BrowserTab) -> Set<Text> {
  var found = Set<Text>()
  for at in 1..=tab.count(css(".diagram .line")) {
    found.add(
      tab.attribute(css(".diagram > .line:nth-of-type({at})"), "data-line")
        else panic("a line has no ends")
    )
  }

  found
}

pub fn these(words: Str) -> Set<Text> { Set.of(words.words().list().map(word => Text(word))) }

// The dates in the box that a deposit heads.
pub fn dates(tab: BrowserTab, head: Int) -> Text {
  tab.texts(css(".box[data-head='{head}'] .dates")).join(" and ")
}

// Pins a sample with the Sample tool, and leaves its dialog open if the dates are refused.
pub fn pin(tab: BrowserTab, x: Int, y: Int, earliest: Str, latest: Str) {
  tab.click("Sample")
  stroke(tab, [(x, y)])
  tab.type("Earliest year", earliest)
  tab.type("Latest year", latest)
  tab.click("Pin sample")
}
