// Helpers for the page's tests.
import json
import test_tabs { BrowserTab, css, open_blank_tab }
import ./rules/trench { Trench }

// Opens the page as if this had been saved at an earlier visit.
pub fn open_with(record: Trench, has_touch: Bool = false) -> BrowserTab {
  tab = open_blank_tab()
  if has_touch { tab.add_touch_screen() }
  tab.store(:local, "trench", json.encode(record))
  tab.visit("/")
  tab
}

// Moves the pointer to the middle of one of the wall's cells.
pub fn point_at(tab: BrowserTab, x: Int, y: Int) {
  zoom = tab.bounding_box(css(".section")).width / 1016.0
  tab.point_at(css(".section"), (43.0 + 6.0 * F64(x)) * zoom, (13.0 + 6.0 * F64(y)) * zoom)
}

pub fn begin_stroke(tab: BrowserTab, path: [(Int, Int)]) {
  for at, (x, y) in path {
    point_at(tab, x, y)
    if at == 0 { tab.pointer_down() }
  }
}

pub fn stroke(tab: BrowserTab, path: [(Int, Int)]) {
  begin_stroke(tab, path)
  tab.pointer_up()
}

// The diagram's lines, each as "later-earlier".
pub fn lines(tab: BrowserTab) -> Set<Text> {
  var found = Set<Text>()
  for at in 1..=tab.count(css(".diagram .line")) {
    found.add(
      tab.attribute(css(".diagram > .line:nth-of-type({at})"), "data-line")
        else panic("a line has no ends")
    )
  }

  found
}

pub fn these(words: Str) -> Set<Text> { Set.of(words.words().list().map(word => Text(word))) }

// The dates in the box that a deposit heads.
pub fn dates(tab: BrowserTab, head: Int) -> Text {
  tab.texts(css(".box[data-head='{head}'] .dates")).join(" and ")
}
