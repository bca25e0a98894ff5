// Helpers for the page's tests.
import json { Json }
import test_tabs { BrowserTab, css, open_blank_tab, open_tab }
import ./rules/trench { Kind, Material, Trench }

// Opens the page as if this had been saved at an earlier visit. It goes where earlier builds saved,
// since a test can't write to `:unsent` until the page is open.
pub fn open_with(record: Trench, has_touch: Bool = false) -> BrowserTab {
  tab = open_blank_tab()
  if has_touch { tab.add_touch_screen() }
  tab.store(:local, "trench", json.encode(record))
  tab.visit("/")
  tab
}

// Moves the pointer to the middle of one of the wall's cells.
pub fn point_at(tab: BrowserTab, x: Int, y: Int) {
  tab.point_at(css(".section"), 6.0 * F64(x) + 3.0, 6.0 * F64(y) + 3.0)
}

pub fn begin_stroke(tab: BrowserTab, path: [(Int, Int)]) {
  for at, (x, y) in path {
    point_at(tab, x, y)
    if at == 0 { tab.pointer_down() }
  }
}

pub fn stroke(tab: BrowserTab, path: [(Int, Int)]) {
  begin_stroke(tab, path)
  tab.pointer_up()
}

// The diagram's lines, each as "later-earlier".
pub fn lines(tab: BrowserTab) -> Set<Text> {
  var found = Set<Text>()
  for at in 1..=tab.count(css(".diagram .line")) {
    found.add(
      tab.attribute(css(".diagram > .line:nth-of-type({at})"), "data-line")
        else panic("a line has no ends")
    )
  }

  found
}

pub fn these(words: Str) -> Set<Text> { Set.of(words.words().list().map(word => Text(word))) }

// The dates in the box that a deposit heads.
pub fn dates(tab: BrowserTab, head: Int) -> Text {
  tab.texts(css(".box[data-head='{head}'] .dates")).join(" and ")
}

// Pins a sample with the Sample tool, and leaves its dialog open if the dates are refused.
pub fn pin(tab: BrowserTab, x: Int, y: Int, earliest: Str, latest: Str) {
  tab.click("Sample")
  stroke(tab, [(x, y)])
  tab.type("Earliest year", earliest)
  tab.type("Latest year", latest)
  tab.click("Pin sample")
}

// On Mill Lane, this drags a block of deposit 14 over the pin of S2, which is in 8.
pub fn paint_over_the_sherd(tab: BrowserTab) {
  tab.click("Deposit 14")
  tab.click("Block")
  stroke(tab, [(40, 50), (48, 70)])
}

pub fn open_file(tab: BrowserTab, text: Str) {
  tab.add_file("wall.json", "application/json", text.bytes)
  tab.type(css("input[type=file]"), "wall.json")
}

// Each way in which a wall's text can reach the page.
pub type Arrival = file | saved | saved_by_an_earlier_build

pub fn open_text(text: Str, arrival: Arrival) -> BrowserTab {
  tab = open_tab("/")
  match arrival {
    :file => open_file(tab, text)
    :saved => tab.store(:unsent, "trench", text)
    :saved_by_an_earlier_build => tab.store(:local, "trench", text)
  }

  tab.reload()
  tab
}

// Writes a record as the page did before deposits could be left out.
pub fn before_leaving_out(record: Trench) -> Text {
  text = json.encode(record).replace(`,"is_left_out":false`, "")
  expect not text.contains("is_left_out")
  text
}

// Writes a record as the page did before deposits could be dug or given readings.
pub fn before_digging(record: Trench) -> Text {
  json.fill(
    `{"stet_version": 2, "title": ?, "wall": ?, "deposits": ?, "corrections": ?, "statements": ?, "samples": ?}`,
    record.title,
    record.wall,
    older_deposits(record),
    record.corrections,
    record.statements,
    record.samples,
  )
}

data OlderDeposit { name: Text, kind: Kind, material: Material }
OlderDeposit is Json

fn older_deposits(record: Trench) -> List<(Int, OlderDeposit)> {
  record.deposits.map(
    (number, it) => (
      Int(number),
      OlderDeposit { name: it.name, kind: it.kind, material: it.material },
    )
  )
}

// Writes a record as the page did before samples kept their deposits.
pub fn in_first_version(record: Trench) -> Text {
  samples = record.samples.map(
    (id, it) => json.fill(
      `[?, {"name": ?, "place": ?, "range": ?, "verdict": ?}]`,
      id,
      it.name,
      it.place,
      it.range,
      it.verdict,
    )
  )

  json.fill(
    `{"title": ?, "wall": ?, "deposits": ?, "corrections": ?, "statements": ?, "samples": []}`,
    record.title,
    record.wall,
    older_deposits(record),
    record.corrections,
    record.statements,
  ).replace(`"samples":[]`, "\"samples\":[{samples.join(",")}]")
}
