// The example in README.md, step by step. A cell is 2.5 cm, so there are 40 to a meter.
import test_tabs { BrowserTab, css, open_tab }
import ./testing { card_rows, dates, headings, is_all_clear, lines, pin, stroke, these }

with test_tabs

fn dates_from_the_top(tab: BrowserTab) -> List<Text> { [3, 2, 1].list().map(it => dates(tab, it)) }

test "the example in README.md runs as it's shown" {
  tab = open_tab("/")
  tab.click("Blank wall")
  expect tab.count(css(".box")) == 0 and tab.attribute("Layer", "aria-pressed") == "true"

  stroke(tab, [(2, 40), (158, 40)])
  expect tab.texts(css(".box text")) == ["1", "Sand", "Undated"]

  tab.click("New layer")
  stroke(tab, [(2, 20), (158, 20)])
  expect tab.texts(css(".box .name")) == ["Sand", "Clay"] and lines(tab) == these("2-1")

  tab.click("New pit")
  stroke(tab, [(60, 18), (80, 60), (100, 18)])
  expect tab.texts(css(".box[data-head='3'] .name")) == ["Refuse"]
    and lines(tab) == these("3-2 2-1")
  expect card_rows(tab).map(row => Text(row.cut_text(" for ").0)) == ["3 cuts 1", "3 cuts 2"]

  pin(tab, 20, 60, "AD 100", "AD 200")
  expect dates_from_the_top(tab) == ["AD 100 or later", "AD 100 or later", "AD 100–200"]

  pin(tab, 80, 30, "AD 300", "AD 400")
  expect dates_from_the_top(tab) == ["AD 300–400", "AD 100–400", "AD 100–200"]

  pin(tab, 140, 30, "300 BC", "100 BC")
  expect dates_from_the_top(tab) == ["AD 300–400", "Dates conflict", "Dates conflict"]
  expect headings(tab) == ["S3 seems too old for its position"]
  expect tab.texts(css(".finding li > span")) == ["S1, AD 100–200 (2 over 1)"]

  tab.click("Mark S3 residual")
  expect dates_from_the_top(tab) == ["AD 300–400", "AD 100–400", "AD 100–200"] and is_all_clear(tab)
  expect tab.is_visible("No order is circular, and no dates that count are in conflict.")
  expect tab.is_visible("Trust S3 again")
}
