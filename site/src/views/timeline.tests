import test_tabs { BrowserTab, css, open_tab }
import ../rules/sketches { recorded }
import ../testing { open_with }

with test_tabs

// The example's axis runs from 500 BC to AD 1500, so a hundredth of it is 20 years.
fn bar(tab: BrowserTab, selector: Str) -> Text { tab.attribute(css(selector), "style") else "" }

test "bars show each deposit's years, and each sample's range before and after narrowing" {
  tab = open_tab("/")
  tab.click("Dates")
  expect tab.texts(css(".scale span")) == ["500 BC", "BC/AD", "AD 500", "AD 1000", "AD 1500"]
  expect bar(tab, "[data-head='9'] .window") == "left: 29%; width: 13%;"
  expect bar(tab, "[data-head='2'] .window.open-end") == "left: 84%; width: 16%;"
  expect bar(tab, "[data-head='14'] .window.open-start") == "left: 0%; width: 12.5%;"
  expect bar(tab, ".lane[data-sample='5'] .range") == "left: 31%; width: 13.5%;"
  expect bar(tab, ".lane[data-sample='5'] .kept") == "left: 31%; width: 11%;"
  expect bar(tab, "[data-head='12'] .gap") == "left: 12.5%; width: 13.5%;"
  expect tab.count(css(".lane")) == 8 and tab.count(css(".lane .kept")) == 5
}

test "rows run from the latest deposit to the earliest, whatever their numbers" {
  tab = open_tab("/")
  tab.click("Deposit 1")
  tab.type("Number", "99")
  tab.press("enter")
  tab.click("Dates")
  rows = tab.texts(css(".period > button"))
  expect rows.first() == "99 Topsoil" and rows.last() == "14 River gravel"
  expect rows.has("10 = 11 Yard, west patch") and rows.size == 13
}

test "with no samples, the timeline says how to begin" {
  tab = open_with(recorded(["1"]))
  tab.click("Dates")
  expect tab.has_text(css(".ledgers .empty"), "Pin a sample")
}
