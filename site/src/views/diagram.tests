import test_tabs { css, open_tab }
import ../rules/sketches { pinned, recorded, sample }
import ../testing { dates, lines, open_with, these }

with test_tabs

test "the diagram has just the links that no others imply" {
  tab = open_tab("/")
  expect lines(tab) == these("1-2 2-3 2-4 3-5 4-5 5-6 5-9 6-7 7-8 8-12 9-10 10-12 12-13 13-14")
  expect tab.texts(css(".box[data-head='10'] .tag")) == ["10", "11"]
}

test "each box has the dates that spread to it" {
  tab = open_tab("/")
  expect dates(tab, 1) == "AD 1180 or later" and dates(tab, 3) == "AD 1180–1350"
  expect dates(tab, 4) == "AD 210 or later"
  expect dates(tab, 6) == "AD 120–340" and dates(tab, 9) == "AD 80–340"
  expect [8, 12, 13].all(number => dates(tab, number) == "Dates conflict")
  expect dates(tab, 14) == "250 BC or earlier?"
}

test "choosing a deposit fades those that have no chain to it" {
  tab = open_tab("/")
  expect tab.count(css(".box.faded")) == 0
  tab.click("Deposit 7 in the diagram")
  expect tab.texts(css(".box.faded .tag")) == ["9", "10", "11"]
  expect tab.texts(css(".box.chosen .tag")) == ["7"]
  expect tab.count(css(".line.faded")) == 3
}

test "a circle's box has a question mark, whichever of its deposits holds the sample" {
  tab = open_with(pinned(recorded(["1", "2", "1"]), [sample(0, each(0, 1), 100, 200)]))
  expect dates(tab, 1) == "AD 100–200?"
  tab.click("Dates")
  expect tab.texts(css(".period .when")) == ["AD 100–200?"]
}
