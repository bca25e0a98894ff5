import test_tabs { BrowserTab, css, open_tab }
import ../older_files { older_text }
import ../rules/sketches { pinned, recorded, sample }
import ../rules/trench { Deposit, Sample, Trench }
import ../rules/wall { Cell }
import ../rules/years { Year }
import ../testing { card_rows, dates, lines, open_text, open_with, these }

with test_tabs

test "the diagram has just the links that no others imply" {
  tab = open_tab("/")
  expect lines(tab) == these("1-2 2-3 2-4 3-5 4-5 5-6 5-9 6-7 7-8 8-12 9-10 10-12 12-13 13-14")
  expect tab.texts(css(".box[data-head='10'] .tag")) == ["10", "11"]
}

test "each box has the dates that spread to it" {
  tab = open_tab("/")
  expect dates(tab, 1) == "AD 1180 or later" and dates(tab, 3) == "AD 1180–1350"
  expect dates(tab, 4) == "AD 210 or later"
  expect dates(tab, 6) == "AD 120–340" and dates(tab, 9) == "AD 80–340"
  expect [8, 12, 13].all(number => dates(tab, number) == "Dates conflict")
  expect dates(tab, 14) == "250 BC or earlier?"
}

test "choosing a deposit fades those that have no chain to it" {
  tab = open_tab("/")
  expect tab.count(css(".box.faded")) == 0
  tab.click("Deposit 7 in the diagram")
  expect tab.texts(css(".box.faded .tag")) == ["9", "10", "11"]
  expect tab.texts(css(".box.chosen .tag")) == ["7"]
  expect tab.count(css(".line.faded")) == 3
}

test "a circle's box has a question mark, whichever of its deposits holds the sample" {
  tab = open_with(pinned(recorded(["1", "2", "1"]), [sample(0, each(0, 1), 100, 200)]))
  expect dates(tab, 1) == "AD 100–200?"
  tab.click("Dates")
  expect tab.texts(css(".period .when")) == ["AD 100–200?"]
}

// The dates that reach the right edge of their boxes.
fn overrunning(tab: BrowserTab) -> List<Text> {
  (frames, captions) = (tab.bounding_boxes(css(".frame")), tab.bounding_boxes(css(".box .dates")))
  var found = List<Text>()
  for at, text in tab.texts(css(".box .dates")) {
    if captions[at].x + captions[at].width >= frames[at].x + frames[at].width { found.push(text) }
  }

  found
}

test "an older file opens with its repeated statement once, and its long dates in their boxes" {
  said = `{"first":1,"relation":"later_than","second":2}`
  record = pinned(recorded(["1.2"]), [sample(2, 0, -1_800_000, -1_200_000)])
  text = older_text(record, :before_samples_kept_deposits)
  tab = open_text(text.replace(`"statements":[]`, "\"statements\":[{said},{said}]"), :file)
  tab.click("Deposit 1")
  expect card_rows(tab) == ["1 is later than 2 by your statement"]
  expect dates(tab, 2) == "1,800,000–1,200,000 BC" and dates(tab, 1) == "1,800,000 BC or later"
  expect overrunning(tab) == []
}

// Two years of each length that's at all long. Every digit is as wide as any other.
const tried: List<Year> = [
  -4_000_000, -3_000_000, -400_000, -300_000, -40_000, -30_000, -4000, -3000, -4, 4, 8000, 9999,
]

test "every date fits whole in its box, with or without a question mark" {
  set_time_limit(120s)
  first = tried[each(0..tried.size)]

  // Each column of the wall has a dated deposit, with one over it and one under it. A circle puts
  // the dates in doubt.
  column: List<Int> = each([1, 2, 3], [1, 2, 4, 2, 3])
  var record = Trench("Long dates"), samples = List<Sample>()
  for x, latest in tried.filter(year => year >= first) {
    for y, place in column {
      record.put_deposit(10 * x + place, Deposit { kind: :layer, material: :silt })
      record.paint([Cell { x, y }], 10 * x + place)
    }

    samples.push(sample(x, 1, first, latest))
  }

  tab = open_with(pinned(record, samples))
  expect dates(tab, 2).ends_with("?") == column.has(4)
  expect overrunning(tab) == []
}
