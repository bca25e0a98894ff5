import test_tabs { css, open_tab }
import ../examples
import ../rules/sketches { recorded }
import ../rules/trench { Sample }
import ../rules/wall { Cell }
import ../rules/years { Range }
import ../testing { dates, lines, open_with, stroke, these }

with test_tabs

test "the sherd is shown with both samples that it conflicts with, and the chain to each" {
  tab = open_tab("/")
  expect tab.texts(css(".finding h3")) == ["S2 Iron Age sherd seems too old for its position"]
  expect tab.texts(css(".finding li > span")) == [
    "S1 Hazelnut shell, 170 BC–AD 60 (8 over 13)",
    "S3 Charcoal in mortar, AD 20–210 (8 over 12)",
  ]
  expect tab.texts(css(".pin.troubled")) == ["S1", "S2", "S3"]
}

test "marking the sherd residual dates the wall, and the sherd stays in sight" {
  tab = open_tab("/")
  tab.click("Mark S2 residual")
  expect dates(tab, 12) == "AD 20–138" and dates(tab, 14) == "AD 60 or earlier"
  expect tab.count(css(".finding")) == 0 and tab.count(css(".all-clear")) == 1
  expect tab.has_text(css(".doubts"), "S2 Iron Age sherd, 450–250 BC, is residual.")
  expect tab.texts(css(".pin.doubted")) == ["S2"]

  tab.click("Trust S2 again")
  expect dates(tab, 12) == "Dates conflict" and tab.count(css(".all-clear")) == 0
}

test "excusing one of the other samples leaves the rest of the conflict" {
  tab = open_tab("/")
  tab.click("Mark S3 intrusive")
  expect tab.texts(css(".pin.troubled")) == ["S1", "S2"]
  tab.click("Set S2 aside")
  expect dates(tab, 12) == "170 BC–AD 138"
}

test "a late sample under two early ones seems too young" {
  var record = recorded(["1", "2", "3"])
  for y, year in [200, 100, 900] {
    record.put_sample(y + 1, Sample {
      name: "",
      place: Cell { x: 0, y },
      range: Range { earliest: year, latest: year },
    })
  }

  tab = open_with(record)
  expect tab.texts(css(".finding h3")) == ["S3 seems too young for its position"]
  expect tab.texts(css(".finding li"))
    == ["S1, AD 200 (1 over 2 over 3) Mark S1 residual", "S2, AD 100 (2 over 3) Mark S2 residual"]
  tab.click("Mark S3 intrusive")
  expect dates(tab, 3) == "AD 100 or earlier"
}

test "a circle is listed with its contacts, shortest first, and they're marked on the wall" {
  tab = open_with(recorded(["11112", "22233", "33311", "44444"]))
  expect tab.texts(css(".circle h3")) == ["1, 2 and 3 are in a circular order"]
  expect tab.texts(css(".circle strong")) == ["1 over 3 over 1"]
  expect tab.texts(css(".circle li > span:first-child")) == [
    "1 lies over 3 for 2.5 cm",
    "3 lies over 1 for 5 cm",
    "1 lies over 2 for 7.5 cm",
    "2 lies over 3 for 10 cm",
  ]
  expect tab.count(css(".section .circular")) == 4 and tab.count(css(".diagram .arrow")) == 4
  expect tab.attribute(css(".circular[data-contact='3-1'] .under"), "d") == "M21 12l6 0M27 12h0"

  // The tags are 54 apart, and this arrow goes from the third back to the first.
  arrow = tab.attribute(css(".arrow[data-link='3-1']"), "d") else ""
  expect arrow.starts_with("M129 48C129 67 21 67 21 48")

  tab.click("Set aside 3 over 1")
  expect lines(tab) == these("1-2 2-3 3-4") and tab.count(css(".section .circular")) == 0
}

test "reversing the bell pit's overhang settles its circle" {
  tab = open_with(examples.bell_pit())
  tab.hover("Reverse 5 over 4")
  expect tab.attribute(css(".pointed"), "data-contact") == "5-4"
  tab.click("Reverse 5 over 4")
  expect lines(tab) == these("1-2 2-3 2-4 3-5 4-5 5-6")
  expect tab.count(css(".finding")) == 0 and tab.count(css(".pointed")) == 0
}

test "dates and conflicts that only follow through a circle are marked as such" {
  tab = open_with(examples.bell_pit())
  expect tab.texts(css(".suspicion small"))
    == ["(3 over 5 over 4, by way of a circle, so settle that first)"]
  tab.click("Set S2 aside")
  expect dates(tab, 3) == "400 BC–AD 70?" and dates(tab, 6) == "200 BC or earlier"
  tab.click("Set aside 5 over 4")
  expect dates(tab, 3) == "AD 70 or earlier"
}

test "a sample whose deposit is rubbed out from under it is reported" {
  tab = open_tab("/")
  tab.click("Eraser")
  stroke(tab, [(120, 49)])
  expect tab.texts(css(".finding h3")).has("S8 Glazed jug isn't in any deposit")
  expect dates(tab, 3) == "AD 210 or later"
}
