import test_tabs { BrowserTab, css, open_tab, role }
import ../examples
import ../rules/contacts { Contact }
import ../rules/dating { Verdict }
import ../rules/links { Statement }
import ../rules/sketches { pinned, recorded, sample }
import ../rules/trench { Deposit, Sample }
import ../rules/wall { Cell }
import ../rules/years { Range }
import ../testing {
  dates, download_to_another_browser, headings, is_all_clear, lines, open_with,
  paint_over_the_sherd, pin, renumber, stroke, these,
}

with test_tabs

test "Mill Lane's sherd is shown with both samples that it conflicts with, and the chain to each" {
  tab = open_tab("/")
  expect headings(tab) == ["S2 Iron Age sherd seems too old for its position"]
  expect tab.texts(css(".finding li > span")) == [
    "S1 Hazelnut shell, 170 BC–AD 60 (8 over 13)",
    "S3 Charcoal in mortar, AD 20–210 (8 over 12)",
  ]
  expect tab.texts(css(".pin.troubled")) == ["S1", "S2", "S3"]
}

test "marking Mill Lane's sherd residual dates the wall, and the sherd stays in sight" {
  tab = open_tab("/")
  tab.click("Mark S2 residual")
  expect dates(tab, 12) == "AD 20–138" and dates(tab, 14) == "AD 60 or earlier"
  expect is_all_clear(tab)
  expect tab.has_text(css(".doubts"), "S2 Iron Age sherd, 450–250 BC, is residual.")
  expect tab.texts(css(".pin.doubted")) == ["S2"]

  tab.click("Trust S2 again")
  expect dates(tab, 12) == "Dates conflict" and tab.count(css(".all-clear")) == 0
}

test "excusing one of a suspect's two rivals leaves its conflict with the other" {
  tab = open_tab("/")
  tab.click("Mark S3 intrusive")
  expect tab.texts(css(".pin.troubled")) == ["S1", "S2"]
  tab.click("Set S2 aside")
  expect dates(tab, 12) == "170 BC–AD 138"
}

test "a late sample under two early ones seems too young" {
  var record = recorded(["1", "2", "3"])
  for y, year in [200, 100, 900] {
    record.put_sample(y + 1, Sample {
      name: "",
      place: Cell { x: 0, y },
      deposit: y + 1,
      range: Range { earliest: year, latest: year },
    })
  }

  tab = open_with(record)
  expect headings(tab) == ["S3 seems too young for its position"]
  expect tab.texts(css(".finding li"))
    == ["S1, AD 200 (1 over 2 over 3) Mark S1 residual", "S2, AD 100 (2 over 3) Mark S2 residual"]
  tab.click("Mark S3 intrusive")
  expect dates(tab, 3) == "AD 100 or earlier"
}

test "a circle is listed with its contacts, shortest first, and they're marked on the wall" {
  tab = open_with(recorded(["11112", "22233", "33311", "44444"]))
  expect tab.texts(css(".circle h3")) == ["1, 2 and 3 are in a circular order"]
  expect tab.texts(css(".circle strong")) == ["1 over 3 over 1"]
  expect tab.texts(css(".circle li > span:first-child")) == [
    "1 lies over 3 for 2.5 cm",
    "3 lies over 1 for 5 cm",
    "1 lies over 2 for 7.5 cm",
    "2 lies over 3 for 10 cm",
  ]
  expect tab.count(css(".section .circular")) == 4 and tab.count(css(".diagram .arrow")) == 4
  expect tab.attribute(css(".circular[data-contact='3-1'] .under"), "d") == "M21 12l6 0M27 12h0"

  // The tags are 54 apart, and this arrow goes from the third back to the first.
  arrow = tab.attribute(css(".arrow[data-link='3-1']"), "d") else ""
  expect arrow.starts_with("M129 48C129 67 21 67 21 48")

  tab.click("Set aside 3 over 1")
  expect lines(tab) == these("1-2 2-3 3-4") and tab.count(css(".section .circular")) == 0
}

test "reversing the bell pit's overhang settles its circle" {
  tab = open_with(examples.bell_pit())
  tab.hover("Reverse 5 over 4")
  expect tab.attribute(css(".pointed"), "data-contact") == "5-4"
  tab.click("Reverse 5 over 4")
  expect lines(tab) == these("1-2 2-3 2-4 3-5 4-5 5-6")
  expect tab.count(css(".finding")) == 0 and tab.count(css(".pointed")) == 0
}

test "marking the bell pit dug settles its circle, and its conflict with it" {
  tab = open_with(examples.bell_pit())
  expect tab.texts(css(".circle header")) == ["4 and 5 are in a circular order Mark 4 dug"]
  tab.click("Mark 4 dug")
  expect lines(tab) == these("1-2 2-3 2-4 3-5 4-5 5-6") and is_all_clear(tab)
  expect dates(tab, 4) == "400–200 BC" and dates(tab, 3) == "760–410 BC"
  tab.click("Undo")
  expect tab.count(css(".finding.circle")) == 1
}

test "a circle offers to mark each of its own pits that isn't dug, and nothing else" {
  var record = recorded(["1", "2", "3", "4", "1", "5"])
  for number in 2..=5 {
    record.put_deposit(number, Deposit { kind: :pit, material: :ash, is_dug: number == 3 })
  }

  expect open_with(record).texts(css(".circle header button")) == ["Mark 2 dug", "Mark 4 dug"]
}

test "dates and conflicts that only follow through a circle are marked as such" {
  tab = open_with(examples.bell_pit())
  expect tab.texts(css(".suspicion small"))
    == ["(3 over 5 over 4, by way of a circle, so settle that first)"]
  tab.click("Set S2 aside")
  expect dates(tab, 3) == "400 BC–AD 70?" and dates(tab, 6) == "200 BC or earlier"
  tab.click("Set aside 5 over 4")
  expect dates(tab, 3) == "AD 70 or earlier"
}

test "a sample whose pin is dragged to the bare wall is reported" {
  tab = open_tab("/")
  stroke(tab, [(120, 46), (120, 0)])
  expect headings(tab).has("S8 Glazed jug isn't in any deposit")
  expect dates(tab, 3) == "AD 210 or later"
}

test "a circle lists its reversed contacts and its statements, and can be settled from that list" {
  var record = recorded(["13", "22"])
  record.correct(Contact { upper: 3, lower: 2 }, :reversed)
  record.state(Statement { first: 3, relation: :later_than, second: 1 })
  tab = open_with(record)
  expect tab.texts(css(".circle strong")) == ["3 after 1 over 2 after 3"]
  expect tab.texts(css(".circle li > span:first-child")) == [
    "3 is later than 1 by your statement",
    "1 lies over 2 for 2.5 cm",
    "3 lies over 2 for 2.5 cm, which you reversed",
  ]

  tab.click("Withdraw 3 is later than 1")
  expect lines(tab) == these("1-2 2-3") and tab.count(css(".finding")) == 0
}

test "a circle or a stray sample alone is counted, and there's no all-clear" {
  record = each(recorded(["1", "2", "1"]), pinned(recorded(["1"]), [sample(5, 5, 100, 200)]))
  tab = open_with(record)
  expect tab.is_visible(role(:tab, "Findings 1")) and tab.count(css(".all-clear")) == 0
  expect tab.count(css(".pin.troubled")) == record.samples.size
}

test "a sample that's set aside stays in sight" {
  tab = open_tab("/")
  tab.click("Set S2 aside")
  expect tab.has_text(css(".doubts"), "S2 Iron Age sherd, 450–250 BC, is set aside.")
  expect tab.texts(css(".pin.doubted")) == ["S2"]
}

test "the chain that's quoted for a conflict avoids a circle, even if it's then longer" {
  // 1 reaches 6 by way of 2 and 3, which are in a circle, and also by 4, 5 and 7.
  record = recorded(["11.3", "24.2", "35..", "67..", ".6.."])
  tab = open_with(pinned(record, [sample(0, 0, 100, 100), sample(0, 3, 200, 200)]))
  expect tab.texts(css(".suspicion small")) == ["(1 over 4 over 5 over 7 over 6)"]
}

const too_old = "S2 Iron Age sherd seems too old for its position"

fn expect_a_covered_sherd(tab: BrowserTab) {
  expect headings(tab) == [too_old, "S2 Iron Age sherd belongs to 8, but its pin is on 14"]
  expect tab.texts(css(".suspicion li .link")) == ["S1 Hazelnut shell", "S3 Charcoal in mortar"]
  expect [8, 12, 13].all(number => dates(tab, number) == "Dates conflict")
  expect dates(tab, 14) == "250 BC or earlier?" and tab.count(css(".all-clear")) == 0
}

test "painting over a pin leaves the sample in its deposit, and so leaves its conflicts" {
  tab = open_tab("/")
  paint_over_the_sherd(tab)
  expect_a_covered_sherd(tab)
  tab.reload()
  expect_a_covered_sherd(tab)

  other = download_to_another_browser(tab)
  expect_a_covered_sherd(other)
}

test "a sample can be moved to the deposit under its pin, as one step to undo" {
  tab = open_tab("/")
  paint_over_the_sherd(tab)
  tab.click("Move S2 to 14")
  expect is_all_clear(tab)
  expect dates(tab, 14) == "450–250 BC" and dates(tab, 8) == "AD 20–138"
  tab.click("Undo")
  expect_a_covered_sherd(tab)
}

test "a sample whose deposit is rubbed out from under it is reported, until that's painted back" {
  tab = open_tab("/")
  tab.click("Eraser")
  stroke(tab, [(44, 51)])
  expect headings(tab) == [too_old, "S2 Iron Age sherd belongs to 8, but its pin is on bare wall"]
  expect tab.count(css(".suspicion li")) == 2 and tab.count(css(".misplacement .small")) == 0

  tab.click("Deposit 8")
  tab.click("Brush")
  stroke(tab, [(44, 51)])
  expect headings(tab) == [too_old]
}

test "a covered sample follows its deposit's new number, and is in none once that's removed" {
  tab = open_tab("/")
  paint_over_the_sherd(tab)
  tab.click("Deposit 8")
  renumber(tab, "80")
  expect headings(tab) == [too_old, "S2 Iron Age sherd belongs to 80, but its pin is on 14"]

  tab.click("Remove deposit")
  tab.reload()
  expect headings(tab) == [
    "S2 Iron Age sherd isn't in any deposit",
    "6 and 12 touch, but have no order",
    "7 and 12 touch, but have no order",
  ]
  expect dates(tab, 14) == "AD 60 or earlier"
  tab.click("S2 Iron Age sherd")
  tab.click("Edit sample")
  expect tab.has_text(css("dialog"), "It isn't in any deposit")
  tab.click("Cancel")
  tab.click("Move S2 to 14")
  expect dates(tab, 14) == "450–250 BC"
}

test "a covered pin is reported for every verdict, and between deposits that are the same" {
  verdict = Verdict.all[each(0..Verdict.all.size)]
  var record = pinned(recorded(["112"]), [Sample { ..sample(0, 0, 100, 200), verdict }])
  record.state(Statement { first: 1, relation: :same_as, second: 2 })
  record.paint([Cell { x: 0, y: 0 }], 2)
  tab = open_with(record)
  expect headings(tab) == ["S1 belongs to 1, but its pin is on 2"]
  expect tab.is_visible(role(:tab, "Findings 1")) and tab.count(css(".all-clear")) == 0
  expect tab.texts(css(".pin.troubled")) == ["S1"]
}

test "questions come after the other findings, and are counted with them" {
  tab = open_with(pinned(recorded(["13", "2.", "1."]), [sample(5, 5, 100, 200)]))
  expect headings(tab) == [
    "1 and 2 are in a circular order",
    "S1 isn't in any deposit",
    "1 and 3 touch, but have no order",
  ]
  expect tab.is_visible(role(:tab, "Findings 3"))
}

test "a contact that's set aside spares its pair the question, but only while it's painted" {
  (rows, asked) = each((["11", "12"], 0), (["12", "12"], 1))
  var record = recorded(rows)
  record.correct(Contact { upper: 1, lower: 2 }, :set_aside)
  expect open_with(record).count(css(".question")) == asked
}

test "two samples in one deposit conflict if their ranges don't overlap, until one is excused" {
  tab = open_tab("/")
  tab.click("Blank wall")
  stroke(tab, [(2, 40), (158, 40)])
  pin(tab, 40, 55, "AD 100", "AD 150")
  pin(tab, 100, 55, "AD 200", "AD 250")
  expect dates(tab, 1) == "Dates conflict"
  expect headings(tab) == ["S1 seems too old for its position"]
  expect tab.texts(css(".finding li > span")) == ["S2, AD 200–250 (both are in 1)"]

  tab.click("Mark S1 residual")
  expect dates(tab, 1) == "AD 200–250" and is_all_clear(tab)
}
