import test_tabs { BrowserTab, css, open_tab, wait }
import ../rules/sketches { pinned, recorded, sample }
import ../testing {
  card_dates, card_facts, card_heading, card_rows, card_values, dates, headings, lines, open_with,
  renumber, state, stroke,
}

with test_tabs

test "a deposit's card gives its limits, their sources and its place in the order" {
  tab = open_tab("/")
  tab.click("Deposit 10")
  expect card_facts(tab) == [
    "Not before AD 80, by S7 Oyster shell in 11",
    "Not after AD 340, by S6 Hen bone in 5",
    "The same as 11",
    "Earlier than 1, 2, 3, 4, 5 and 9",
    "Later than 12, 13 and 14",
    "No order with 6, 7 and 8",
  ]
}

test "the rubbish pit's card lists what seals it and what it cuts" {
  tab = open_tab("/")
  tab.click("Deposit 3")
  expect card_rows(tab).map(row => Text(row.cut_text(" for ").0))
    == ["2 seals 3", "3 cuts 5", "3 cuts 9", "3 cuts 10", "3 cuts 11", "3 cuts 13"]
}

test "calling two deposits the same merges their boxes and their dates, until it's withdrawn" {
  tab = open_tab("/")
  state(tab, "Deposit 9", "the same as", "7 Mortar floor")
  expect tab.texts(css(".box[data-head='7'] .tag")) == ["7", "9"]
  expect dates(tab, 10) == "AD 80–138" and lines(tab).has("7-10") and not lines(tab).has("5-7")

  state(tab, "Deposit 7", "the same as", "9 Midden")
  expect tab.has_text(css(".toast"), "already stated")
  tab.click("Withdraw 9 is the same as 7")
  expect dates(tab, 10) == "AD 80–340" and lines(tab).has("5-9")
}

test "a statement orders two deposits that don't touch" {
  tab = open_tab("/")
  state(tab, "Deposit 4", "earlier than", "3 Rubbish pit")
  expect lines(tab).has("3-4") and not lines(tab).has("2-4") and not lines(tab).has("3-5")
  expect dates(tab, 4) == "AD 210–1350"

  tab.click("Withdraw 3 is later than 4")
  state(tab, "Deposit 4", "later than", "3 Rubbish pit")
  expect lines(tab).has("4-3") and dates(tab, 4) == "AD 1180 or later"
}

test "a statement against the wall is shown as one cause of a circle" {
  tab = open_tab("/")
  state(tab, "Deposit 2", "the same as", "1 Topsoil")
  expect tab.texts(css(".circle strong")) == ["1 over 2 = 1"]
  expect tab.texts(css(".circle li > span:first-child"))
    == ["1 is the same as 2 by your statement", "1 lies over 2 for 400 cm"]
}

test "a half-made statement doesn't follow to the next deposit" {
  tab = open_tab("/")
  tab.click("Deposit 4")
  tab.type("Other deposit", "3 Rubbish pit")
  expect tab.is_enabled("State")
  tab.click("Deposit 9")
  expect tab.is_disabled("State")
}

test "a deposit can be described, and a run of typing is one step to undo" {
  tab = open_tab("/")
  tab.click("Deposit 4")
  tab.type("Material", "Sand")
  expect tab.attribute(css(".deposit[data-number='4']"), "fill") == "url(#soil-sand)"
  tab.type("Name", "Stake")
  tab.type("Name", "Stake hole")
  expect tab.texts(css(".box[data-head='4'] .name")) == ["Stake hole"]
  tab.click("Undo")
  expect tab.value("Name") == "Posthole" and tab.value("Material") == "sand"
}

test "a deposit can be renumbered, but only to a free number" {
  tab = open_tab("/")
  tab.click("Deposit 4")
  for refused in ["5", "0", "four"] {
    renumber(tab, refused)
    expect tab.value("Number") == "4" and tab.is_disabled("Undo")
  }

  renumber(tab, "104")
  expect lines(tab).has("2-104") and card_heading(tab) == "Deposit 104"
}

test "removing a deposit keeps its sample, and reports it" {
  tab = open_tab("/")
  tab.click("Deposit 3")
  tab.click("Remove deposit")
  expect not lines(tab).has("2-3") and tab.count(css(".pin")) == 8
  expect headings(tab).has("S8 Glazed jug isn't in any deposit")
}

test "a sample's card shows how it's narrowed, and editing it keeps its verdict" {
  tab = open_tab("/")
  stroke(tab, [(48, 34)])
  expect card_values(tab) == ["AD 120–390", "6 Burnt layer", "AD 120–340", "Narrowed to AD 120–340"]

  tab.type("Your verdict", "Residual")
  tab.click("Edit sample")
  expect tab.value("Earliest year") == "AD 120"
  tab.type("Earliest year", "200")
  tab.click("Save")
  expect dates(tab, 6) == "AD 200–340" and tab.value("Your verdict") == "residual"

  tab.click("Remove sample")
  expect dates(tab, 6) == "AD 117–340"
}

test "a date that two samples give is credited to the undisputed one, and has no question mark" {
  (in_two, in_three, rival) = (sample(0, 1, 100, 200), sample(1, 1, 100, 200), sample(0, 1, 10, 50))
  (samples, credited) = each(([in_two, in_three, rival], 2), ([in_three, in_two, rival], 1))
  tab = open_with(pinned(recorded(["11", "23"]), samples))
  tab.click("Deposit 1")
  expect dates(tab, 1) == "AD 100 or later"
  expect card_dates(tab) == "AD 100 or later"
  expect card_facts(tab)[0] == "Not before AD 100, by S{credited} in 3"
}

test "a doubtful date has its question mark on a deposit's card and on a sample's" {
  // S2 and S3 conflict, and S2 narrows S1.
  samples = [sample(0, 0, 60, 300), sample(0, 1, 100, 200), sample(0, 1, 10, 50)]
  tab = open_with(pinned(recorded(["1", "2"]), samples))
  tab.click("Deposit 1")
  expect card_dates(tab) == "AD 100–300?"
  tab.click(css(".facts button", text: "S1"))
  expect card_values(tab) == ["AD 60–300", "1 Silt", "AD 100–300?", "Narrowed to AD 100–300?"]
}

test "a number outside 1 to 9999 is refused, and new deposits fill the gaps once 9999 is taken" {
  tab = open_tab("/")
  tab.click("Deposit 4")
  for refused in ["0", "10000", "four"] {
    renumber(tab, refused)
    expect tab.is_visible("A deposit's number has to be from 1 to 9999.")
    expect tab.value("Number") == "4"
    wait(1m)
    expect tab.count(css(".toast")) == 0
  }

  renumber(tab, "9999")
  for added in [4, 15] {
    tab.click("New layer")
    expect card_heading(tab) == "Deposit {added}"
  }
}
