import json
import random
import test_tabs { TabStorageArea, css, open_tab }
import ../examples
import ../older_files { older_text }
import ../rules/sketches { recorded }
import ../rules/wall { Cell }
import ../testing { Arrival, card_rows, dates, headings, lines, open_file, open_text, stroke }

with test_tabs

test "a blank wall is ready to paint, and an untouched example is replaced without asking" {
  tab = open_tab("/")
  tab.click("Blank wall")
  expect tab.count(css(".deposit")) == 0
    and tab.has_text(css(".sequence-sheet"), "will appear here")
  stroke(tab, [(2, 40), (158, 40)])
  expect tab.texts(css(".box .tag")) == ["1"]
}

test "work isn't replaced without asking, and Undo brings it back" {
  tab = open_tab("/")
  tab.type("Title of this wall", "Mine")
  tab.click("Blank wall")
  tab.click("Cancel")
  expect tab.count(css(".deposit")) == 14

  tab.click("Examples")
  tab.click("Barrow Field: a circular order")
  tab.click("Replace")
  expect tab.texts(css(".circle h3")) == ["4 and 5 are in a circular order"]
  tab.click("Undo")
  expect tab.value("Title of this wall") == "Mine"
}

test "a downloaded wall opens in another browser, with its corrections and verdicts" {
  tab = open_tab("/")
  tab.click("Mark S2 residual")
  tab.click("Deposit 1")
  tab.click("Reverse 1 over 2")
  tab.click("Download")
  file = tab.downloads()[0]
  expect file.name == "Mill Lane, north face.json"

  other = open_tab("/", browser: "other")
  open_file(other, file.text())
  expect lines(other).has("2-1") and dates(other, 12) == "AD 20–138"
}

test "a file that isn't a wall is refused, and nothing changes" {
  tab = open_tab("/")
  open_file(tab, `{"title": "Shopping"}`)
  expect tab.has_text(css(".toast"), "isn't a wall") and tab.is_disabled("Undo")
}

test "a statement that a file repeats is listed once, and changes nothing in the order" {
  said = `{"first":10,"relation":"same_as","second":11}`
  swapped = `{"first":11,"relation":"same_as","second":10}`
  text = json.encode(examples.mill_lane()).replace(said, "{said},{swapped}")
  tab = open_tab("/")
  before = lines(tab)
  open_file(tab, text)
  tab.click("Deposit 10")
  expect lines(tab) == before and card_rows(tab).count(row => row.contains("the same as")) == 1
  tab.click("Withdraw 10 is the same as 11")
  expect tab.texts(css(".box[data-head='10'] .tag")) == ["10"]
}

test "the page says so if what it saved can't be read" {
  tab = open_tab("/")
  tab.store(each(TabStorageArea.unsent, TabStorageArea.local), "trench", "damaged")
  tab.reload()
  expect tab.has_text(css(".alert"), "can't be read, so this is the example")
  tab.click("New pit")
  expect tab.texts(css(".alert > span"))[0]
    == "A wall that this browser had saved earlier can't be read."
}

test "work goes on when the browser's storage is full, and the page says that it isn't saved" {
  tab = open_tab("/")
  tab.set_storage_full(true)
  tab.click("Mark S2 residual")
  expect dates(tab, 12) == "AD 20–138" and tab.screen().contains("saved")
  tab.click("Undo")
  expect dates(tab, 12) == "Dates conflict"
}

test "an older wall opens with each sample in the deposit under its pin, or in none" {
  var record = examples.mill_lane()
  record.paint([Cell { x: 44, y: 51 }], 7)
  record.paint([Cell { x: 120, y: 49 }], none)
  tab = open_text(
    older_text(record, :before_samples_kept_deposits),
    Arrival.all[each(0..Arrival.all.size)],
  )
  expect tab.has_text(css(".suspicion p"), "is in deposit 7,")
  expect headings(tab).has("S8 Glazed jug isn't in any deposit")
  expect dates(tab, 3) == "AD 210 or later" and tab.count(css(".alert")) == 0
}

test "a file that gives a sample to a missing deposit is refused as damaged" {
  tab = open_tab("/")
  open_file(tab, json.encode(examples.bell_pit()).replace(`"deposit":4`, `"deposit":40`))
  expect tab.has_text(css(".toast"), "damaged") and tab.is_disabled("Undo")
}

test "a file with a reading for a missing deposit, or two for one pair, is refused as damaged" {
  given = `{"first":4,"verb":"cuts","second":5}`
  damage = each(`{"first":4,"verb":"cuts","second":9}`, `{"first":5,"verb":"seals","second":4}`)
  text = json.encode(examples.bell_pit()).replace(`"readings":[]`, "\"readings\":[{given}]")
  tab = open_tab("/")
  open_file(tab, text.replace(given, "{given},{damage}"))
  expect tab.has_text(css(".toast"), "damaged") and tab.is_disabled("Undo")
  open_file(tab, text)
  expect lines(tab).has("4-5")
}

test "a wall opens with each of its statements once, however it arrives" {
  set_time_limit(120s)
  (seed, is_older) = (each(0..4), each(false, true))
  var rng = random.new(seed), written = List<Text>(), meanings = Set<Text>()
  for _ in 0..8 {
    (other, is_sameness) = (2 + rng.below(2), rng.below(2) == 0)
    (first, second) = if rng.below(2) == 0 { (1, other) } else { (other, 1) }
    relation = if is_sameness { "same_as" } else { "later_than" }
    written.push(json.fill(`{"first": ?, "relation": ?, "second": ?}`, first, relation, second))
    meanings.add(if is_sameness { "1 = {other}" } else { "{first} > {second}" })
  }

  record = recorded(["1.2.3"])
  text = if is_older {
    older_text(record, :before_samples_kept_deposits)
  } else {
    json.encode(record)
  }

  tab = open_text(
    text.replace(`"statements":[]`, "\"statements\":[{written.join(",")}]"),
    Arrival.all[each(0..Arrival.all.size)],
  )

  tab.click("Deposit 1")
  expect card_rows(tab).size == meanings.size

  // Dropping the repeats mustn't be taken for another tab's change.
  tab.click("New pit")
  expect tab.is_visible("Deposit 4")
}

test "a wall whose title is blank is downloaded as Wall.json" {
  tab = open_tab("/")
  tab.type("Title of this wall", "   ")
  tab.click("Download")
  expect tab.downloads()[0].name == "Wall.json"
}
