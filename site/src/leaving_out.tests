// Deposits that are left out of the diagram, from the tick to what the page shows.
import test_tabs { BrowserTab, css, open_tab }
import ./examples
import ./older_files { OlderFormat, older_text }
import ./rules/contacts { Contact }
import ./rules/links { Reading }
import ./rules/sketches { leaving_out, pinned, recorded, sample }
import ./testing {
  Arrival, card_dates, card_heading, dates, download_to_another_browser, lines, open_text,
  open_with, renumber, stroke, these,
}

with test_tabs

const leave_out = "Leave out of the diagram"

fn toggle(tab: BrowserTab, numbers: [Int]) {
  for number in numbers {
    tab.click("Deposit {number}")
    tab.click(leave_out)
  }
}

fn note(tab: BrowserTab) -> Text { tab.texts(css(".left-out p")).join("") }

fn boxes(tab: BrowserTab) -> Int { tab.count(css(".diagram .box")) }

fn has_nothing_left_out(tab: BrowserTab) -> Bool {
  not tab.screen().contains("Left out") and not tab.is_visible("Put all back")
}

fn open_without_top_and_bottom() -> BrowserTab {
  tab = open_tab("/")
  toggle(tab, [14, 1])
  tab
}

const middle_lines = "2-3 2-4 3-5 4-5 5-6 5-9 6-7 7-8 8-12 9-10 10-12 12-13"

test "deposits that are left out leave the diagram, but not the wall" {
  tab = open_without_top_and_bottom()
  expect boxes(tab) == 11 and lines(tab) == these(middle_lines)
  expect note(tab) == "Left out: 1 and 14" and tab.is_checked(leave_out)
  expect tab.count(css(".section .deposit")) == 14 and tab.count(css(".swatch")) == 14
  expect dates(tab, 2) == "AD 1180 or later"
}

test "a posthole that's left out can still be chosen, and keeps its dates" {
  tab = open_without_top_and_bottom()
  toggle(tab, [4])
  expect lines(tab) == these(middle_lines.replace("2-4", "").replace("4-5", ""))
  expect note(tab) == "Left out: 1, 4 and 14"

  tab.press("escape")
  stroke(tab, [(17, 30)])
  expect card_heading(tab) == "Deposit 4" and card_dates(tab) == "AD 210 or later"
  tab.click("Dates")
  expect tab.texts(css(".period[data-head='4'] .when")) == ["AD 210 or later"]

  tab.click("Undo")
  expect lines(tab) == these(middle_lines) and note(tab) == "Left out: 1 and 14"
  expect not tab.is_checked(leave_out)
}

test "a box of two patches shows the one that isn't left out, and goes once both are" {
  tab = open_tab("/")
  toggle(tab, [10])
  expect boxes(tab) == 13 and note(tab) == "Left out: 10"
  expect tab.texts(css(".box[data-head='11'] text")) == ["11", "Yard, east patch", "AD 80–340"]
  expect lines(tab) == these("1-2 2-3 2-4 3-5 4-5 5-6 5-9 6-7 7-8 8-12 9-11 11-12 12-13 13-14")

  tab.click(css(".box[data-head='11'] .name"))
  expect card_heading(tab) == "Deposit 11" and not tab.is_checked(leave_out)
  tab.click(leave_out)
  expect boxes(tab) == 12
  expect lines(tab) == these("1-2 2-3 2-4 3-5 4-5 5-6 5-9 6-7 7-8 8-12 9-12 12-13 13-14")
}

test "deposits stay left out when renumbered, reloaded or downloaded, and go back in one step" {
  set_time_limit(120s)
  tab = open_without_top_and_bottom()
  renumber(tab, "100")
  expect note(tab) == "Left out: 14 and 100"
  other = download_to_another_browser(tab)
  expect note(other) == "Left out: 14 and 100"
  tab.reload()
  expect note(tab) == "Left out: 14 and 100"

  tab.click("Put all back")
  expect boxes(tab) == 13 and has_nothing_left_out(tab)
  tab.click("Undo")
  expect boxes(tab) == 11 and note(tab) == "Left out: 14 and 100"
}

test "a wall's only layer can be left out, and the next starts in the diagram" {
  tab = open_tab("/")
  tab.click("Blank wall")
  stroke(tab, [(2, 40), (158, 40)])
  tab.click(leave_out)
  expect boxes(tab) == 0 and note(tab) == "Left out: 1"

  tab.click("New layer")
  stroke(tab, [(2, 20), (158, 20)])
  expect tab.texts(css(".box .tag")) == ["2"] and lines(tab) == these("")
  tab.click("Deposit 1")
  tab.click("Remove deposit")
  expect tab.texts(css(".box .tag")) == ["2"] and has_nothing_left_out(tab)
}

test "an older wall opens with nothing left out" {
  set_time_limit(120s)
  text = older_text(examples.bell_pit(), OlderFormat.all[each(0..OlderFormat.all.size)])
  tab = open_text(text, Arrival.all[each(0..Arrival.all.size)])
  expect tab.count(css(".box .tag")) == 6 and has_nothing_left_out(tab)
}

test "the note of what's left out is printed under the diagram, without its button" {
  tab = open_without_top_and_bottom()
  tab.set_printing(true)
  (frame, said) = (tab.bounding_box(css(".diagram-frame")), tab.bounding_box(css(".left-out p")))
  expect boxes(tab) == 11
  expect tab.bounding_boxes(css(".diagram .box")).all(box => box.overlaps(frame))
  expect tab.is_visible("Left out: 1 and 14") and said.y >= frame.y + frame.height
  expect not tab.is_visible("Put all back")
}

// Where each box is, and the course of each line.
fn drawing(tab: BrowserTab) -> List<Text?> {
  places = List.filled_by(boxes(tab), at => css(".diagram > .box:nth-of-type({at + 1})"))
  courses = List.filled_by(lines(tab).size, at => css(".diagram > .line:nth-of-type({at + 1})"))
  places.map(it => tab.attribute(it, "transform")) + courses.map(it => tab.attribute(it, "d"))
}

test "the diagram closes up round a missing layer, and is as it was once that's put back" {
  tab = open_with(recorded(["1", "2", "3"]))
  before = drawing(tab)
  toggle(tab, [2])
  expect lines(tab) == these("1-3") and drawing(tab)[..2] == before[..2]
  expect tab.count(css(".line.on-chain")) == 1
  tab.click(leave_out)
  expect drawing(tab) == before and has_nothing_left_out(tab)
}

test "a deposit that's left out can be painted and described, and its samples still date others" {
  tab = open_tab("/")
  toggle(tab, [3])
  tab.type("Name", "Cess pit")
  tab.click("Dug")
  tab.click("Block")
  stroke(tab, [(150, 0), (155, 2)])
  tab.click("Select")
  tab.press("escape")
  stroke(tab, [(152, 1)])
  expect tab.value("Name") == "Cess pit" and note(tab) == "Left out: 3"
  expect dates(tab, 2) == "AD 1180 or later"
}

test "what remains of a circle keeps its red box and its question mark, and Findings has all of it" {
  record = pinned(recorded(["1", "2", "3", "1"]), [sample(0, 1, 100, 200)])
  tab = open_with(leaving_out(record, [1]))
  expect tab.texts(css(".box.circular .tag")) == ["2", "3"]
  expect tab.attribute(css(".arrow"), "data-link") == "2-3"

  toggle(tab, [3])
  expect tab.texts(css(".box.circular text")) == ["2", "Circular order", "AD 100–200?"]
  expect tab.count(css(".arrow")) == 0 and tab.count(css(".finding.circle li")) == 3
}

// Each row of Contacts, without its buttons.
fn outcomes(tab: BrowserTab) -> List<Text> {
  tab.click("Contacts")
  tab.texts(css("tbody td:not(:last-child)")).chunks(4).map(it => "{it[0]}, {it[1]}: {it[3]}")
}

test "Contacts says that a link is left out if either of its deposits is" {
  tab = open_without_top_and_bottom()
  expect outcomes(tab).filter(row => row.contains("eft out"))
    == ["1 Topsoil, 2 Ploughsoil: Left out", "13 Buried turf, 14 River gravel: Left out"]
  toggle(tab, [4])
  expect outcomes(tab).has("2 Ploughsoil, 4 Posthole: 2 seals 4, left out")
  expect outcomes(tab).has("4 Posthole, 6 Burnt layer: 4 cuts 6, left out")
}

test "a link is only implied through a deposit that's in the diagram, and is otherwise drawn" {
  tab = open_with(recorded(["11", "21", "31", "44"]))
  expect outcomes(tab).has("1 Silt, 4 Silt: Implied through 2")
  toggle(tab, [2])
  expect outcomes(tab).has("1 Silt, 4 Silt: Implied through 3") and lines(tab) == these("1-3 3-4")
  toggle(tab, [3])
  expect outcomes(tab).has("1 Silt, 4 Silt: Drawn") and lines(tab) == these("1-4")
}

test "Contacts tells of the circles, corrections and readings of deposits that are left out" {
  var record = recorded(["1357", "2468", "1..."])
  record.correct(Contact { upper: 3, lower: 4 }, :reversed)
  record.correct(Contact { upper: 5, lower: 6 }, :set_aside)
  record.give_reading(Reading { first: 8, verb: :cuts, second: 7 })
  rows = outcomes(open_with(leaving_out(record, [1, 3, 5, 7])))
  expect rows.filter(row => not row.ends_with("No link")) == [
    "1 Silt, 2 Silt: Part of a circle",
    "2 Silt, 1 Silt: Part of a circle",
    "3 Silt, 4 Silt: Reversed, and left out",
    "5 Silt, 6 Silt: Set aside",
    "8 Silt, 7 Silt: 8 cuts 7 by your reading, left out",
  ]
}

fn warnings(tab: BrowserTab) -> List<Text> { tab.texts(css(".left-out-warning")) }

test "left-out deposits in a conflict are warned of, on paper too, until the conflict is settled" {
  tab = open_without_top_and_bottom()
  expect note(tab) == "Left out: 1 and 14" and warnings(tab) == []
  toggle(tab, [1, 13, 8, 12])
  expect note(tab) == "Left out: 8, 12, 13 and 14"
  expect warnings(tab) == ["Left out, but with a sample in conflict: 8, 12 and 13"]

  tab.click("Samples")
  tab.set_printing(true)
  expect warnings(tab) == ["Left out, but with a sample in conflict: 8, 12 and 13"]
  said = tab.bounding_box(css(".left-out p"))
  expect tab.bounding_box(css(".left-out-warning")).y >= said.y + said.height
  tab.set_printing(false)

  tab.click("Findings 1")
  tab.click("Mark S2 residual")
  expect note(tab) == "Left out: 8, 12, 13 and 14" and warnings(tab) == []
}

test "left-out deposits in a circle are warned of before those in a conflict" {
  tab = open_with(examples.bell_pit())
  toggle(tab, [5, 4])
  expect note(tab) == "Left out: 4 and 5"
  expect warnings(tab)
    == ["Left out, but in a circular order: 4 and 5", "Left out, but with a sample in conflict: 4"]
  toggle(tab, [4])
  expect note(tab) == "Left out: 5" and warnings(tab) == ["Left out, but in a circular order: 5"]
  tab.click("Put all back")
  expect has_nothing_left_out(tab)
}

test "Help says how to leave a deposit out of the diagram" {
  tab = open_tab("/")
  tab.click("Help")
  expect tab.has_text(css(".help"), leave_out)
}
