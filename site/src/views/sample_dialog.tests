import json
import test_tabs { css, open_tab, role }
import ../examples
import ../rules/trench { Sample, Trench }
import ../rules/wall { Cell }
import ../rules/years { Range }
import ../testing {
  card_values, dates, is_all_clear, open_with, paint_over_the_sherd, pin, point_at, saved, stroke,
  table_rows,
}

with test_tabs

test "a new sample dates its deposit, and narrows those under it" {
  tab = open_tab("/")
  pin(tab, 90, 41, "AD 60", "150")
  expect dates(tab, 9) == "AD 80–150" and dates(tab, 10) == "AD 80–150"
  expect dates(tab, 6) == "AD 120–340"
  expect tab.texts(css(".pin.chosen")) == ["S9"]
  expect tab.attribute(css(".pin.chosen"), "transform") == "translate(543 249)"
}

test "dates that can't be right are explained, and nothing is pinned until they're mended" {
  tab = open_tab("/")
  pin(tab, 17, 30, "", "")
  expect tab.has_text(role(:alert), "Write the earliest year")
  tab.type("Earliest year", "400")
  tab.type("Latest year", "300 BC")
  tab.click("Pin sample")
  expect tab.has_text(role(:alert), "comes before the earliest") and tab.count(css(".pin")) == 8

  tab.type("Latest year", "")
  expect tab.texts(css(".reading")) == ["Read as AD 400."]
  tab.click("Pin sample")
  expect dates(tab, 4) == "AD 400"
}

test "a sample's form that's left half filled is forgotten" {
  tab = open_tab("/")
  pin(tab, 17, 30, "400", "soon")
  tab.press("escape")
  expect tab.count(css(".pin")) == 8 and tab.is_disabled("Undo")
  stroke(tab, [(90, 41)])
  expect tab.value("Earliest year") == "" and tab.is_visible("It's pinned in deposit 9.")
}

test "a pin that's dragged to another deposit dates that one, but a click doesn't move it" {
  tab = open_tab("/")
  stroke(tab, [(120, 46), (121, 46)])
  expect tab.texts(css(".pin.chosen")) == ["S8"] and tab.is_disabled("Undo")
  stroke(tab, [(120, 46), (17, 27)])
  expect dates(tab, 4) == "AD 1180–1350" and dates(tab, 3) == "AD 210 or later"
}

test "a finger drags a pin, and doesn't scroll the page instead" {
  tab = open_with(examples.mill_lane(), has_touch: true)
  stroke(tab, [(120, 46), (116, 33), (17, 27)], hand: :finger)
  expect dates(tab, 4) == "AD 1180–1350"
}

test "a pin that's dragged keeps its dates and its verdict" {
  tab = open_tab("/")
  stroke(tab, [(120, 46)])
  tab.type("Your verdict", "Residual")
  stroke(tab, [(120, 46), (17, 27)])
  expect tab.value("Your verdict") == "residual"
  expect card_values(tab) == ["AD 1180–1350", "4 Posthole", "AD 1180 or later", "Residual"]
}

test "a new sample doesn't take the place of another, after one has been removed" {
  var record = examples.mill_lane()
  record.remove_sample(2)
  tab = open_with(record)
  pin(tab, 17, 30, "400", "400")
  expect tab.texts(css(".pin")).sorted() == ["S1", "S3", "S4", "S5", "S6", "S7", "S8", "S9"]
  expect dates(tab, 4) == "AD 400" and dates(tab, 3) == "AD 1180–1350"
}

test "a form that was left open doesn't put its dates on another tab's new sample" {
  (tab, other) = (open_tab("/"), open_tab("/"))
  stroke(tab, [(120, 46)])
  tab.click("Edit sample")

  stroke(other, [(120, 46)])
  other.click("Remove sample")
  pin(other, 17, 30, "400", "400")
  tab.click("Save")
  expect other.texts(css(".pin.chosen")) == ["S8"] and dates(other, 4) == "AD 400"
}

test "an edit is saved only if the sample still has the name and dates that the form began with" {
  tab = open_tab("/")
  tab.click("S2 Iron Age sherd")
  tab.click("Edit sample")
  tab.type("Latest year", "200 BC")

  var theirs = examples.mill_lane()
  sherd = copy theirs.samples[2]
  (now, can_save): (Sample?, Bool) = each(
    (none, false),
    (Sample { ..sherd, name: "Bead" }, false),
    (Sample { ..sherd, range: Range { earliest: -500, latest: -250 } }, false),
    (Sample { ..sherd, verdict: :residual }, true),
    (Sample { ..sherd, place: Cell { x: 17, y: 30 } }, true),
  )
  if now is some(it) { theirs.put_sample(2, it) } else { theirs.remove_sample(2) }
  tab.store(:unsent, "trench", json.encode(theirs))
  tab.click("Save")

  if can_save and now is some(it) {
    theirs.put_sample(2, Sample { ..it, range: Range { earliest: -450, latest: -200 } })
  }

  expect saved(tab).samples == theirs.samples
  expect tab.count(css("dialog [role=alert]"), showing: "Another tab") == Int(not can_save)
}

test "a click beside a sample's form doesn't throw away what's been typed" {
  tab = open_tab("/")
  pin(tab, 17, 30, "400", "soon")
  tab.point_at(css("dialog"), -40.0, 40.0)
  tab.pointer_down()
  tab.pointer_up()
  expect tab.count(css("dialog")) == 1 and tab.value("Earliest year") == "400"
}

test "a sample joins the first deposit that's painted under it, and leaves only when dragged" {
  tab = open_with(Trench("Blank"))
  pin(tab, 80, 40, "AD 100", "200")
  tab.click("New layer")
  stroke(tab, [(2, 30), (158, 30)])
  expect dates(tab, 1) == "AD 100–200" and is_all_clear(tab)

  tab.click("New pit")
  stroke(tab, [(50, 28), (80, 60), (110, 28)])
  expect dates(tab, 1) == "AD 100–200" and dates(tab, 2) == "AD 100 or later"

  tab.click("Select")
  stroke(tab, [(80, 38), (86, 36)])
  expect dates(tab, 2) == "AD 100–200" and dates(tab, 1) == "AD 200 or earlier"
  expect is_all_clear(tab)
}

test "clicking a covered pin, editing its sample or judging it leaves the sample in its deposit" {
  tab = open_tab("/")
  paint_over_the_sherd(tab)
  tab.click(each("Select", "Sample"))
  stroke(tab, [(44, 49), (45, 49)])
  tab.click("Edit sample")
  expect tab.is_visible("It's pinned in deposit 8.")
  tab.type("What it is", "Sherd")
  tab.type("Latest year", "200 BC")
  tab.click("Save")
  tab.type("Your verdict", "Residual")
  expect card_values(tab) == ["450–200 BC", "8 Clay make-up", "AD 20–138", "Residual"]

  tab.click("Samples")
  expect table_rows(tab)[1] == "S2 Sherd 8 Clay make-up 450–200 BC Residual"
}

test "the keys give a sample to what its pin is dropped on, even where it began" {
  tab = open_tab("/")
  paint_over_the_sherd(tab)
  tab.click("Select")
  point_at(tab, 44, 49)
  for key in ["space", "space"] { tab.press_in("Trench wall", key) }
  expect card_values(tab)[1] == "8 Clay make-up"
  for key in ["space", "right", "left", "space"] { tab.press(key) }
  expect card_values(tab)[1] == "14 River gravel"
}

test "the form tells a sample on the bare wall from one that's on paint but in no deposit" {
  tab = open_tab("/")
  tab.click("Sample")
  stroke(tab, [(150, 1)])
  expect tab.is_visible("It's pinned to the bare wall, so it won't date anything yet.")
  tab.click("Cancel")

  tab.click("Deposit 14")
  tab.click("Block")
  stroke(tab, [(116, 45), (124, 70)])
  tab.click("Deposit 3")
  tab.click("Remove deposit")
  tab.click("S8 Glazed jug")
  tab.click("Edit sample")
  expect tab.is_visible("It isn't in any deposit, so it won't date anything yet.")
}
