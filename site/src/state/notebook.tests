import json
import test_tabs { BrowserTab, css, open_blank_tab, open_tab }
import ../examples
import ../rules/trench { Deposit }
import ../testing { open_with, pin, renumber, stroke }

with test_tabs

test "a tab that couldn't save for a while doesn't then save over another tab's work" {
  tab = open_tab("/")
  tab.set_storage_full(true)
  tab.click("Mark S2 residual")
  tab.set_storage_full(false)

  other = open_tab("/")
  other.type("Title of this wall", "Theirs")
  tab.click("New pit")
  other.reload()
  expect other.value("Title of this wall") == "Theirs"
  expect tab.is_visible("Deposit 15") and tab.screen().contains("couldn't be saved")
}

test "the browser asks before leaving work that couldn't be saved, and not once it has been" {
  tab = open_tab("/")
  tab.set_storage_full(true)
  tab.click("Mark S2 residual")
  tab.reload()
  expect tab.browser_messages() == ["Leave site?"]

  tab.click("Mark S2 residual")
  tab.set_storage_full(false)
  tab.click("New pit")
  tab.reload()
  expect tab.browser_messages() == ["Leave site?"] and tab.is_visible("Trust S2 again")
}

test "a wall that an earlier build saved is opened, and carries on from there" {
  tab = open_blank_tab()
  tab.store(:local, "trench", json.encode(examples.bell_pit()))
  tab.visit("/")
  tab.click("New pit")
  tab.reload()
  expect tab.value("Title of this wall") == "Barrow Field, bell pit" and tab.is_visible("Deposit 7")
}

type Change =
  | add
  | paint
  | paint_afresh
  | retitle
  | rename
  | describe
  | renumber
  | remove
  | tick
  | correct
  | read
  | state
  | judge
  | pin
  | move_pin
  | move_sample
  | undo
  | redo
  | replace

// Deposit 4 has to have been chosen.
fn make(tab: BrowserTab, change: Change) {
  match change {
    :add => tab.click("New pit")
    :paint => {
      tab.click("Brush")
      stroke(tab, [(20, 60)])
    }
    :paint_afresh => {
      tab.press("escape")
      tab.click("Brush")
      stroke(tab, [(20, 60)])
    }
    :retitle => tab.press_in("Title of this wall", "x")
    :rename => tab.press_in("Name", "x")
    :describe => tab.type("Material", "Sand")
    :renumber => renumber(tab, "15")
    :remove => tab.click("Remove deposit")
    :tick => tab.click("Dug")
    :correct => {
      tab.click("Deposit 2")
      tab.click("Reverse 1 over 2")
    }
    :read => {
      tab.click("Give a reading of 2 and 4")
      tab.click("4 cuts 2")
    }
    :state => {
      tab.type("Other deposit", "3 Rubbish pit")
      tab.click("State")
    }
    :judge => tab.click("Set S2 aside")
    :pin => pin(tab, 17, 30, "400", "400")
    :move_pin => stroke(tab, [(120, 46), (17, 27)])
    :move_sample => tab.click("Move S2 to 14")
    :undo => tab.click("Undo")
    :redo => tab.click("Redo")
    :replace => {
      tab.click("Blank wall")
      tab.click("Replace")
    }
  }
}

test "no change is saved over work that this tab hasn't seen, and the tab then catches up" {
  set_time_limit(120s)
  var ours = examples.mill_lane()
  ours.paint([ours.samples[2].place], 14)
  tab = open_with(ours)
  for label in ["Mark S1 intrusive", "Mark S3 intrusive", "Undo", "Deposit 4"] { tab.click(label) }

  var theirs = examples.mill_lane()
  theirs.put_deposit(15, Deposit { name: "Theirs", kind: :wall, material: :brick })
  tab.store(:unsent, "trench", json.encode(theirs), is_heard: false)
  make(tab, Change.all[each(0..Change.all.size)])

  expect tab.stored(:unsent, "trench") == json.encode(theirs)
  expect tab.texts(css(".box[data-head='15'] .name")) == ["Theirs"]
  expect tab.texts(css(".toast")).map(text => text.contains("Another tab")) == [true]
  expect tab.count(css("[aria-label=Undo]:disabled, [aria-label=Redo]:disabled")) == 2
}

test "just the last 200 changes can be undone" {
  set_time_limit(5m)
  tab = open_tab("/")
  tab.click("Deposit 1")
  for _ in 0..201 { tab.click("Dug") }
  for _ in 0..200 {
    expect tab.is_enabled("Undo")
    tab.click("Undo")
  }

  expect tab.is_disabled("Undo") and tab.is_checked("Dug")
}
