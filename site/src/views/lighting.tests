import test_tabs { BrowserTab, css }
import ../examples
import ../rules/links { Reading }
import ../rules/sketches { recorded }
import ../testing { open_with, renumber }

with test_tabs

// Gives its two deposits, as in "5-4".
fn lit_boundary(tab: BrowserTab) -> Text? {
  if tab.count(css(".pointed")) == 0 {
    none
  } else {
    tab.attribute(css(".pointed"), "data-contact")
  }
}

test "a row lights its boundary under the pointer, and with the focus unless it's in Contacts" {
  (opener, control, boundary) = each(
    ("Deposit 1", ".links [aria-label='Reverse 1 over 2']", "1-2"),
    ("Findings 2", ".circle [aria-label='Reverse 1 over 2']", "1-2"),
    ("Findings 2", ".question button:first-child", "1-3"),
    ("Contacts", "tbody [aria-label='Reverse 1 over 2']", "1-2"),
  )
  tab = open_with(recorded(["13", "2.", "1."]))
  tab.click(opener)
  tab.hover(css(control))
  expect lit_boundary(tab) == boundary
  tab.hover("Help")
  expect lit_boundary(tab) is none

  tab.focus(css(control))
  expect lit_boundary(tab) == if opener == "Contacts" { none } else { some(boundary) }
  tab.focus("Help")
  expect lit_boundary(tab) is none
}

test "a correction, or withdrawing a reading, puts the light out though its row stays" {
  (opener, list) = each(("Deposit 1", ".links"), ("Contacts", "tbody"))
  var record = recorded(["13", "2."])
  record.give_reading(Reading { first: 1, verb: :cuts, second: 3 })
  tab = open_with(record)
  tab.click(opener)
  for label in ["Reverse 1 over 2", "Restore 1 over 2", "Set aside 1 over 2", "Withdraw 1 cuts 3"] {
    button = css("{list} [aria-label='{label}']")
    tab.hover("Help")
    tab.hover(button)
    expect lit_boundary(tab) is not none
    tab.press_in(button, "enter")
    expect lit_boundary(tab) is none
  }
}

test "a renumbering puts the light out, whichever pair is lit, and other changes leave it on" {
  // As 2, the top layer keeps its place in the table, so no other row comes under the pointer.
  tab = open_with(recorded(["1", "3", "4"]))
  for label in ["Contacts", "Deposit 1"] { tab.click(label) }
  tab.hover(css("tbody [aria-label='Reverse {each("1 over 3", "3 over 4")}']"))
  tab.press_in("Leave out of the diagram", "space")
  tab.press("control+z")
  renumber(tab, "3")
  expect lit_boundary(tab) is not none
  renumber(tab, "2")
  expect lit_boundary(tab) is none

  tab.hover("Help")
  tab.hover(css("tbody [aria-label='Reverse 2 over 3']"))
  expect lit_boundary(tab) == "2-3"
}

test "a circle's contact is red again once the card that pointed it out has gone" {
  tab = open_with(examples.bell_pit())
  tab.click("Deposit 4")
  tab.hover(css(".links [aria-label='Reverse 5 over 4']"))
  expect lit_boundary(tab) == "5-4"
  tab.press("escape")
  expect lit_boundary(tab) is none
}

test "no list leaves a contact lit up, however its row goes" {
  set_time_limit(120s)
  (opener, list, leave) = each(
    ("Findings 2", ".findings", "Dates"),
    ("Contacts", "tbody", "Samples"),
    ("Deposit 4", ".links", "Deposit 1"),
    ("Deposit 4", ".links", "Remove deposit"),
  )
  tab = open_with(examples.bell_pit())
  tab.click(opener)
  tab.hover(css("{list} [aria-label='Reverse 5 over 4']"))
  expect lit_boundary(tab) == "5-4"
  tab.press_in(leave, "enter")
  tab.hover("Help")

  // Undo brings back a contact that went with its deposit.
  tab.press("control+z")
  expect lit_boundary(tab) is none
}
