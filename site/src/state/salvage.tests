import json
import test_tabs { BrowserTab, TabStorageArea, css, open_tab }
import ../examples

with test_tabs

fn downloaded(tab: BrowserTab) -> Text {
  tab.click("Download its text")
  tab.downloads().last()?.text() else panic("nothing was downloaded")
}

test "an unreadable wall can be downloaded, through changes and reloads, until it's dismissed" {
  tab = open_tab("/")
  tab.store(each(TabStorageArea.unsent, TabStorageArea.local), "trench", "damaged")
  tab.reload()
  expect tab.has_text(css(".alert"), "can't be read") and downloaded(tab) == "damaged"
  tab.click("New pit")
  expect downloaded(tab) == "damaged"
  tab.reload()
  expect downloaded(tab) == "damaged"

  tab.click("Dismiss")
  expect tab.count(css(".alert")) == 0
  tab.reload()
  expect tab.count(css(".alert")) == 0 and tab.is_visible("Deposit 15")
}

test "an unreadable wall dismissed before any change stays so, but doesn't hide a later one" {
  tab = open_tab("/")
  tab.store(each(TabStorageArea.unsent, TabStorageArea.local), "trench", "damaged")
  tab.click("Dismiss")
  tab.reload()
  tab.click("New pit")
  tab.reload()
  expect tab.count(css(".alert")) == 0

  // A slip on Dismiss mustn't destroy the only copy.
  expect tab.stored_keys(:unsent).any(key => tab.stored(:unsent, key) == "damaged")

  tab.store(:unsent, "trench", "damaged")
  expect downloaded(tab) == "damaged"
}

test "an unreadable wall is downloaded exactly, wherever this build or an earlier one kept it" {
  text = each("", " \{\"title\": \"Früher\r\n\t")
  tab = open_tab("/")
  tab.click("New pit")
  area = each(TabStorageArea.unsent, TabStorageArea.local)
  tab.store(area, each("trench", "trench.unread"), text)
  tab.reload()
  expect downloaded(tab) == text
}

test "each unreadable wall has its own offer" {
  tab = open_tab("/")
  for text in ["first", "second"] {
    tab.store(:unsent, "trench", text)
    tab.click("New pit")
  }

  tab.reload()
  expect tab.count(css(".alert")) == 2
  tab.click(css(".alert:first-of-type button", text: "Dismiss"))
  tab.reload()
  expect downloaded(tab) == "second"
}

test "dismissing an unreadable wall reaches other tabs, and spares a wall saved meanwhile" {
  (tab, other) = (open_tab("/"), open_tab("/"))
  tab.store(:unsent, "trench", "damaged")
  other.reload()
  theirs = json.encode(examples.bell_pit())
  tab.store(:unsent, "trench.unread", "damaged", is_heard: false)
  tab.store(:unsent, "trench", theirs, is_heard: false)
  tab.click("Dismiss")
  expect tab.stored(:unsent, "trench") == theirs and other.count(css(".alert")) == 0
}

test "with storage full, neither the unreadable wall nor unsaved work is lost by a dismissal" {
  tab = open_tab("/")
  tab.store(:unsent, "trench", "damaged")
  tab.set_storage_full(true)
  tab.click("New pit")
  tab.click(css(".alert button", text: "Dismiss"))
  expect downloaded(tab) == "damaged" and tab.has_text(css(".toast"), "no room")

  tab.set_storage_full(false)
  tab.click(css(".alert button", text: "Dismiss"))
  expect tab.count(css(".alert")) == 0 and tab.is_visible("Deposit 15")
}

test "a tab that missed damage to the saved wall offers its text once it tries to save" {
  tab = open_tab("/")
  if each(false, true) { tab.click("New wall") }
  tab.store(:unsent, "trench", "damaged", is_heard: false)
  tab.click("New pit")
  expect downloaded(tab) == "damaged"
}
