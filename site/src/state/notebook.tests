import test_tabs { open_tab }

with test_tabs

test "a tab that couldn't save for a while doesn't then save over another tab's work" {
  tab = open_tab("/")
  tab.set_storage_full(true)
  tab.click("Mark S2 residual")
  tab.set_storage_full(false)

  other = open_tab("/")
  other.type("Title of this wall", "Theirs")
  tab.click("New pit")
  other.reload()
  expect other.value("Title of this wall") == "Theirs"
  expect tab.is_visible("Deposit 15") and tab.screen().contains("couldn't be saved")
}
