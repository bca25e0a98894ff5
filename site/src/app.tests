import test_tabs { css, open_tab }

with test_tabs

test "the page opens on an example, with each deposit drawn and numbered" {
  tab = open_tab("/")
  expect tab.count(css(".section .deposit")) == 14
  expect tab.attribute(css(".deposit[data-number='12']"), "fill") == "url(#soil-stone)"
  expect Set.of(tab.texts(css(".section .label"))) == Set.of(List.filled_by(14, at => "{at + 1}"))
}

test "the page fits a phone, whichever tab is open, and the wall can be magnified" {
  tab = open_tab("/")
  tab.resize(360, 740)
  tab.click("Deposit 10")
  width = tab.bounding_box(css(".section")).width
  tab.click("Magnify the wall")
  expect tab.bounding_box(css(".section")).width > 2.0 * width
  for name in ["Dates", "Contacts", "Samples", "Findings 1"] {
    tab.click(name)
    expect not tab.overflows_horizontally(css("html"))
  }
}
