import test_tabs { css, open_tab }

with test_tabs

test "the page opens on an example, with each deposit drawn and numbered" {
  tab = open_tab("/")
  expect tab.count(css(".section .deposit")) == 14
  expect tab.attribute(css(".deposit[data-number='12']"), "fill") == "url(#soil-stone)"
  expect Set.of(tab.texts(css(".section .label"))) == Set.of(List.filled_by(14, at => "{at + 1}"))
}
