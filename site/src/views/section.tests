import test_tabs { BoundingBox, BrowserTab, css }
import ../rules/sketches { level_layers }
import ../rules/trench { Trench }
import ../rules/wall { columns, rows }
import ../testing { open_with }

with test_tabs

// The numbers on the wall that overlap another, or whose middles are off their own deposits.
fn unreadable(tab: BrowserTab, record: Trench) -> List<Text> {
  (paper, boxes) = (tab.bounding_box(css(".paper")), tab.bounding_boxes(css(".section .label")))
  var found = List<Text>()
  for at, number in tab.texts(css(".section .label")) {
    box = boxes[at]
    x = (box.x + box.width / 2.0 - paper.x) / paper.width * F64(columns)
    y = (box.y + box.height / 2.0 - paper.y) / paper.height * F64(rows)
    paint = record.wall.at(x.floor().to_int() else -1, y.floor().to_int() else -1) else 0
    if "{paint}" != number or boxes.count(other => other.overlaps(box)) > 1 { found.push(number) }
  }

  found
}

test "thin floors have their numbers apart, each on its own layer, on a phone and on paper too" {
  set_time_limit(120s)
  record =
    level_layers(each([8, 30, 31, 32, 33, 34], [8, 30, 32, 34, 36, 38]), first: each(1, 1001))
  tab = open_with(record)
  for window in [1400, 390] {
    tab.resize(window, 900)
    expect tab.count(css(".section .label")) == 6 and unreadable(tab, record) == []
  }

  tab.set_printing(true)
  expect unreadable(tab, record) == []
}
