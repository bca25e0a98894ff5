import test_tabs { BoundingBox, BrowserTab, css, open_tab }
import ./rules/sketches { dug, leaving_out }
import ./rules/trench { Deposit, Material, Sample, Trench }
import ./rules/wall { Cell, columns, rows }
import ./rules/years { Range }
import ./testing { dates, open_with, stroke }

with test_tabs

test "the page opens on an example, with each deposit drawn and numbered" {
  tab = open_tab("/")
  expect tab.count(css(".section .deposit")) == 14
  expect tab.attribute(css(".deposit[data-number='12']"), "fill") == "url(#soil-stone)"
  expect Set.of(tab.texts(css(".section .label"))) == Set.of(List.filled_by(14, at => "{at + 1}"))
}

test "the rulers measure a wall that's 4 m wide" {
  tab = open_tab("/")
  expect tab.texts(css(".ruler.across[x='960']")) == ["4 m"]
  expect tab.texts(css(".ruler.down")) == ["0 m", "0.5 m", "1 m", "1.5 m"]
}

test "the page fits a phone, whichever tab is open, and the wall can be magnified" {
  tab = open_tab("/")
  tab.resize(360, 740)
  tab.click("Deposit 10")
  width = tab.bounding_box(css(".section")).width
  tab.click("Magnify the wall")
  expect tab.bounding_box(css(".section")).width > 2.0 * width
  for name in ["Dates", "Contacts", "Samples", "Findings 1"] {
    tab.click(name)
    expect not tab.overflows_horizontally(css("html"))
  }
}

test "the whole diagram is printed, though it's zoomed in on the screen" {
  tab = open_tab("/")
  tab.click("Zoom in")
  tab.set_printing(true)
  frame = tab.bounding_box(css(".diagram-frame"))
  expect tab.bounding_boxes(css(".diagram .box")).count(box => box.overlaps(frame)) == 13
}

fn printed_shapes(tab: BrowserTab) -> List<BoundingBox> {
  tab.set_printing(true)
  origin = tab.bounding_box(css(".page"))
  shapes = tab.bounding_boxes(css(".section .deposit, .pin, .diagram .box, .diagram .line"))
  tab.set_printing(false)
  shapes.map(it => BoundingBox {
    x: (it.x - origin.x).round(),
    y: (it.y - origin.y).round(),
    width: it.width.round(),
    height: it.height.round(),
  })
}

test "no zooming or scrolling changes how the wall and the diagram are printed" {
  set_time_limit(120s)
  tab = open_tab("/")
  plain = printed_shapes(tab)
  for label in ["Magnify the wall", "Zoom in", "Zoom in"] { tab.click(label) }
  tab.scroll_by(css(".wall-frame"), 300.0, 100.0)
  for key in ["left", "up"] { tab.press_in("Sequence diagram", key) }
  expect printed_shapes(tab) == plain
}

// Twelve courses of ten deposits, staggered like bricks, with a sample in every third.
fn crowded() -> Trench {
  var record = Trench("Crowded")
  for y in 0..rows {
    for x in 0..columns {
      course = y / 6
      number = 1 + course * 10 + min((x + 8 * (course % 2)) / 16, 9)
      record.put_deposit(number, Deposit { kind: :layer, material: Material.all[number % 11] })
      record.paint([Cell { x, y }], number)
      if y % 6 == 4 and x % 48 == 4 {
        range = Range { earliest: 1500 - 100 * course, latest: 1700 - 100 * course }
        record.put_sample(record.samples.size + 1, Sample {
          name: "",
          place: Cell { x, y },
          deposit: number,
          range,
        })
      }
    }
  }

  record
}

test "a wall of 120 deposits is drawn, and a slip that ties most of it in a circle can be undone" {
  set_time_limit(120s)
  tab = open_with(crowded())
  expect tab.count(css(".diagram .box")) == 120 and tab.count(css(".diagram .line")) == 11 * 19
  expect dates(tab, 1) == "AD 1500–1700"

  // Neighbors in a course have no order.
  expect tab.count(css(".finding")) == 12 * 9 and tab.count(css(".question")) == 12 * 9

  tab.click("Deposit 5")
  tab.click("Brush")
  stroke(tab, [(60, 68), (65, 68), (70, 68), (75, 68), (80, 68)])
  expect tab.count(css(".finding.circle")) == 1
  tab.click("Undo")
  expect tab.count(css(".finding")) == 12 * 9 and tab.count(css(".question")) == 12 * 9
}

test "a long list of boundaries cuts no link short, and scrolls to its last row" {
  set_time_limit(120s)
  record = crowded()
  tab = open_with(dug(record, record.deposits.keys().filter(number => number % 2 == 0)))
  tab.click("Contacts")
  for _ in 0..3 { tab.scroll_by(css(".ledger"), 0.0, 100_000.0) }
  last = css("tbody tr", showing: "120 cuts 119")
  expect tab.bounding_box(last).overlaps(tab.bounding_box(css(".ledger")))
  expect not tab.overflows_horizontally(css("tbody td, tbody td *"))
}

test "a long note of what's left out is whole on a phone and on paper, and spares the diagram" {
  set_time_limit(120s)
  var record = crowded()
  for number in 1001..=1200 {
    record.put_deposit(number, Deposit { kind: :layer, material: :silt })
  }

  tab = open_with(
    leaving_out(
      record,
      record.deposits.keys().filter(number => 10 < number <= 110 or number > 1000),
    )
  )
  tab.resize(360, 740)
  tab.set_printing(each(false, true))
  expect tab.count(css(".diagram .box")) == 20

  (sheet, note) = (tab.bounding_box(css(".sequence-sheet")), tab.bounding_box(css(".left-out p")))
  frame = tab.bounding_box(css(".diagram-frame"))
  expect frame.height > 300.0 and frame.y + frame.height <= note.y
  expect note.y + note.height <= sheet.y + sheet.height
    and not tab.overflows_horizontally(css("html"))
}

test "clicking and typing at random never breaks the page" {
  set_time_limit(5m)
  tab = open_tab("/")
  tab.run_random_steps(150)
  expect tab.is_visible("Trench Wall Sequence")
}
