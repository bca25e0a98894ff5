import ./links { Statement }
import ./sketches { leaving_out, over, recorded }

fn excerpt_of(record: Trench, left_out: [Number]) -> Excerpt {
  ticked = leaving_out(record, left_out)
  Excerpt(Study(ticked), ticked)
}

fn lines_of(record: Trench, left_out: [Number]) -> Text {
  excerpt_of(record, left_out).lines.keys().map(it => "{it.later}-{it.earlier}").sorted().join(" ")
}

test "a line passes down through any number of deposits that are left out" {
  column = recorded(["1", "2", "3", "4"])
  expect lines_of(column, [2]) == "1-3 3-4" and lines_of(column, [2, 3]) == "1-4"
  expect lines_of(column, [1, 4]) == "2-3" and lines_of(column, [1, 2, 3, 4]) == ""
}

test "all that are over a left-out deposit are joined to all under it, and not to each other" {
  expect lines_of(recorded(["12", "33", "45"]), [3]) == "1-4 1-5 2-4 2-5"
}

test "leaving a deposit out adds no line where others already lead" {
  record = recorded(["11", "23", "24", "55"])
  expect lines_of(record, [2]) == "1-3 3-4 4-5" and lines_of(record, [3, 4]) == "1-2 2-5"
  expect lines_of(record, [2, 3, 4]) == "1-5"
}

test "a box keeps the patches that aren't left out, and the lines of those that are" {
  var record = recorded(["1..", "234", "..5"])
  record.state(Statement { first: 2, relation: :same_as, second: 3 })
  record.state(Statement { first: 3, relation: :same_as, second: 4 })
  expect excerpt_of(record, [3]).boxes.map(box => box.members) == [[1], [2, 4], [5]]
  expect lines_of(record, [4, 2]) == "1-3 3-5" and lines_of(record, [2, 3, 4]) == "1-5"
  expect excerpt_of(record, [4, 2]).left_out == [2, 4]
}

test "what remains of a circle is still circular, with no arrow to what's left out" {
  record = recorded(["1", "2", "3", "1"])
  box = excerpt_of(record, [1]).boxes[0]
  expect box.is_circular() and box.head == 2 and box.arrows() == [over(2, 3)]
  expect excerpt_of(record, [1, 2]).boxes[0].is_circular()
}

test "with nothing left out, each group is a box and each succession is a line" {
  record = recorded(["11", "23", "42", "55"])
  (whole, excerpt) = (Study(record), excerpt_of(record, []))
  expect excerpt.boxes.map(it => (it.head, it.members, it.arrows()))
    == whole.groups.map(it => (it.head, it.members, it.circle))
  expect excerpt.lines.keys().map(it => (it.later, it.earlier))
    == successions_of(whole.order).keys().map(it => (it.later, it.earlier))
  expect excerpt.left_out == []
}
