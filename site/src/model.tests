// Compares the page with a slow, plain reading of README.md, on small walls made at random. The
// model calls none of the rules, so a slip in a rule and in its claim would still show here.
import test_tabs { BrowserTab, css }
import ./random_records { every_extra, nothing_dug, nothing_left_out, random_record, side }
import ./rules/contacts { Contact }
import ./rules/excerpt { Excerpt }
import ./rules/links { Correction, Reading }
import ./rules/sketches { few }
import ./rules/study { Study }
import ./rules/trench { Trench }
import ./rules/wall { Number }
import ./testing { dates, headings, lines, open_with }
import ./wording

// How many of one deposit's cells have one of the other's at an offset.
fn edges(record: Trench, one: Int, other: Int, across: Int, down: Int) -> Int {
  var found = 0
  for y in 0..side {
    for x in 0..side {
      if record.wall.at(x, y) == one and record.wall.at(x + across, y + down) == other {
        found += 1
      }
    }
  }

  found
}

// Two deposits that touch, and all that bears on their link. `over` and `under` count the edges at
// which the first lies over the second, and under it. A correction is only here if it's painted.
data Meeting {
  first: Number,
  second: Number,
  over: Int,
  under: Int,
  beside: Int,
  corrections: List<Correction>,
  reading: Reading?,
}

// Each pair is here both ways round.
fn meetings_of(record: Trench) -> List<Meeting> {
  var meetings = List<Meeting>()
  for first in 1..=few {
    for second in 1..=few {
      (over, under) = (edges(record, first, second, 0, 1), edges(record, first, second, 0, -1))
      beside = edges(record, first, second, 1, 0) + edges(record, first, second, -1, 0)
      if first == second or over + under + beside == 0 { continue }
      corrections = record.corrections
        .filter(
          (it, _) => ((it.upper, it.lower) == (first, second) and over > 0)
            or ((it.upper, it.lower) == (second, first) and under > 0)
        )
        .values()
      reading = record.readings.first_where(
        it => [(first, second), (second, first)].has((it.first, it.second))
      )
      meetings.push(Meeting { first, second, over, under, beside, corrections, reading })
    }
  }

  meetings
}

// `row` is what's listed for an arrow that comes from a whole boundary.
data Arrow { from: Int, to: Int, is_sameness: Bool = false, row: Text? = none }

// The arrow that comes from the first deposit's side of a meeting, by the first rule that applies.
fn arrow_of(record: Trench, it: Meeting) -> Arrow? {
  (from, to) = (it.first, it.second)
  length = "for {F64(it.over + it.under + it.beside) * 2.5} cm"
  if it.reading is some(given) {
    if given.verb == :no_order or given.first != from { return none }
    return Arrow { from, to, row: "{from} {given.verb.name} {to} {length}" }
  }

  (is_dug, is_other_dug) = (record.deposits[from].is_dug, record.deposits[to].is_dug)
  if (not is_dug and not is_other_dug) or not it.corrections.is_empty() {
    if it.over == 0 { return none }
    return match record.corrections.get(Contact { upper: from, lower: to }) {
      none => Arrow { from, to }
      some(:reversed) => Arrow { from: to, to: from }
      some(:set_aside) => none
    }
  }

  arrow = Arrow { from, to, row: "{from} {if is_dug { "cuts" } else { "seals" }} {to} {length}" }
  if it.over > it.beside and it.under <= it.beside { return arrow }
  if it.under > it.beside and it.over <= it.beside { return none }
  if is_dug and not is_other_dug { arrow } else { none }
}

fn arrows_of(record: Trench) -> List<Arrow> {
  var arrows = meetings_of(record).filter_map(it => arrow_of(record, it))
  for it in record.statements {
    is_sameness = it.relation == :same_as
    arrows.push(Arrow { from: it.first, to: it.second, is_sameness })
    if is_sameness {
      arrows.push(Arrow { from: it.second, to: it.first, is_sameness })
    }
  }

  arrows
}

fn leads(arrows: [Arrow], from: Int, to: Int) -> Bool {
  var reached = Set.of([from])
  for _ in 0..few {
    for arrow in arrows {
      if reached.has(arrow.from) { reached.add(arrow.to) }
    }
  }

  reached.has(to)
}

fn deposits() -> List<Int> { List.filled_by(few, at => at + 1) }

fn box_of(arrows: [Arrow], number: Int) -> List<Int> {
  deposits().filter(other => leads(arrows, number, other) and leads(arrows, other, number))
}

fn tags_of(record: Trench, arrows: [Arrow], number: Int) -> List<Int> {
  box_of(arrows, number).filter(member => not record.deposits[member].is_left_out)
}

fn is_circle(arrows: [Arrow], box: [Int]) -> Bool {
  arrows.any(it => not it.is_sameness and box.has(it.from) and box.has(it.to))
}

// What a sample says of its deposit. Where it says nothing, the year is `no_start` or
// `no_end`.
data Clue { id: Int, deposit: Int, from: Int, to: Int }

const no_start = 0
const no_end = 99

fn clues_of(record: Trench) -> List<Clue> {
  var clues = List<Clue>()
  for id, it in record.samples {
    deposit = it.deposit else continue
    from = if it.verdict is :trusted | :residual { it.range.earliest } else { no_start }
    to = if it.verdict is :trusted | :intrusive { it.range.latest } else { no_end }
    clues.push(Clue { id, deposit, from, to })
  }

  clues
}

fn span(arrows: [Arrow], clues: [Clue], number: Int) -> (Int, Int) {
  under = clues.filter(clue => leads(arrows, number, clue.deposit))
  over = clues.filter(clue => leads(arrows, clue.deposit, number))
  (under.map(clue => clue.from).max() else no_start, over.map(clue => clue.to).min() else no_end)
}

fn span_text(from: Int, to: Int, is_queried: Bool) -> Text {
  if from > to { return "Dates conflict" }
  mark = if is_queried { "?" } else { "" }
  if from == no_start and to == no_end { return "Undated" }
  if from == no_start { return "AD {to} or earlier{mark}" }
  if to == no_end { return "AD {from} or later{mark}" }
  if from == to { "AD {from}{mark}" } else { "AD {from}–{to}{mark}" }
}

// All that someone would take from the diagram and the findings. A conflict is (older, younger).
data Picture {
  boxes: Set<Text> = Set(),
  lines: Set<Text> = Set(),
  circle_arrows: Set<Text> = Set(),
  conflicts: Set<(Int, Int)> = Set(),
  strays: Set<Int> = Set(),
  displaced: Set<Int> = Set(),
  questions: List<Text> = [],
  left_out: List<Int> = [],
  warned_of_circles: List<Int> = [],
  warned_of_conflicts: List<Int> = [],
}

fn box_text(members: [Int], caption: Str) -> Text {
  "{members.map(it => "{it}").join(" ")}: {caption}"
}

fn expected(record: Trench) -> Picture {
  (arrows, clues) = (arrows_of(record), clues_of(record))
  left_out = deposits().filter(number => record.deposits[number].is_left_out)
  var picture = Picture { left_out }, firm_arrows = List<Arrow>(), steps = List<Arrow>()
  for arrow in arrows {
    (upper, lower) = (box_of(arrows, arrow.from), box_of(arrows, arrow.to))
    if upper == lower and is_circle(arrows, upper) {
      if left_out.has(arrow.from) or left_out.has(arrow.to) { continue }
      picture.circle_arrows.add("{arrow.from}-{arrow.to}")
    } else {
      firm_arrows.push(arrow)
    }
  }

  heads = deposits().filter(number => tags_of(record, arrows, number).first() == number)
  for from in heads {
    for to in heads {
      if from != to and leads(arrows, from, to) { steps.push(Arrow { from, to }) }
    }
  }

  for step in steps {
    if not leads(steps.filter(other => other != step), step.from, step.to) {
      picture.lines.add("{step.from}-{step.to}")
    }
  }

  var disputed = Set<Int>()
  for older in clues {
    for younger in clues {
      if older.to < younger.from and leads(arrows, older.deposit, younger.deposit) {
        picture.conflicts.add((older.id, younger.id))
        disputed.add(older.id)
        disputed.add(younger.id)
      }
    }
  }

  picture.warned_of_circles = left_out.filter(number => is_circle(arrows, box_of(arrows, number)))
  picture.warned_of_conflicts =
    left_out.filter(number => clues.any(clue => clue.deposit == number and disputed.has(clue.id)))

  firm_clues = clues.filter(clue => not disputed.has(clue.id))
  for number in heads {
    box = box_of(arrows, number)
    (from, to) = span(arrows, clues, number)
    is_queried = box.any(member => span(firm_arrows, firm_clues, member) != (from, to))
    picture.boxes.add(box_text(tags_of(record, arrows, number), span_text(from, to, is_queried)))
  }

  for id, it in record.samples {
    if not clues.any(clue => clue.id == id) {
      picture.strays.add(id)
    } else if record.wall.at(it.place.x, it.place.y) != it.deposit {
      picture.displaced.add(id)
    }
  }

  for it in meetings_of(record) {
    is_ordered = leads(arrows, it.first, it.second) or leads(arrows, it.second, it.first)
    is_spared = it.reading is not none or it.corrections.has(:set_aside)
    if it.first < it.second and not is_ordered and not is_spared {
      picture.questions.push("{it.first} and {it.second}")
    }
  }

  picture
}

fn studied(record: Trench) -> Picture {
  found = Study(record)
  excerpt = Excerpt(found, record)
  Picture {
    boxes: Set.of(
      excerpt.boxes.map(
        box => box_text(box.members.map(it => Int(it)), wording.group_dates_text(found, box.group))
      )
    ),
    lines: Set.of(excerpt.lines.keys().map(line => "{line.later}-{line.earlier}")),
    circle_arrows: Set.of(
      excerpt.boxes.flat_map(box => box.arrows().map(link => "{link.later}-{link.earlier}"))
    ),
    left_out: excerpt.left_out.map(number => Int(number)),
    warned_of_circles: excerpt.missing_from_circles(found).map(number => Int(number)),
    warned_of_conflicts: excerpt.missing_from_conflicts(found).map(number => Int(number)),
    conflicts: Set.of(found.conflicts.map(it => (Int(it.older.id), Int(it.younger.id)))),
    strays: Set.of(found.misplaced.filter(id => found.find_of(id) is none).map(id => Int(id))),
    displaced: Set.of(
      found.misplaced.filter(id => found.find_of(id) is not none).map(id => Int(id))
    ),
    questions: found.questions.map(pair => "{pair.low} and {pair.high}"),
  }
}

// The samples have no names, and ids of one digit, so a text about one begins as in "S3".
fn sample_in(text: Str) -> Int { text[1].to_digit(10) else panic("no sample is named") }

// The deposits in the line under the diagram that begins with these words.
fn named_after(tab: BrowserTab, words: Str) -> List<Int> {
  tab.texts(css(".sequence-sheet p", showing: words))
    .join("").bytes
    .filter_map(it => it.to_digit(10))
}

fn shown(tab: BrowserTab) -> Picture {
  var picture = Picture {
    lines: lines(tab),
    left_out: named_after(tab, "Left out:"),
    warned_of_circles: named_after(tab, "Left out, but in a circular order:"),
    warned_of_conflicts: named_after(tab, "Left out, but with a sample in conflict:"),
  }

  for head in deposits() {
    tags = tab.texts(css(".box[data-head='{head}'] .tag"))
    if not tags.is_empty() { picture.boxes.add("{tags.join(" ")}: {dates(tab, head)}") }
    for other in deposits() {
      if tab.count(css(".arrow[data-link='{head}-{other}']")) > 0 {
        picture.circle_arrows.add("{head}-{other}")
      }
    }
  }

  for at, heading in headings(tab) {
    if heading.ends_with("isn't in any deposit") { picture.strays.add(sample_in(heading)) }
    if heading.contains("but its pin is on") { picture.displaced.add(sample_in(heading)) }
    if heading.strip_suffix(" touch, but have no order") is some(pair) {
      picture.questions.push(pair)
    }

    for row in tab.texts(css(".suspicion:nth-of-type({at + 1}) li")) {
      (suspect, rival) = (sample_in(heading), sample_in(row))
      picture.conflicts.add(
        if heading.contains("too old") { (suspect, rival) } else { (rival, suspect) }
      )
    }
  }

  picture
}

test "the study agrees with a plain model" (seed: u32) {
  for extras in [nothing_dug, nothing_left_out, every_extra] {
    record = random_record(seed, extras)
    expect studied(record) == expected(record)
  }
}

test "what's said of each link fits the model's diagram" (seed: u32) {
  record = random_record(seed, every_extra)
  (found, arrows, picture) = (Study(record), arrows_of(record), expected(record))
  for stretch in found.stretches {
    link = found.link_at(stretch) else continue
    said = wording.stretch_outcome(record, found, Excerpt(found, record), stretch).lower_ascii()
    (upper, lower) = (tags_of(record, arrows, link.later), tags_of(record, arrows, link.earlier))
    if leads(arrows, link.earlier, link.later) {
      expect said.ends_with("part of a circle")
    } else if not upper.has(link.later) or not lower.has(link.earlier) {
      expect said.ends_with("left out")
    } else if picture.lines.has("{upper[0]}-{lower[0]}") {
      expect said.ends_with("drawn")
    } else {
      middle =
        deposits().first_where(it => said.ends_with("implied through {it}")) else panic("{said}")
      expect not (picture.left_out + upper + lower).has(middle)
      expect leads(arrows, link.later, middle) and leads(arrows, middle, link.earlier)
    }
  }
}

test "every touching pair is listed, with the model's words and lengths" (seed: u32) {
  record = random_record(seed, nothing_left_out)
  found = Study(record)
  expect Set.of(found.stretches.map(it => (it.pair().low, it.pair().high))) == Set.of(
    meetings_of(record).filter(it => it.first < it.second).map(it => (it.first, it.second))
  )

  rows = found.stretches
    .filter(it => it is :boundary(_) and found.link_at(it) is not none)
    .map(it => "{wording.stretch_text(found, it)} {wording.length_text(found, it)}")
  expect rows.sorted() == arrows_of(record).filter_map(it => it.row).sorted()
}

const page_seeds = 40

test "the page shows what the plain model expects" with test_tabs {
  set_time_limit(120s)
  seed = each(0..page_seeds)
  record = random_record(seed, each(nothing_dug, nothing_left_out))
  expect shown(open_with(record)) == expected(record)
}

test "the page shows what the plain model expects when deposits are left out" with test_tabs {
  set_time_limit(120s)
  record = random_record(each(0..page_seeds), every_extra)
  expect shown(open_with(record)) == expected(record)
}

test "leaving out gives the random walls new lines, and boxes and circles that lack a member" {
  pairs = List.filled_by(
    page_seeds,
    seed => (
      expected(random_record(seed, nothing_left_out)),
      expected(random_record(seed, every_extra)),
    ),
  )
  expect pairs.count(((whole, part)) => part.lines.keys().any(it => not whole.lines.has(it))) >= 5
  expect pairs.count(((whole, part)) => part.boxes.keys().any(it => not whole.boxes.has(it))) >= 5
  expect pairs.count(((whole, part)) => 0 < part.circle_arrows.size < whole.circle_arrows.size) >= 5
}

test "the random walls leave out deposits that are in a circle, in a conflict, and in neither" {
  pictures = List.filled_by(page_seeds, seed => expected(random_record(seed, every_extra)))
  expect pictures.count(it => 0 < it.warned_of_circles.size < it.left_out.size) >= 5
  expect pictures.count(it => 0 < it.warned_of_conflicts.size < it.left_out.size) >= 3
}

test "the random walls have circles, conflicts, misplaced samples and question marks" {
  pictures = List.filled_by(page_seeds, seed => expected(random_record(seed, nothing_dug)))
  expect pictures.count(it => it.circle_arrows.size > 0) >= 5
  expect pictures.count(it => it.circle_arrows.size == 0) >= 5
  expect pictures.count(it => it.conflicts.size > 1) >= 5
  expect pictures.count(it => it.strays.size > 0) >= 5
  expect pictures.count(it => it.displaced.size > 0) >= 5
  expect pictures.count(it => it.boxes.keys().any(box => box.ends_with("?"))) >= 5
}

test "the random walls with digs and readings have questions, and links that cut, abut and seal" {
  records = List.filled_by(page_seeds, seed => random_record(seed, nothing_left_out))
  expect records.count(it => not expected(it).questions.is_empty()) >= 5
  for word in ["cuts", "abuts", "seals"] {
    expect records.count(it => arrows_of(it).any(arrow => (arrow.row else "").contains(word))) >= 5
  }
}
