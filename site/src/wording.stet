// Puts the study's findings into words.
import ./rules/boundaries { Stretch }
import ./rules/dating { Limits, Oddity, Verdict }
import ./rules/excerpt { Excerpt, Fate }
import ./rules/links { Link, Reading, Relation, Source, Statement }
import ./rules/sequence { Group }
import ./rules/study { Study }
import ./rules/trench { Deposit, Material, Trench }
import ./rules/wall { Number, cell_centimeters }
import ./rules/years { Range, year_text }

pub table material_name(material: Material) -> Str {
  :topsoil => "Topsoil"
  :loam    => "Loam"
  :silt    => "Silt"
  :clay    => "Clay"
  :sand    => "Sand"
  :gravel  => "Gravel"
  :ash     => "Ash"
  :peat    => "Peat"
  :refuse  => "Refuse"
  :mortar  => "Mortar or chalk"
  :stone   => "Stone"
  :brick   => "Brick or tile"
}

pub fn deposit_name(deposit: Deposit) -> Text {
  if deposit.name.is_blank() { material_name(deposit.material) } else { deposit.name }
}

pub fn limits_text(limits: Limits) -> Text {
  match (limits.earliest(), limits.latest()) {
    (none, none) => "Undated"
    (some(earliest), none) => "{year_text(earliest)} or later"
    (none, some(latest)) => "{year_text(latest)} or earlier"
    (some(earliest), some(latest)) if earliest <= latest => Range { earliest, latest }.text()
    else => "Dates conflict"
  }
}

// A question mark follows dates that rest on a disputed sample or a circle.
pub fn dates_text(found: Study, number: Number) -> Text {
  marked_text(found.limits(number), found.is_in_doubt(number))
}

pub fn group_dates_text(found: Study, group: Group) -> Text {
  marked_text(found.limits(group.head), found.is_group_in_doubt(group))
}

fn marked_text(limits: Limits, is_in_doubt: Bool) -> Text {
  is_queried = is_in_doubt and not limits.is_impossible()
  "{limits_text(limits)}{if is_queried { "?" } else { "" }}"
}

pub fn deposit_title(record: Trench, number: Number) -> Text {
  deposit = record.deposits.get(number) else return "{number}"
  "{number} {deposit_name(deposit)}"
}

// What the sequence makes of a sample.
pub fn sample_standing(found: Study, id: Number) -> Text {
  find = found.find_of(id) else return "Not in any deposit"
  rivals = found.rivals_of(id)
  if not rivals.is_empty() {
    return "Conflicts with {rivals.map(rival => "S{rival}").join(", ")}"
  }

  if find.verdict != :trusted { return verdict_name(find.verdict) }

  limits = found.limits(find.deposit)
  if limits.is_impossible() { return "Between conflicting samples" }
  is_whole = limits.earliest() == find.range.earliest and limits.latest() == find.range.latest
  if is_whole { "Fits" } else { "Narrowed to {dates_text(found, find.deposit)}" }
}

pub fn group_title(record: Trench, group: Group) -> Text {
  if group.members.size == 1 { return deposit_title(record, group.head) }
  if group.is_circular() { return "Circle of {listed(group.members)}" }
  name = record.deposits.get(group.head).map(deposit_name) else ""
  "{group.members.map(number => "{number}").join(" = ")} {name}"
}

pub fn sample_title(record: Trench, id: Number) -> Text {
  "S{id} {record.samples.get(id)?.name else ""}".trim()
}

pub table verdict_name(verdict: Verdict) -> Str {
  :trusted   => "Trusted"
  :residual  => "Residual"
  :intrusive => "Intrusive"
  :set_aside => "Set aside"
}

pub table verdict_meaning(verdict: Verdict) -> Str {
  :trusted   => "It dates the forming of its deposit."
  :residual  => "It was already old when it was buried, so its deposit can be any later date."
  :intrusive => "It got in afterward, so its deposit can be any earlier date."
  :set_aside => "It stays on record, but dates nothing."
}

// The verdict that would explain a sample's odd date.
pub table excuse_for(seems: Oddity) -> Verdict {
  :too_old   => :residual
  :too_young => :intrusive
}

pub fn stretch_text(found: Study, stretch: Stretch) -> Text {
  match stretch {
    :contact(contact) => "{contact.upper} lies over {contact.lower}"
    :boundary(pair) =>
      found.link_at(stretch).map(link => chain_text([link])) else "{pair.low} and {pair.high} touch"
  }
}

// A contact's length is measured along the wall, and not up and down its slopes. A whole boundary's
// counts its sides too.
pub fn length_of(found: Study, stretch: Stretch) -> F64 {
  F64(found.survey.edges_along(stretch)) * cell_centimeters
}

pub fn length_text(found: Study, stretch: Stretch) -> Text { "for {length_of(found, stretch)} cm" }

// What became of a stretch in the diagram.
pub fn stretch_outcome(record: Trench, found: Study, shown: Excerpt, stretch: Stretch) -> Text {
  link = found.link_at(stretch) else return why_no_link(record, stretch)
  fate = shown.fate_of(found.order, link)
  match link.source {
    :painted => fate_alone(fate)
    :reversed => "Reversed, and {fate_in_a_sentence(fate)}"
    :read(_) => "{chain_text([link])} by your reading, {fate_in_a_sentence(fate)}"
    else => "{chain_text([link])}, {fate_in_a_sentence(fate)}"
  }
}

fn why_no_link(record: Trench, stretch: Stretch) -> Str {
  match stretch {
    :contact(_) => "Set aside"
    :boundary(pair) if record.reading_of(pair) is none => "No link"
    :boundary(_) => "No order by your reading"
  }
}

fn fate_alone(fate: Fate) -> Text {
  match fate {
    :drawn => "Drawn"
    :implied(middle) => "Implied through {middle}"
    :circular => "Part of a circle"
    :left_out => "Left out"
  }
}

fn fate_in_a_sentence(fate: Fate) -> Text {
  match fate {
    :drawn => "drawn"
    :implied(middle) => "implied through {middle}"
    :circular => "part of a circle"
    :left_out => "left out"
  }
}

pub table relation_name(relation: Relation) -> Str {
  :later_than => "later than"
  :same_as    => "the same as"
}

pub fn statement_text(statement: Statement) -> Text {
  "{statement.first} is {relation_name(statement.relation)} {statement.second}"
}

pub fn reading_text(reading: Reading) -> Text {
  if reading.verb == :no_order {
    return "{reading.pair().low} and {reading.pair().high} have no order"
  }

  "{reading.first} {reading.verb.name} {reading.second}"
}

fn joining_word(source: Source) -> Str {
  match source {
    :painted => "over"
    :reversed | :stated => "after"
    :cutting => "cuts"
    :sealing => "seals"
    :read(verb) => verb.name
    :equated => "="
  }
}

// Gives "8 over 10 = 11 after 13".
pub fn chain_text(chain: [Link]) -> Text {
  first = chain.first() else return ""
  "{first.later}" + chain.map(link => " {joining_word(link.source)} {link.earlier}").join("")
}

// Gives "4, 5 and 9".
pub fn listed(numbers: [Number]) -> Text {
  words = numbers.map(number => "{number}")
  if words.size < 2 { return words.join("") }
  "{words[..words.size - 1].join(", ")} and {words[words.size - 1]}"
}

pub fn shortened(text: Str, most: Int) -> Text {
  if text.char_count() <= most { return text }
  var start = ""
  for char in text.chars {
    if start.char_count() < most - 1 { start.push_char(char) }
  }

  "{start.trim()}…"
}

expect shortened("Früher Graben", 8) == "Früher…" and shortened("Früher", 6) == "Früher"
