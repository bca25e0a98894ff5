// Puts the study's findings into words.
import ./rules/dating { Limits }
import ./rules/study { Study }
import ./rules/trench { Deposit, Material }
import ./rules/wall { Number }
import ./rules/years { Range, year_text }

pub table material_name(material: Material) -> Str {
  :topsoil => "Topsoil"
  :loam    => "Loam"
  :silt    => "Silt"
  :clay    => "Clay"
  :sand    => "Sand"
  :gravel  => "Gravel"
  :ash     => "Ash"
  :peat    => "Peat"
  :refuse  => "Refuse"
  :mortar  => "Mortar or chalk"
  :stone   => "Stone"
  :brick   => "Brick or tile"
}

pub fn deposit_name(deposit: Deposit) -> Text {
  if deposit.name.is_blank() { material_name(deposit.material) } else { deposit.name }
}

pub fn limits_text(limits: Limits) -> Text {
  match (limits.earliest(), limits.latest()) {
    (none, none) => "Undated"
    (some(earliest), none) => "{year_text(earliest)} or later"
    (none, some(latest)) => "{year_text(latest)} or earlier"
    (some(earliest), some(latest)) if earliest <= latest => Range { earliest, latest }.text()
    else => "Dates conflict"
  }
}

// A question mark follows dates that rest on a disputed sample.
pub fn dates_text(found: Study, number: Number) -> Text {
  limits = found.limits(number)
  is_queried = found.is_in_doubt(limits) and not limits.is_impossible()
  "{limits_text(limits)}{if is_queried { "?" } else { "" }}"
}

pub fn shortened(text: Str, most: Int) -> Text {
  if text.char_count() <= most { return text }
  var start = ""
  for char in text.chars {
    if start.char_count() < most - 1 { start.push_char(char) }
  }

  "{start.trim()}…"
}

expect shortened("Früher Graben", 8) == "Früher…" and shortened("Früher", 6) == "Früher"
