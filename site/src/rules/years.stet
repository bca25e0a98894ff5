// Calendar years, as people write and read them.
import json { Json }

// Years BC are negative, and the calendar has no year 0. The oldest known tools are about 3.3
// million years old.
pub type Year = Int where -4_000_000 <= it <= 9999 and it != 0

pub data Range { earliest: Year, latest: Year } where earliest <= latest
pub Range is Json

// Reads "AD 120", "120", "120 CE", "350 BC", "12,000 BCE" or "-350".
pub fn parse_year(typed: Str) -> Year? {
  text = typed.trim().lower_ascii()
  before_christ = text.strip_prefix("-") else text.strip_suffix("bce") else text.strip_suffix("bc")
  if before_christ is some(digits) { return Year.of(-(try parse_count(digits))) }
  digits =
    text.strip_prefix("ad") else text.strip_suffix("ad") else text.strip_suffix("ce") else text
  Year.of(try parse_count(digits))
}

// Commas may only come between thousands, so that "12,5" isn't taken for 125.
fn parse_count(text: Str) -> Int? {
  digits = text.trim()
  count = try digits.replace(",", "").parse_digits(10)
  if digits.has(',') and digits != count.with_commas() { none } else { count }
}

fn count_text(year: Year) -> Text {
  if year.abs() < 10_000 { "{year.abs()}" } else { year.abs().with_commas() }
}

pub fn year_text(year: Year) -> Text {
  if year < 0 { "{count_text(year)} BC" } else { "AD {year}" }
}

pub fn Range.text(self) -> Text {
  if @earliest == @latest { return year_text(@earliest) }
  if @earliest > 0 { return "AD {@earliest}–{@latest}" }
  if @latest < 0 { return "{count_text(@earliest)}–{year_text(@latest)}" }
  "{year_text(@earliest)}–{year_text(@latest)}"
}

expect ["AD 120", "120", " 120 ce", "120AD"].all(text => parse_year(text) == 120)
expect ["350 BC", "350bce", "-350"].all(text => parse_year(text) == -350)
expect parse_year("12,000 BC") == -12_000

expect ["", "0", "0 BC", "-350 BC", "AD 5 BC", "12,5", "1.5", "2000 BP", "10000"].all(
  text => parse_year(text) is none
)

expect Range { earliest: 70, latest: 130 }.text() == "AD 70–130"
expect Range { earliest: -350, latest: -50 }.text() == "350–50 BC"
expect Range { earliest: -50, latest: 20 }.text() == "50 BC–AD 20"
expect Range { earliest: -12_000, latest: -12_000 }.text() == "12,000 BC"

test "a year reads back as it's written" (year: Year) { expect parse_year(year_text(year)) == year }
