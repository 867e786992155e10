// Dates, years and times of day in words. Each reader gives none for text of another kind.
import ./numbers

const months: List<Text> = [
  "January", "February", "March", "April", "May", "June", "July", "August", "September", "October",
  "November", "December",
]

const date_separators = ascii_set("/.-")
const time_separators = ascii_set(":.")

// Reads "14 March", "March 14th, 2024", "Sept 2024", "14/3/24" and "2024-03-14".
pub fn date(written: Str) -> Text? {
  match written.words().list() {
    [digits] => numeric_date(digits)
    [first, second] => day_and_month(first, second) else "{try month(first)} {try year(second)}"
    [first, second, third] =>
      "{try day_and_month(first, second.trim_suffix(","))} {try year(third)}"
    else => none
  }
}

fn day_and_month(first: Str, second: Str) -> Text? {
  if month(first) is some(name) { return "{name} the {try day(second)}" }
  "the {try day(first)} of {try month(second)}"
}

// The day is taken to come first, unless only the month can.
fn numeric_date(written: Str) -> Text? {
  [first, second, third] = written.split_in(date_separators) else return none
  if first.size == 4 { return numbered_day(third, second, first) }
  full_year = if third.size == 2 { "20{third}" } else { "{third}" }
  numbered_day(first, second, full_year) else numbered_day(second, first, full_year)
}

fn numbered_day(day_digits: Str, month_digits: Str, year_digits: Str) -> Text? {
  name = try months.get((try month_digits.parse_digits(10)) - 1)
  "the {try day(day_digits)} of {name} {try year(year_digits)}"
}

// A month needs its capital, so that "12 may fail" isn't a date.
fn month(word: Str) -> Text? {
  if months.has(word) { return word }
  short = word.trim_suffix(".")
  if (short.size != 3 and short != "Sept") or short == "May" { return none }
  months.first_where(name => name.starts_with(short))
}

fn day(word: Str) -> Text? {
  number = try (numbers.strip_ordinal_ending(word) else word).parse_digits(10)
  if 1 <= number <= 31 { numbers.ordinal(number) } else { none }
}

pub fn year(word: Str, earliest: Int = 1000) -> Text? {
  number = try word.parse_digits(10)
  if word.size == 4 and earliest <= number <= 2100 { numbers.year(number) } else { none }
}

// Reads "1990s" and "80s".
pub fn decade(word: Str) -> Text? {
  digits = (try word.strip_suffix("s")).trim_suffix("'")
  if not digits.ends_with("0") { return none }
  name = year(digits) else try numbers.decimal(digits)
  if name.strip_suffix("y") is some(stem) { "{stem}ies" } else { "{name}s" }
}

// Reads "8:05", "10am" and "8.30 p.m.". Without its a.m. or p.m., "8.30" is a decimal.
pub fn time_of_day(written: Str) -> Text? {
  lower = written.lower_ascii().trim_suffix(".").replace(".m", "m")
  if lower.strip_suffix("am") is some(time) { return "{try hour_and_minutes(time.trim())} a.m." }
  if lower.strip_suffix("pm") is some(time) { return "{try hour_and_minutes(time.trim())} p.m." }
  if not written.has(':') { return none }
  time = try hour_and_minutes(written)
  if written.ends_with(":00") { "{time} o'clock" } else { time }
}

fn hour_and_minutes(time: Str) -> Text? {
  (hour_digits, rest) = time.cut_in(time_separators)
  minute_digits = rest else "00"
  (hour, minutes) = (try hour_digits.parse_digits(10), try minute_digits.parse_digits(10))
  if hour > 24 or minutes > 59 or minute_digits.size != 2 { return none }
  if minutes == 0 { return numbers.cardinal(hour) }
  "{numbers.cardinal(hour)} {numbers.two_digits(minutes)}"
}
