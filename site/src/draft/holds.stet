// A direction such as "[Live rebuttal 1:30]" or "[POI]" holds time for words that aren't written.
import unicode
import ../clock_text

// `new_line` is what the form writes when the coach adds one.
pub table Kind | label: Str  | new_line: Str {
  live         | "Live hold" | "[Live 1:00]"
  poi          | "POI"       | "[POI 0:30]"
}

// In seconds.
pub type Length = Int where 1 <= it <= 3600

pub data Hold { kind: Kind, seconds: Length }

const usual_poi = Hold { kind: :poi, seconds: 30 }

pub fn read(direction: Str) -> Hold? {
  kind = try kind_named(direction)
  (label, time) = label_and_time(unicode.trim(direction.trim_suffix("]")))
  if time.is_empty() and kind == :poi { return usual_poi }
  if runs_into_figure(label) { return none }
  Hold { kind, seconds: try read_time(time) }
}

// The kind of hold that a direction sets out to be, whether or not its time can be read.
pub fn kind_named(direction: Str) -> Kind? {
  (_, words) = unicode.split_prefix_where(
    try direction.strip_prefix("["),
    c => not unicode.is_letter(c) and not is_figure(c),
  )
  Kind.from_name(unicode.split_prefix_where(words, unicode.is_letter).0.lower_ascii())
}

// Parts a hold's words at their first figure.
fn label_and_time(words: Str) -> (Str, Str) {
  unicode.split_prefix_where(words, c => not is_figure(c))
}

fn is_figure(c: Char) -> Bool { unicode.category(c) is :decimal_number | :other_number }

// "Q3s", "-10s" and ".5 min" only end like a time.
fn runs_into_figure(label: Str) -> Bool {
  not unicode.split_suffix_where(label, unicode.is_letter).1.is_empty()
    or [" -", " –", " −"].any(minus => label.ends_with(minus))
    or (label.ends_with(".") and not label.ends_with(".."))
}

// Reads "1:30", "90s" or "2 minutes".
fn read_time(time: Str) -> Length? {
  if time.has(':') { return Length.of(try clock_text.minutes_and_seconds(time)) }
  (digits, unit) = unicode.split_prefix_where(time, c => c.is_digit())
  count = try Length.of(try digits.parse_digits(10))
  match unicode.trim(unit).lower_ascii() {
    "s" | "sec" | "secs" | "second" | "seconds" => count
    "min" | "mins" | "minute" | "minutes" => Length.of(60 * count)
    else => none
  }
}

// A length that's typed on the form can be written like a limit, or as it is in a hold.
pub fn read_length(typed: Str) -> Length? {
  clock_text.read_limit(typed) else try read_time(typed.trim())
}

// A hold's line with another time. Its words and the space around it stay as they were.
pub fn retimed(line: Str, seconds: Length) -> Text {
  (opened, some(after)) = line.cut_last(']') else panic("a hold ends with a bracket")
  (label, time) = label_and_time(opened)
  space = if time.is_empty() and not label.ends_with(" ") { " " } else { "" }
  "{label}{space}{clock_text.show(seconds)}]{after}"
}
