// How a figure is said aloud: money, measures, fractions, ranges and anything else with a digit.
import unicode
import ./dates
import ./numbers

table Currency | sign: Str | one: Str | many: Str {
  pound        | "£"       | "pound"  | "pounds"
  dollar       | "$"       | "dollar" | "dollars"
  euro         | "€"       | "euro"   | "euros"
  yen          | "¥"       | "yen"    | "yen"
  rupee        | "₹"       | "rupee"  | "rupees"
}

const signs: List<(Text, Text)> = [
  ("-", "minus"), ("+", "plus"), ("~", "about"), ("#", "number"), ("<", "less than"),
  (">", "more than"), ("≈", "about"), ("±", "plus or minus"),
]

table scale_name(suffix: Str) -> Str? {
  "k" or "thousand"        => "thousand"
  "m" or "mn" or "million" => "million"
  "b" or "bn" or "billion" => "billion"
  "tn" or "trillion"       => "trillion"
  else                     => none
}

table unit_name(suffix: Str) -> Str? {
  "%"        => "per cent"
  "p"        => "pence"
  "x" or "×" => "times"
  "+"        => "plus"
  "°"        => "degrees"
  "°c"       => "degrees Celsius"
  "°f"       => "degrees Fahrenheit"
  "km"       => "kilometres"
  "cm"       => "centimetres"
  "kg"       => "kilograms"
  "mph"      => "miles per hour"
  "km/h"     => "kilometres per hour"
  "kwh"      => "kilowatt hours"
  else       => none
}

// Reads a figure of a known form, which may be several words, such as "£2.5 million". A bare number
// from 1900 on is taken for a year, and an earlier one only if `expects_year`, as after "since".
pub fn recognize(written: Str, expects_year: Bool = false) -> Text? {
  figure = written.replace("–", "-").replace("−", "-").replace("’", "'")
  earliest = if expects_year { 1000 } else { 1900 }
  dates.date(figure)
    else years(figure, earliest)
    else dates.decade(figure)
    else dates.time_of_day(figure)
    else ordinal(figure)
    else fraction(figure)
    else amount(figure)
}

const fraction_signs: List<(Text, Text)> = [
  ("½", "a half"), ("¼", "a quarter"), ("¾", "three quarters"), ("⅓", "a third"),
  ("⅔", "two thirds"),
]

pub fn is_in(word: Str) -> Bool {
  word.bytes.any(b => b.is_digit()) or fraction_signs.any(((sign, _)) => word.contains(sign))
}

// As "-5 degrees", "–£2m" and "-.5" do.
pub fn starts_with_minus(text: Str) -> Bool {
  var rest = text.strip_prefix("-") else text.strip_prefix("–") else return false
  for currency in Currency.all { rest = rest.trim_prefix(currency.sign) }
  numbers.is_digits(rest.trim_prefix(".").first_chars(1))
}

// Reads any one word that has a figure in it.
pub fn say(word: Str, expects_year: Bool = false) -> Text {
  for (sign, part) in fraction_signs {
    (whole, some(rest)) = word.cut_text(sign) else continue
    ending = "{part} {unit_name(rest) else piece_by_piece(rest)}".trim()
    return if whole.is_empty() { ending } else { "{piece_by_piece(whole)} and {ending}" }
  }

  recognize(word, expects_year) else pair(word.replace("–", "-")) else piece_by_piece(word)
}

// Reads "2019" and "2019-21".
fn years(figure: Str, earliest: Int) -> Text? {
  (first, rest) = figure.cut('-')
  from = try dates.year(first, earliest)
  last = rest else return from
  "{from} to {dates.year(last) else try numbers.decimal(last)}"
}

fn ordinal(figure: Str) -> Text? {
  numbers.ordinal(try (try numbers.strip_ordinal_ending(figure)).parse_digits(10))
}

// Only small proper fractions count, which leaves "24/7" and "9/11" to be read as two numbers.
fn fraction(figure: Str) -> Text? {
  (above, below) = figure.cut('/')
  (count, parts) = (try above.parse_digits(10), try (try below).parse_digits(10))
  if not 0 < count < parts <= 10 { return none }
  part: Text = match parts {
    2 => "half"
    4 => "quarter"
    else => numbers.ordinal(parts)
  }

  if count == 1 { "one {part}" } else { "{numbers.cardinal(count)} {part}s" }
}

fn amount(figure: Str) -> Text? {
  for (sign, word) in signs {
    if figure.strip_prefix(sign) is some(rest) { return "{word} {try unsigned_amount(rest)}" }
  }

  unsigned_amount(figure) else national_dollars(figure) else rate(figure)
}

// Reads "US$5bn".
fn national_dollars(figure: Str) -> Text? {
  (country, sum) = figure.cut('$')
  if country is not "US" | "AU" | "CA" | "NZ" | "HK" { return none }
  (try money(try sum, :dollar)).replace("dollar", "{country} dollar")
}

// Reads "$15/hour".
fn rate(figure: Str) -> Text? {
  (sum, some(unit)) = figure.cut('/') else return none
  if unit.is_empty() or not unit.char_list().all(unicode.is_letter) { return none }
  "{try unsigned_amount(sum)} per {unit}"
}

fn unsigned_amount(figure: Str) -> Text? {
  for currency in Currency.all {
    if figure.strip_prefix(currency.sign) is some(sum) { return money(sum, currency) }
    if figure.strip_suffix(currency.sign) is some(sum) { return money(sum, currency) }
  }

  (digits, suffix) = split_suffix(figure)
  number = try quantity(digits)
  if suffix.is_empty() { return number }
  "{number} {scale_name(suffix) else try unit_name(suffix)}"
}

// The currency is written first and said last, or between the pounds and the pence.
fn money(sum: Str, currency: Currency) -> Text? {
  (digits, suffix) = split_suffix(sum)
  if not suffix.is_empty() {
    return "{try quantity(digits)} {try scale_name(suffix)} {currency.many}"
  }

  (whole, places) = digits.cut('.')
  if places is some(change) and change.size == 2 and change.parse_digits(10) is some(pence) {
    if whole == "0" {
      return "{numbers.cardinal(pence)} {if currency == :pound { "pence" } else { "cents" }}"
    }

    pounds = try money(whole, currency)
    return if pence == 0 { pounds } else { "{pounds} {numbers.cardinal(pence)}" }
  }

  "{try quantity(digits)} {if digits == "1" { currency.one } else { currency.many }}"
}

fn split_suffix(figure: Str) -> (Str, Text) {
  (digits, suffix) = unicode.split_prefix_where(figure, c => c is '0'..='9' | '.' | ',' | '-')
  (digits, suffix.trim().lower_ascii())
}

// Reads "15" and "10-15".
fn quantity(digits: Str) -> Text? {
  (from, some(to)) = digits.cut('-') else return numbers.decimal(digits)
  "{try numbers.decimal(from)} to {try numbers.decimal(to)}"
}

// Reads a range such as "9am-3pm", or a ratio such as "3:1".
fn pair(figure: Str) -> Text? {
  (from, to) = figure.cut(if figure.has('-') { '-' } else { ':' })
  "{try recognize(from)} to {try recognize(try to)}"
}

// The last resort, for the likes of "COVID-19" and "£5m-a-year", leaves no digit unsaid.
fn piece_by_piece(word: Str) -> Text {
  pieces = pieces_of(word)
  var said = List<Text>(), at = 0
  while at < pieces.size {
    (count, words) = first_said(pieces[at..], pieces.get(at - 1) else "")
    if not words.is_empty() { said.push(words) }
    at += count
  }

  said.join(" ")
}

// Each run of letters, each run of digits and each other character.
fn pieces_of(word: Str) -> List<Text> {
  var pieces = List<Text>(), previous = Char(' ')
  for c in word.chars {
    is_run = (c.is_digit() and previous.is_digit())
      or (unicode.is_letter(c) and unicode.is_letter(previous))
    if not is_run { pieces.push("") }
    pieces[pieces.size - 1].push_char(c)
    previous = c
  }

  pieces
}

fn is_letters(piece: Str) -> Bool { piece.char_list().all(unicode.is_letter) }

// As in "£1,000,000-2,000,000/year".
const most_pieces_in_figure = 14

// How many of these pieces are said together, and how. That's the longest figure that they begin
// with, if there's one.
fn first_said(pieces: [Text], previous: Str) -> (Int, Text) {
  // Within a word, a dash isn't a minus, and the last letter of "B2B" isn't a billion.
  (first, is_within) = (pieces[0], not previous.is_empty())
  if is_within and first is "-" | "–" | "." { return (1, "") }
  if signs.first_where(sign => sign.0 == first) is some((_, word)) { return (1, word) }
  is_in_name = is_within and is_letters(previous) and numbers.is_digits(first)
  for count in reverse 1..=min(most_pieces_in_figure, pieces.size) {
    if is_in_name and is_letters(pieces[count - 1]) { continue }
    if recognize(pieces[..count].join("")) is some(said) { return (count, said) }
  }

  (1, if is_letters(first) { first } else { "" })
}
