// Whole numbers in words, as a British speaker says them.

const small: List<Text> = [
  "zero", "one", "two", "three", "four", "five", "six", "seven", "eight", "nine", "ten", "eleven",
  "twelve", "thirteen", "fourteen", "fifteen", "sixteen", "seventeen", "eighteen", "nineteen",
]

const tens: List<Text> = [
  "twenty", "thirty", "forty", "fifty", "sixty", "seventy", "eighty", "ninety",
]

const scales: List<(Int, Text)> = [
  (1_000_000_000_000, "trillion"),
  (1_000_000_000, "billion"),
  (1_000_000, "million"),
  (1_000, "thousand"),
  (100, "hundred"),
]

pub fn cardinal(number: Int) -> Text {
  require number >= 0

  for (scale, name) in scales {
    if number < scale { continue }
    (head, rest) = ("{cardinal(number / scale)} {name}", number % scale)
    if rest == 0 { return head }
    return if rest < 100 { "{head} and {cardinal(rest)}" } else { "{head} {cardinal(rest)}" }
  }

  if number < 20 { return small[number] }
  ten = tens[number / 10 - 2]
  if number % 10 == 0 { ten } else { "{ten}-{small[number % 10]}" }
}

const ordinal_endings: List<(Text, Text)> = [
  ("one", "first"), ("two", "second"), ("three", "third"), ("five", "fifth"), ("eight", "eighth"),
  ("nine", "ninth"), ("twelve", "twelfth"), ("y", "ieth"),
]

pub fn ordinal(number: Int) -> Text {
  words = cardinal(number)
  for (ending, replacement) in ordinal_endings {
    if words.strip_suffix(ending) is some(stem) { return "{stem}{replacement}" }
  }

  "{words}th"
}

// Gives the "21" of "21st".
pub fn strip_ordinal_ending(word: Str) -> Str? {
  if word.last_bytes(2) is not "st" | "nd" | "rd" | "th" { return none }
  word.first_bytes(word.size - 2)
}

// A year is said in two halves, except just after the turn of a millennium.
pub fn year(number: Int) -> Text {
  if number < 1000 or number % 1000 < 10 { return cardinal(number) }
  (century, rest) = (cardinal(number / 100), number % 100)
  if rest == 0 { "{century} hundred" } else { "{century} {two_digits(rest)}" }
}

// The second half of a year or of a time of day, where 05 is "oh five".
pub fn two_digits(number: Int) -> Text {
  if number < 10 { "oh {cardinal(number)}" } else { cardinal(number) }
}

// Reads "1,250" or "3.14". A number that's too long to have a name is read a digit at a time.
pub fn decimal(written: Str) -> Text? {
  (whole, fraction) = written.cut('.')
  digits = whole.replace(",", "")
  places = fraction else return if is_grouped(whole) { whole_number(digits) } else { none }
  if not is_digits(places) { return none }
  if whole.is_empty() { return "point {digit_by_digit(places)}" }
  "{try decimal(whole)} point {digit_by_digit(places)}"
}

pub fn is_digits(text: Str) -> Bool { not text.is_empty() and text.bytes.all(b => b.is_digit()) }

// Commas belong to a number only if they mark off thousands, so "1,2,3" is three numbers.
fn is_grouped(whole: Str) -> Bool {
  groups = whole.split(',').list()
  groups.all(is_digits) and groups[1..].all(group => group.size == 3)
}

fn whole_number(digits: Str) -> Text {
  has_name = digits.size <= 15 and not digits.starts_with("0")
  if has_name and digits.to_int() is some(number) {
    cardinal(number)
  } else {
    digit_by_digit(digits)
  }
}

fn digit_by_digit(digits: Str) -> Text {
  digits.bytes.map(digit => cardinal(Int(digit - '0'))).join(" ")
}

pub fn is_name(word: Str) -> Bool { small.has(word) or tens.has(word) }
