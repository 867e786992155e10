import ../picking { pick }

test "money is said with its currency last" {
  expect say("$1") == "one dollar"
  expect say("£1,250") == "one thousand two hundred and fifty pounds"
  expect say("£4.99") == "four pounds ninety-nine"
  expect say("€3.00") == "three euros"
  expect say("$1.25bn") == "one point two five billion dollars"
  expect recognize("£2–3 million") == "two to three million pounds"
  expect recognize("£2 each") is none
}

test "measures are said in full" {
  expect say("37.5%") == "thirty-seven point five per cent"
  expect say("10-15%") == "ten to fifteen per cent"
  expect say("-2°C") == "minus two degrees Celsius"
  expect say("40k") == "forty thousand"
  expect recognize("30 mph") == "thirty miles per hour"
}

test "four digits are a year only where one is likely" {
  expect say("1984") == "nineteen eighty-four"
  expect say("1,984") == "one thousand nine hundred and eighty-four"
  expect say("1250") == "one thousand two hundred and fifty"
  expect say("1250", expects_year: true) == "twelve fifty"
  expect say("2019–21") == "twenty nineteen to twenty-one"
}

test "ordinals, fractions, ratios and ranges" {
  expect say("21st") == "twenty-first"
  expect say("1/2") == "one half"
  expect say("2/3") == "two thirds"
  expect say("3:1") == "three to one"
  expect say("9am–3:15pm") == "nine a.m. to three fifteen p.m."
}

test "the signs around a figure are said too" {
  expect say("US$5bn") == "five billion US dollars"
  expect say("$15/hour") == "fifteen dollars per hour"
  expect say("$0.99") == "ninety-nine cents"
  expect say("~40%") == "about forty per cent"
  expect say("#1") == "number one"
  expect say("2½%") == "two and a half per cent"
  expect say("¾") == "three quarters"
}

test "a figure inside a word is still said" {
  expect say("24/7") == "twenty-four seven"
  expect say("COVID-19") == "COVID nineteen"
  expect say("16-year-olds") == "sixteen year olds"
  expect say("pre-2010") == "pre twenty ten"
  expect say("£9,250-a-year") == "nine thousand two hundred and fifty pounds a year"
}

test "a figure keeps its currency or its unit when something is attached to it" {
  expect say("40%+") == "forty per cent plus"
  expect say("£1.5bn-a-year") == "one point five billion pounds a year"
  expect say("5€") == "five euros"
}

test "whatever is attached to a figure, it's said in full" {
  figure = each("£100", "$1.5bn", "40%", "4.5", "1,250", "5km", "21st", "1990s", "2°C", "5€")
  before = each("", "≈", "±", "sub-", "cost–")
  after = each("", "+", "-a-year", "–which", "…and", "†")
  expect say("{before}{figure}{after}").contains(say(figure))
}

test "a hyphen after a word isn't a minus, and a name's letters aren't a unit" {
  expect say("cost–£5m–is") == "cost five million pounds is"
  expect say("B2B") == "B two B"
}

const scraps: List<Text> = [
  "0", "1", "19", "2024", "99999999999999999999", ".", ",", "-", "–", "/", ":", "£", "%", "am",
  "th", "s", "é", "m",
]

test "whatever is around a digit, something is said, and no digit is left" (
  picks: List<u8>,
  at: u8,
) {
  var pieces = picks.map(drawn => pick(scraps, drawn))
  pieces.insert(Int(at) % (pieces.size + 1), "7")
  said = say(pieces.join(""))
  expect not said.is_blank() and not said.bytes.any(b => b.is_digit())
}
