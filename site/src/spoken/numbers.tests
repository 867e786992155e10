expect cardinal(0) == "zero"
expect cardinal(40) == "forty"
expect cardinal(777) == "seven hundred and seventy-seven"
expect cardinal(1_005) == "one thousand and five"
expect cardinal(2_300_019) == "two million three hundred thousand and nineteen"

expect [1, 2, 3, 4, 5].map(ordinal) == ["first", "second", "third", "fourth", "fifth"]

expect [8, 9, 12, 20, 31].map(ordinal)
  == ["eighth", "ninth", "twelfth", "twentieth", "thirty-first"]

expect year(1984) == "nineteen eighty-four"
expect year(1900) == "nineteen hundred"
expect year(1905) == "nineteen oh five"
expect year(2000) == "two thousand"
expect year(2008) == "two thousand and eight"
expect year(2010) == "twenty ten"

expect decimal("1,250") == "one thousand two hundred and fifty"
expect decimal("0.05") == "zero point zero five"
expect decimal(".5") == "point five"
expect decimal("007") == "zero zero seven"
expect decimal("9".repeat(30)) == "nine ".repeat(30).trim()

test "what isn't one number isn't read as one" {
  expect decimal(each("", ".", "1.", "1,2,3", "1.2.3", "12a", "-4", ",000")) is none
}

test "no two numbers have the same name" (a: u32, b: u32) {
  expect (cardinal(a) == cardinal(b)) == (a == b)
}
