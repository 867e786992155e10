expect date("14 March") == "the fourteenth of March"
expect date("1st Sept. 2025") == "the first of September twenty twenty-five"
expect date("July 4, 1776") == "July the fourth seventeen seventy-six"
expect date("Feb 2009") == "February two thousand and nine"
expect date("2024-03-14") == "the fourteenth of March twenty twenty-four"
expect date("3/4/24") == "the third of April twenty twenty-four"
expect date("12/25/1999") == "the twenty-fifth of December nineteen ninety-nine"

test "what only looks like a date isn't read as one" {
  expect date(each("12 may", "32 March", "13/13/2020", "May. 12", "March. 12", "1.2.3", "")) is none
}

expect decade("1990s") == "nineteen nineties"
expect decade("1800s") == "eighteen hundreds"
expect decade("80's") == "eighties"

expect time_of_day("8:05") == "eight oh five"
expect time_of_day("10:00") == "ten o'clock"
expect time_of_day("10am") == "ten a.m."
expect time_of_day("8.30 P.M.") == "eight thirty p.m."

test "a decimal, a ratio and an impossible time aren't times of day" {
  expect time_of_day(each("8.30", "3:1", "60:40", "8:75", "am")) is none
}
