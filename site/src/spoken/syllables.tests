fn miscounted(words: Str, syllables: Int) -> List<Str> {
  words.words().list().filter(word => count(word) != syllables)
}

test "the words that figures and dates are said with are counted exactly" {
  expect miscounted("one two three four five six eight nine ten twelve oh point and per cent", 1)
    == []
  expect miscounted("first third fifth eighth ninth twelfth half pounds pence times miles", 1) == []
  expect miscounted("March May June", 1) == []
  expect miscounted("zero seven thirteen fourteen eighteen nineteen twenty eighty ninety", 2) == []
  expect miscounted("hundred thousand million billion trillion second nineteenth nineties", 2) == []
  expect miscounted("April July August dollars euros rupees degrees minus o'clock a.m. p.m.", 2)
    == []
  expect miscounted("eleven seventeen seventy twentieth thirtieth ninetieth Celsius", 3) == []
  expect miscounted("September October November December kilograms", 3) == []
  expect miscounted("January February kilometres twenty-seven", 4) == []
}

test "the ordinary words of a debate" {
  expect miscounted("the make makes asked played called through don't can't we're house", 1) == []
  expect miscounted("table places wanted being trying paying player safety statement", 2) == []
  expect miscounted("isn't something motion science people judges houses café argue", 2) == []
  expect miscounted("argument opponents media racism earlier evidence ideas actual carefully", 3)
    == []
  expect miscounted("society education experience economy", 4) == []
}

test "initials are spelled out, unless they make a word" {
  expect ["UK", "BBC's", "GCSEs", "WHO", "NATO", "NOT"].map(word => count(word))
    == [2, 3, 4, 5, 2, 1]
}

expect count("") == 0
expect count("— ' …") == 0
