fn figures_in(sentence: Str) -> List<(Text, Text)> {
  split(sentence).filter_map(phrase => (phrase.text, try phrase.spoken))
}

fn beats_in(sentence: Str) -> List<Int> { split(sentence).map(phrase => Int(phrase.beats)) }

test "a comma takes one beat, and the end of a sentence two" {
  expect beats_in("Friends, “Romans,” countrymen — listen.") == [2, 3, 3, 1, 4]
}

test "a figure takes as long as its words would" {
  written = beats_in("It cost £1,250 on 14 March 1987.").sum()
  said = beats_in(
    "It cost one thousand two hundred and fifty pounds on the fourteenth of March nineteen eighty-seven."
  ).sum()
  expect written == 26 and said == 26
}

test "a figure of several words is kept together" {
  expect figures_in("By March 3, 2020, (£2.5 million) was gone.") == [
    ("March 3, 2020, ", "March the third twenty twenty"),
    ("(£2.5 million) ", "two point five million pounds"),
  ]
}

test "a comma keeps a number from joining the next word" {
  expect figures_in("Of those 12, March was worst.") == [("12, ", "twelve")]
  expect figures_in("In March, 12 left.") == [("12 ", "twelve")]
}

test "the word before a figure changes how it's said" {
  expect figures_in("On the 5th November.") == [("5th November.", "fifth of November")]
  expect figures_in("In 1605 came 1605 men.").map(figure => figure.1)
    == ["sixteen oh five", "one thousand six hundred and five"]
}

expect figures_in("From 1861 to 1865.").map(figure => figure.1)
  == ["eighteen sixty-one", "eighteen sixty-five"]

expect beats_in("It rose.[3][12]") == beats_in("It rose.")
expect figures_in("The cost—£5m—is high.") == [("£5m—", "five million pounds")]
expect beats_in("Dr. Li & Mr. Fox") == [2, 1, 1, 2, 3]

test "the phrases put together are the sentence" (sentence: Text) {
  expect split(sentence).map(phrase => phrase.text).join("") == sentence
}
