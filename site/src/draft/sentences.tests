expect split("") == []
expect split(" Is it  fair?\tNo!\u{a0}It is not ") == ["Is it fair?", "No!", "It is not"]
expect split("it costs 2.5. we pay.") == ["it costs 2.5.", "we pay."]

test "a closing quote stays with its sentence" {
  expect split("She said “Stop.” We did.") == ["She said “Stop.”", "We did."]
  expect split("“Why?” she asked… and left.") == ["“Why?” she asked… and left."]
}

test "an abbreviation doesn't end a sentence" {
  sentence = each(
    "Ask Dr. Okafor.",
    "J. K. Rowling agrees.",
    "The U.S. Senate met on Jan. 6 at 9 a.m. sharp.",
    "Ask No. 10.",
  )
  expect split(sentence) == [sentence]
}

test "an abbreviation can be a sentence's last word" {
  expect split("We start at 8 a.m. That is early.") == ["We start at 8 a.m.", "That is early."]
}

expect split("Prices rose.[3] Wages fell.") == ["Prices rose.[3]", "Wages fell."]
