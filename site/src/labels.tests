// The label Example, as the coach sees it on the page.
import test_tabs { css }
import ./helpers { fates, open_speech, stamps, with_cost }

with test_tabs

test "an empty outline that ends with Example says nothing" {
  tab = open_speech("0:22", text: with_cost("Claim:\nWarrant:\nExample:"))
  expect stamps(tab) == ["Nothing said", "Heard"]
    and tab.is_visible("The judge hears 1 of 2 in full.")
}

test "Example is a subheading, with or without its colon" {
  label = each("Example:", "Example")
  tab = open_speech("0:22", text: with_cost("Fares rose.\n{label}\nPupils walk."))
  expect tab.texts(css(".script h4")) == ["Example"]
  expect stamps(tab)[0] == "Heard" and fates(tab)[0].starts_with("Cost ends at 0:20.")
}

test "For example is still speech" {
  tab = open_speech("0:22", text: with_cost("Fares rose.\nFor example:\nPupils walk."))
  expect stamps(tab)[0] == "Cut short" and fates(tab)[0].starts_with("Cost would end at 0:26.")
}
