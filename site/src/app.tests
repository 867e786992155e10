import test_tabs { css, open_tab }

with test_tabs

test "the first visit shows an example that runs past the bell" {
  tab = open_tab("/")
  expect tab.texts(css(".script h3"))
    == ["Opening", "Sleep", "Rebuttal", "Better grades", "Road safety"]
  expect tab.count(css(".sentence .bell")) == 1
}
