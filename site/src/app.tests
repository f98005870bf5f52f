import test_tabs { css, open_tab }

test "a first visit shows the example mine" with test_tabs {
  tab = open_tab("/")
  expect tab.texts(css(".chamber-number")) == ["1", "2", "3", "4", "5", "6", "7"]
  expect tab.texts(css(".shaft")) == ["A I–II", "B II–III"]
}
