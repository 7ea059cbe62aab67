import test_tabs { css, open_tab }

test "every collector is drawn at rest, and making each of their gestures" with test_tabs {
  tab = open_tab("/")
  expect tab.count(css(".doing-nothing")) == 6 and tab.count(css(".figure")) == 30
}
