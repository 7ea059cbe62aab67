import test_tabs { css, open_tab }

with test_tabs

test "an evening is begun from the foyer, and left by the link at the top" {
  tab = open_tab("/")
  expect tab.count(css(".ticket")) == 5
  tab.click("Begin The Museum Vault")
  expect tab.count(css(".seat")) == 3 and tab.texts(css(".fitting"))[0] == "64 signals fit"
  tab.click("All evenings")
  expect tab.count(css(".ticket")) == 5
}

test "the last evening has no clerk" {
  tab = open_tab("/?evening=midnight&seed=7")
  expect tab.count(css(".seat")) == 3 and tab.count(css(".clerk")) == 0
}
