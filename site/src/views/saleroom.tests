import test_tabs { css, wait }
import ../playing {
  address, address_button, bagshot, choose_style, narration, notebook, open_attic, open_sale, rao,
  sell_lot, skip_to_sale, step,
}

with test_tabs

test "the sale waits for the first lot, and asks first if there's more to learn" {
  tab = open_attic()
  step(tab, 15)
  expect tab.is_disabled("Open the sale")
  step(tab)
  expect tab.texts(css(".onward .primary")) == ["Next lot"]
  tab.click("Next lot")
  tab.click("Play")
  tab.click("Open the sale")
  before = narration(tab)
  wait(10s)
  tab.click("Keep practicing")
  expect tab.is_visible("Practice lot 2 of 5") and narration(tab) == before

  open_sale(tab)
  expect tab.texts(css(".desk h2")) == ["Lot 1 of 3 at £100"]
  expect tab.texts(css(".placard h2")) == ["A clock, right twice daily"]
  expect tab.is_focused("Play")
}

test "the sale asks first in the last practice lot too" {
  tab = open_attic()
  for _ in 0..4 {
    step(tab, 16)
    tab.click("Next lot")
  }

  tab.click("Open the sale")
  tab.click("Keep practicing")
  expect tab.is_visible("Practice lot 5 of 5")
}

test "once every signal is pinned down, the sale is suggested and opens at once" {
  tab = open_attic()
  for turn in 1..=16 {
    step(tab)
    if turn is 5 | 6 | 7 | 10 { tab.click(css(".moving .address")) }
  }

  expect tab.texts(css(".fitting")) == ["Just 1 signal fits", "Just 1 signal fits"]
  expect tab.texts(css(".onward .primary")) == ["Open the sale"]
  tab.click("Open the sale")
  expect tab.texts(css(".desk h2")) == ["Lot 1 of 3 at £100"]
}

test "a bid that takes the lead raises the price, and a wrong call or a missed bid doesn't" {
  tab = open_attic()
  skip_to_sale(tab)
  step(tab, 2)
  address(tab, bagshot)
  expect tab.texts(css(".speech")) == ["No bid! Piffle!"] and tab.texts(css(".price")) == ["£100"]

  step(tab, 7)
  expect tab.texts(css(".tally"))[bagshot] == "0 caught · 0 missed · 1 wrong"
  step(tab)
  expect tab.texts(css(".speech")) == ["You missed my last bid!"]

  // Rao's bid still stands after Bagshot has moved.
  step(tab, 4)
  address(tab, rao)
  expect tab.texts(css(".price")) == ["£100"] and tab.is_disabled(address_button(rao))

  address(tab, bagshot)
  expect tab.texts(css(".price")) == ["£150"]
  expect tab.texts(css(".tally"))
    == ["1 caught · 1 missed · 1 wrong", "1 caught · 0 missed · 0 wrong"]
  expect tab.texts(notebook(bagshot, ".sale .beat"))
    == ["wrong", "", "", "missed", "", "", "caught"]
  expect tab.texts(notebook(rao, ".sale .beat")) == ["", "", "", "", "", "", "caught"]
}

test "the sale runs on after a call, and the last bid can be taken at going twice" {
  tab = open_attic()
  skip_to_sale(tab)
  tab.click("Play")
  wait(7 * 2200ms + 1s)
  address(tab, bagshot)
  wait(10 * 2200ms)
  expect narration(tab) == "Going twice…"
  address(tab, rao)
  wait(1m)
  expect narration(tab) == "Sold to Professor Rao for £150!"
  expect tab.is_disabled(address_button(bagshot))
}

test "each lot has its own price and buyer, and a wrong call buys nothing" {
  tab = open_attic()
  skip_to_sale(tab)
  sell_lot(tab, [8, 13, 14, 15, 16])
  expect tab.texts(css(".placard p")) == ["Sold to Professor Rao for £200!"]
  tab.click("Next lot")
  expect tab.texts(css(".desk h2")) == ["Lot 2 of 3 at £200"]
  expect tab.texts(css(".sale .number")) == ["2", "2"]
  sell_lot(tab, [1])
  expect tab.texts(css(".placard p")) == ["Unsold. You caught no bids."]
}

test "in the sale, the theory is there to read, but nothing applies it for you" {
  tab = open_attic()
  choose_style(tab, rao, 2)
  expect tab.count(css(".clerk")) == 2
  skip_to_sale(tab)
  step(tab, 7)
  expect tab.texts(css(".crib p")) == ["Bids with the gesture right after a glasses fold."]
  expect tab.count(css(".clerk")) == 0 and tab.count(css(".sale .beat i")) == 0
  tab.click(notebook(rao, "summary"))
  expect tab.count(notebook(rao, "details .beat i")) == 8
}
