import test_tabs { css }
import ../playing { address, bagshot, choose_style, excuse, open_attic, open_second_lot, rao, step }

test "the advice follows a new player from the first gesture to the sale" with test_tabs {
  tab = open_attic()
  expect tab.has_text(css(".coach"), "Press Play")
  step(tab, 6)
  expect tab.has_text(css(".coach"), "Click a collector")
  address(tab, rao)
  address(tab, bagshot)
  expect tab.has_text(css(".coach"), "Keep asking")
  step(tab, 2)
  address(tab, rao)
  expect tab.has_text(css(".coach"), "One signal fits Professor Rao")
  choose_style(tab, rao, 2)
  expect tab.has_text(css(".coach"), "Keep asking")
  step(tab, 2)
  address(tab, bagshot)

  choose_style(tab, bagshot, 3)
  expect tab.has_text(css(".coach"), "Play out this lot")
  step(tab, 6)
  expect tab.has_text(css(".coach"), "Open the sale when")
}

test "the advice isn't to give up while the last gesture of all is worth a question"
    with test_tabs {
  tab = open_attic()
  step(tab)
  address(tab, rao)
  for _ in 0..4 {
    step(tab, 16)
    tab.click("Next lot")
  }

  step(tab, 16)
  expect tab.has_text(css(".clerk"), "that it's a bid")
    and tab.has_text(css(".coach"), "Keep asking")
  address(tab, bagshot)
  address(tab, rao)
  expect not tab.has_text(css(".coach"), "Keep asking")
}

test "the advice isn't to play or ask once everyone is excused" with test_tabs {
  tab = open_second_lot("attic", 1)
  step(tab, each(0, 3))
  excuse(tab, bagshot)
  expect not tab.has_text(css(".coach"), "That's all")
  excuse(tab, rao)
  expect tab.texts(css(".coach")) == ["That's all you can learn. Open the sale when you're ready."]
  expect tab.texts(css(".onward .primary")) == ["Open the sale"]
}

test "the advice and the warning don't count on the one unsolved collector once they're excused"
    with test_tabs {
  tab = open_attic()
  for turn in 1..=16 {
    step(tab)
    if turn is 5 | 7 { address(tab, rao) }
  }

  choose_style(tab, rao, 2)
  expect tab.has_text(css(".coach"), "Keep asking")
  excuse(tab, bagshot)
  expect tab.has_text(css(".coach"), "Open the sale when")
  tab.click("Open the sale")
  expect tab.texts(css(".desk h2")) == ["Lot 1 of 3 at £100"]
}
