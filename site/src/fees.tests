// Tips, commission and the fee, as the page shows them.
import test_tabs { BrowserTab, css }
import ./playing {
  address, bagshot, open_attic, open_sale, rao, sell_lot, skip_to_sale, step, every_bid,
}

with test_tabs

fn tips(tab: BrowserTab) -> List<Text> { tab.texts(css(".seat .tip")) }

test "practice shows what each question costs in tips, and the sale starts with what's left" {
  tab = open_attic()
  expect tips(tab) == ["Tip £80", "Tip £80"]
  for _ in 0..2 {
    step(tab, 2)
    address(tab, rao)
  }

  expect tips(tab) == ["Tip £80", "Tip £50"] and tab.has_text(css(".coach"), "£10")
  skip_to_sale(tab)
  sell_lot(tab, every_bid[0])
  expect tips(tab) == ["Tip £80", "Tip £50"]
}

test "a wrong call loses that collector's tip at once, and so does a bid left at the hammer" {
  tab = open_sale("attic", 1)
  for turn in 1..=18 {
    step(tab, 1)
    if turn is 8 | 14 | 16 { address(tab, bagshot) }
    if turn == 13 { address(tab, rao) }
    expect tips(tab) == [if turn < 16 { "Tip £80" } else { "No tip" }, "Tip £80"]
  }

  step(tab, 1)
  expect tips(tab) == ["No tip", "No tip"]
}

// In the second lot, the middle seat bids at turn 8 and next moves at turn 12.
test "a tip shows until the gesture after a missed bid, and never comes back" {
  set_time_limit(120s)
  tab = open_sale("museum", 36)
  sell_lot(tab, [14, 17, 18, 19, 22, 23])
  tab.click("Next lot")
  for turn in 1..=27 {
    step(tab, 1)
    if turn is 5 | 13 | 14 | 15 | 19 { tab.click(css(".moving .address")) }
    has_moved_on = tab.count(css(".notebook:nth-child(2) .sale .beat")) > 3
    expect has_moved_on == (turn >= 12)
    expect tips(tab) == ["Tip £140", if has_moved_on { "No tip" } else { "Tip £140" }, "Tip £140"]
  }

  tab.click("Next lot")
  expect tips(tab) == ["Tip £140", "No tip", "Tip £140"]
}
