import test_tabs { css, role }
import ../playing {
  attic, bagshot, choose_style, every_bid, narration, open_at_sale, open_attic, open_muted, rao,
  sell_lot, sell_lots, skip_to_sale, step,
}

with test_tabs

test "a perfect sale wins three gavels, and the takings add up" {
  set_time_limit(120s)
  tab = open_attic()
  skip_to_sale(tab)
  sell_lots(tab, every_bid)
  expect tab.is_visible(role(:img, "3 of 3 gavels"))

  // That's 100 + 3 × 50, 200 + 3 × 100 and 300 + 4 × 150, of which a tenth is paid, with two tips
  // of £80.
  expect tab.texts(css("dd")) == ["13 of 13", "0", "£1,650", "£325"]
  expect tab.texts(css(".guess")) == ["You had no theory.", "You had no theory."]

  tab.click("Copy link for a friend")
  expect (tab.copied() else "").ends_with("/?evening=attic&seed=1")
  tab.click("Next evening")
  expect tab.address().contains("evening=manor") and tab.is_visible("Practice lot 1 of 5")
}

test "a patchy sale shows each secret beside the player's theory, and what went wrong" {
  set_time_limit(120s)
  tab = open_attic()
  choose_style(tab, bagshot, 1)
  choose_style(tab, rao, 2)
  skip_to_sale(tab)
  sell_lots(tab, [[1, 8, 13, 14, 15], [], [5, 11]])
  expect tab.is_visible(role(:img, "1 of 3 gavels"))

  // The second lot went unsold and the third was passed at £300, so that's 100 + 3 × 50.
  expect tab.texts(css("dd")) == ["6 of 13", "1", "£250", "£25"]
  expect tab.texts(css(".ledger td")).chunks(4).map(row => row.join(" | ")) == [
    "A clock, right twice daily | Professor Rao | £250 | £25",
    "Somebody's great-aunt | Nobody | Unsold | £0",
    "A globe, largely guesswork | Nobody | Passed at £300 | £0",
  ]
  expect tab.texts(css(".tally"))
    == ["4 caught · 2 missed · 0 wrong", "2 caught · 5 missed · 1 wrong"]
  expect tab.texts(css(".crib p")) == [
    "Bids with the second gesture after an ear scratch.",
    "Bids with the gesture right after a glasses fold.",
  ]
  expect tab.texts(css(".guess"))
    == ["You thought: Bids with every ear scratch.", "Your theory was right."]
  expect tab.texts(css(".secret:first-child .lot:first-child i"))
    == ["", "arm", "", "bid", "arm", "", "bid+arm", ""]

  tab.click("Again, with new secrets")
  expect tab.address().contains("evening=attic") and not tab.address().ends_with("seed=1")
  expect tab.count(css(".beat")) == 0 and tab.count(css(".sentence")) == 0
}

test "going on to the next evening picks up one that was left partway" {
  set_time_limit(120s)
  tab = open_muted("/?evening=manor&seed=9")
  step(tab)
  tab.visit(attic)
  skip_to_sale(tab)
  sell_lots(tab, [[], [], []])
  expect tab.texts(css("dd")) == ["0 of 13", "0", "£0", "£0"]
  tab.click("Next evening")
  expect tab.address() == "/?evening=manor&seed=9" and tab.count(css(".beat")) == 1
}

test "three gavels can come with a passed lot, if its bids are caught out of order" {
  set_time_limit(120s)
  tab = open_at_sale("museum", 3)
  calls = [(10, "3"), (17, "3"), (17, "1"), (20, "1"), (23, "1"), (23, "2")]
  for turn in 1..=27 {
    step(tab)
    for (due, key) in calls {
      if due == turn { tab.press(key) }
    }
  }

  expect tab.texts(css(".sale .beat b")) == ["caught"; 6]
  expect narration(tab) == "Passed at £200. The reserve was £250."
  expect tab.texts(css(".leader, .commission")) == ["Madame Zhou leads", "No commission"]
  tab.click("Next lot")
  sell_lot(tab, [5, 6, 8, 9, 22, 23])
  tab.click("Next lot")
  sell_lot(tab, [7, 11, 12, 14, 15, 22])
  tab.click("See the results")
  expect tab.texts(css(".ledger td:nth-child(3)")) == ["Passed at £200", "£700", "£1,050"]
  expect tab.is_visible(role(:img, "3 of 3 gavels"))
  expect tab.texts(css("dd")) == ["18 of 18", "0", "£1,750", "£595"]
}

test "a sale with no calls sells nothing, and the last evening has none after it" {
  set_time_limit(120s)
  tab = open_at_sale("midnight", 7)
  sell_lots(tab, [[], [], []])
  expect tab.is_visible(role(:heading, "The collectors are writing letters"))
  expect tab.texts(css("dd"))[0] == "0 of 20"
  expect tab.texts(css(".ledger td:nth-child(3)")) == ["Unsold", "Unsold", "Unsold"]
  expect tab.texts(css(".choices button")) == ["Again, with new secrets", "Copy link for a friend"]
}
