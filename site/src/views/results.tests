import test_tabs { css, role }
import ../playing {
  attic, bagshot, choose_style, every_bid, open_attic, open_muted, rao, sell_lots, skip_to_sale,
  step,
}

with test_tabs

test "a perfect sale wins three gavels, and the takings add up" {
  set_time_limit(120s)
  tab = open_attic()
  skip_to_sale(tab)
  sell_lots(tab, every_bid)
  expect tab.is_visible(role(:img, "3 of 3 gavels"))

  // That's 100 + 3 × 50, 200 + 3 × 100 and 300 + 4 × 150, of which a tenth is paid, with two tips
  // of £80.
  expect tab.texts(css("dd")) == ["13 of 13", "0", "£1,650", "£325"]
  expect tab.texts(css(".guess")) == ["You had no theory.", "You had no theory."]

  tab.click("Copy link for a friend")
  expect (tab.copied() else "").ends_with("/?evening=attic&seed=1")
  tab.click("Next evening")
  expect tab.address().contains("evening=manor") and tab.is_visible("Practice lot 1 of 5")
}

test "a patchy sale shows each secret beside the player's theory, and what went wrong" {
  set_time_limit(120s)
  tab = open_attic()
  choose_style(tab, bagshot, 1)
  choose_style(tab, rao, 2)
  skip_to_sale(tab)
  sell_lots(tab, [[1, 8, 13, 14, 15], [], [5, 11]])
  expect tab.is_visible(role(:img, "1 of 3 gavels"))

  // The second lot went unsold and the third was passed at £300, so that's 100 + 3 × 50.
  expect tab.texts(css("dd")) == ["6 of 13", "1", "£250", "£25"]
  expect tab.texts(css(".ledger td")).chunks(4).map(row => row.join(" | ")) == [
    "A clock, right twice daily | Professor Rao | £250 | £25",
    "Somebody's great-aunt | Nobody | Unsold | £0",
    "A globe, largely guesswork | Nobody | Passed at £300 | £0",
  ]
  expect tab.texts(css(".tally"))
    == ["4 caught · 2 missed · 0 wrong", "2 caught · 5 missed · 1 wrong"]
  expect tab.texts(css(".crib p")) == [
    "Bids with the second gesture after an ear scratch.",
    "Bids with the gesture right after a glasses fold.",
  ]
  expect tab.texts(css(".guess"))
    == ["You thought: Bids with every ear scratch.", "Your theory was right."]
  expect tab.texts(css(".secret:first-child .lot:first-child i"))
    == ["", "arm", "", "bid", "arm", "", "bid+arm", ""]

  tab.click("Again, with new secrets")
  expect tab.address().contains("evening=attic") and not tab.address().ends_with("seed=1")
  expect tab.count(css(".beat")) == 0 and tab.count(css(".sentence")) == 0
}

test "going on to the next evening picks up one that was left partway" {
  set_time_limit(120s)
  tab = open_muted("/?evening=manor&seed=9")
  step(tab)
  tab.visit(attic)
  skip_to_sale(tab)
  sell_lots(tab, [[], [], []])
  expect tab.texts(css("dd")) == ["0 of 13", "0", "£0", "£0"]
  tab.click("Next evening")
  expect tab.address() == "/?evening=manor&seed=9" and tab.count(css(".beat")) == 1
}
