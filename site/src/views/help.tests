import test_tabs { css, open_tab, wait }
import ../playing { narration, open_attic, patience }

with test_tabs

test "the keys run the room" {
  tab = open_attic()
  tab.press("s")
  tab.press("n")
  tab.press("3")
  tab.press("1")
  tab.press("1")
  expect narration(tab) == "Colonel Bagshot: cough."
    and patience(tab) == ["Patience 7", "Patience 8"]
  tab.press("p")
  wait(1m)
  tab.press("p")
  tab.press("n")
  wait(1m)
  expect tab.is_visible("Practice lot 2 of 5") and tab.is_visible("Play")
}

test "the keys still work after choosing a pace" {
  tab = open_attic()
  tab.click("Pace: Steady")
  tab.press("s")
  expect narration(tab) == "Colonel Bagshot: cough." and tab.is_visible("Pace: Brisk")
}

test "help stops the room, and the keys do nothing behind it" {
  tab = open_attic()
  tab.click("Play")
  tab.click("How to play")
  tab.press("1")
  wait(1m)
  expect tab.count(css(".examples section")) == 3
  tab.click("Close")
  expect narration(tab) == "Colonel Bagshot: cough."
    and patience(tab) == ["Patience 8", "Patience 8"]
}

test "an example is annotated by its own rule" {
  tab = open_tab("/?evening=masque&seed=1")
  tab.press("?")
  expect tab.texts(css(".examples section:last-child i"))
    == ["bid", "", "mask", "decoy", "bid", "unmask", "", "bid"]
}
