import test_tabs { css, open_tab, wait }
import ../cast
import ../playing { narration, open_attic, patience }

with test_tabs

test "help stops the room, and the keys do nothing behind it" {
  tab = open_attic()
  tab.click("Play")
  tab.click("How to play")
  tab.press("2")
  wait(1m)
  expect tab.count(css(".examples section")) == 3
  tab.click("Close")
  expect narration(tab) == "Professor Rao: tie tweak."
    and patience(tab) == ["Patience 8", "Patience 8"]
}

test "an example is annotated by its own rule" {
  tab = open_tab("/?evening=masque&seed=1")
  tab.press("?")
  expect tab.texts(css(".examples section:last-child i"))
    == ["bid", "", "mask", "decoy", "bid", "unmask", "", "bid"]
}

// A timeline names its symbols only to a pointer, and the examples have some that nobody in the
// room may make.
test "the keyboard alone can find the name of every symbol" {
  tab = open_attic()
  tab.press("?")
  for gesture in cast.Gesture.all {
    expect tab.texts(css(".help li:not(.beat):has(.symbol.{gesture.name})")) == [gesture.label]
  }
}

test "help has the terms of the sale, and a key to the penciled words" {
  tab = open_attic()
  tab.press("?")
  for word in ["twice running", "£300", "reserve", "a fifth", "tips £10", "Your fee"] {
    expect tab.has_text(css(".terms"), word)
  }

  expect tab.texts(css(".key dt")).join(" ")
    == "bid arm bid+arm decoy veto cancel void mask unmask bid? no?"
}

test "help explains the Excuse button" {
  tab = open_attic()
  tab.press("?")
  for words in ["Excuse sends", "finished the first lot", "can't be undone", "back for the sale"] {
    expect tab.has_text(css(".help"), words)
  }
}
