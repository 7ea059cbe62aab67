// Running the room in practice, and asking questions there.
import test_tabs { css, wait }
import ./playing {
  address, address_button, bagshot, gestures, narration, notebook, open_attic, open_muted, patience,
  rao, step,
}

with test_tabs

test "the README's example goes from a link to a first answer" {
  tab = open_muted("/?evening=attic&seed=1")
  expect tab.texts(css(".seat h2")) == ["Colonel Bagshot", "Professor Rao"]
  step(tab, 5)
  expect gestures(tab, rao) == ["tie tweak", "glasses fold", "glasses fold"]
  expect tab.texts(css(".clerk"))[rao] == "Clerk: 3 in 12 that it's a bid"
  expect patience(tab)[rao] == "Patience 8" and tab.texts(css(".fitting"))[rao] == "12 signals fit"
  tab.press("2")
  expect tab.texts(css(".speech")) == ["A bid. Full marks."]
  expect patience(tab)[rao] == "Patience 7" and tab.texts(css(".fitting"))[rao] == "3 signals fit"
}

test "the room waits for Play, and then moves at the chosen pace until it's paused" {
  tab = open_attic()
  wait(10s)
  expect narration(tab) == "Press Play, and watch them closely."
  tab.click("Play")
  expect narration(tab) == "Professor Rao: tie tweak."
  expect tab.count(css(".rao.doing-tie")) == 1 and tab.count(css(".bagshot.doing-nothing")) == 1
  wait(2300ms)
  expect narration(tab) == "Colonel Bagshot: ear scratch."
  expect tab.texts(css(".latest")) == ["ear scratch", "tie tweak"]
  tab.click("Pause")
  wait(10s)
  expect narration(tab) == "Colonel Bagshot: ear scratch."
  tab.click("Pace: Steady")
  tab.click("Play")
  wait(1400ms)
  expect narration(tab) == "Colonel Bagshot: hat tip."
}

test "a question stops the room, gets a true answer, and costs only that collector" {
  tab = open_attic()
  expect tab.is_disabled(address_button(bagshot))
  step(tab, 4)
  tab.click("Play")
  address(tab, rao)
  wait(10s)
  expect narration(tab) == "Professor Rao: glasses fold."
  expect tab.texts(css(".speech")) == ["A bid. Full marks."]
  expect patience(tab) == ["Patience 8", "Patience 7"]
  expect tab.is_disabled(address_button(rao))

  address(tab, bagshot)
  expect tab.texts(css(".speech")) == ["No bid! Piffle!", "A bid. Full marks."]
  expect patience(tab) == ["Patience 7", "Patience 7"]
  expect tab.count(css(".pips .spent")) == 2
}

test "badgering costs double, until patience runs out" {
  tab = open_attic()
  step(tab, 2)
  address(tab, bagshot)
  for _ in 0..3 {
    step(tab, 2)
    tab.click("Ask again? Costs 2. Colonel Bagshot")
  }

  expect patience(tab)[bagshot] == "Patience 1"
  step(tab, 2)
  expect tab.is_disabled("Too soon to ask. Colonel Bagshot")
  step(tab, 2)
  address(tab, bagshot)
  step(tab, 2)
  expect tab.is_disabled("Out of patience. Colonel Bagshot")
}

test "a lot stops at its end, where its last gesture can still be asked about" {
  tab = open_attic()
  expect tab.is_disabled("Next lot")
  tab.click("Play")
  wait(5m)
  expect narration(tab) == "Colonel Bagshot: cough. That ends the lot."
  expect tab.is_disabled("Play") and tab.is_disabled("Step")
  address(tab, bagshot)
  expect tab.texts(css(".speech")) == ["No bid! Piffle!"]
  tab.click("Next lot")
  expect tab.is_visible("Practice lot 2 of 5") and tab.count(css(".speech")) == 0
}

test "the room waits while the tab is hidden" {
  tab = open_attic()
  tab.click("Play")
  tab.hide()
  wait(1m)
  tab.show()
  expect narration(tab) == "Professor Rao: tie tweak."
  wait(2300ms)
  expect narration(tab) == "Colonel Bagshot: ear scratch."
}

test "the timeline has each collector's own gestures, and only the answers that were asked for" {
  tab = open_attic()
  expect gestures(tab, bagshot).is_empty()
  step(tab, 5)
  address(tab, bagshot)
  address(tab, rao)
  step(tab, 4)
  expect gestures(tab, bagshot) == ["ear scratch", "hat tip", "ear scratch", "cough"]
  expect gestures(tab, rao)
    == ["tie tweak", "glasses fold", "glasses fold", "tie tweak", "nose rub"]
  expect tab.texts(notebook(bagshot, ".beat")) == ["", "no", "", ""]
  expect tab.texts(notebook(rao, ".beat")) == ["", "", "bid", "", ""]
}

test "the clerk's count and the signals that fit follow the answers" {
  tab = open_attic()
  expect tab.texts(css(".fitting")) == ["12 signals fit", "12 signals fit"]

  // After tie, glasses, glasses, a bid could be: any glasses, right after glasses, or two after
  // tie.
  step(tab, 5)
  expect tab.texts(css(".clerk"))[rao] == "Clerk: 3 in 12 that it's a bid"
  expect (tab.attribute(css(".seat:nth-child(2) .scale i"), "style") else "").contains("25%")
  address(tab, rao)
  address(tab, bagshot)
  expect tab.texts(css(".fitting")) == ["10 signals fit", "3 signals fit"]

  // The tie tweak that follows is a bid only if it's for being right after glasses.
  step(tab, 2)
  expect tab.texts(css(".clerk"))[rao] == "Clerk: 1 in 3 that it's a bid"
  address(tab, rao)
  expect tab.texts(css(".fitting"))[rao] == "Just 1 signal fits"
  step(tab, 2)
  expect tab.texts(css(".clerk"))[rao] == "Clerk: surely not a bid"
}

test "a click on a collector's face asks them too" {
  tab = open_attic()
  step(tab, 2)
  tab.point_at(css(".seat:nth-child(2)"), 200.0, 100.0)
  tab.pointer_down()
  wait(200ms)
  tab.pointer_up()
  expect patience(tab) == ["Patience 8", "Patience 7"]
}

test "clicking about at random never breaks the page" {
  set_time_limit(120s)
  tab = open_attic()
  step(tab, 16)
  tab.run_random_steps(60)
  expect tab.count(css("main")) == 1
}
