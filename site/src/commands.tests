// Playing by the keyboard.
import test_tabs { css, wait }
import ./playing {
  address_button, attic, bagshot, narration, notebook, open_attic, open_muted, patience, rao,
  skip_to_sale, step,
}

with test_tabs

test "the keys run the room" {
  tab = open_attic()
  tab.press("s")
  tab.press("n")
  tab.press("3")
  tab.press("2")
  tab.press("2")
  expect narration(tab) == "Professor Rao: tie tweak."
    and patience(tab) == ["Patience 8", "Patience 7"]
  tab.press("p")
  wait(1m)
  tab.press("p")
  tab.press("n")
  wait(1m)
  expect tab.is_visible("Practice lot 2 of 5") and tab.is_visible("Play")
}

test "the keys still work after choosing a pace" {
  tab = open_attic()
  tab.click("Pace: Steady")
  tab.press("s")
  expect narration(tab) == "Professor Rao: tie tweak." and tab.is_visible("Pace: Brisk")
}

test "a long press on P doesn't rush through a lot of the sale" {
  tab = open_attic()
  skip_to_sale(tab)
  tab.key_down("p")
  for _ in 0..40 { tab.key_repeat("p") }
  tab.key_up("p")
  expect tab.count(css(".sale .beat")) == 1 and tab.is_visible("Pause")
}

// Each shortcut, and Enter on each kind of button, with the room running or at the end of a lot.
test "holding a key down does just what pressing it once does" {
  set_time_limit(120s)
  (key, button, is_lot_over) = each(
    ("p", "Step", false),
    ("s", "Step", false),
    ("n", "Step", true),
    ("enter", "Pause", false),
    ("enter", "Step", false),
    ("enter", "Pace: Steady", false),
    ("enter", "Next lot", true),
    ("enter", notebook(bagshot, ".styles button:first-child"), false),
    ("2", "Step", false),
    ("enter", address_button(rao), false),
  )

  tabs = [open_attic(), open_muted(attic, browser: "another")]
  for tab in tabs {
    // Only the sale runs on after a collector is spoken to.
    if key == "2" or button == address_button(rao) { skip_to_sale(tab) }
    if is_lot_over { step(tab, 16) } else { tab.click("Play") }
    tab.focus(button)
  }

  tabs[0].press(key)
  tabs[1].key_down(key)
  for _ in 0..3 {
    wait(2s)
    tabs[1].key_repeat(key)
  }

  // A repeat closes the button's tooltip, so leave the button in both tabs.
  tabs[1].key_up(key)
  for tab in tabs { tab.focus("Step") }
  expect tabs[1].screen() == tabs[0].screen()
}
