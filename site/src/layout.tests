// What can be seen at once, in windows of several sizes.
import test_tabs { BrowserTab, css, wait }
import ./playing {
  address_button, choose_style, count_theories, excuse_button, notebook, open_muted, skip_to_sale,
  step,
}

with test_tabs

// Whether all of it is in the window, and above the desk.
fn is_in_view(tab: BrowserTab, target: Str) -> Bool {
  box = tab.bounding_box(target)
  box.height > 0.0 and box.y >= 0.0 and box.y + box.height <= tab.bounding_box(css(".desk")).y
}

// Plays to the end of the fifth practice lot, with the largest kind of theory for everyone.
fn open_fifth_lot(evening: Str, width: Int, height: Int) -> BrowserTab {
  tab = open_muted("/?evening={evening}&seed=1")
  tab.resize(width, height)
  seat_count = tab.count(css(".seat"))
  for seat in 0..seat_count {
    choose_style(tab, seat, min(tab.count(notebook(seat, ".styles button")), 7))
  }

  for lot in 1..=5 {
    step(tab, 8 * seat_count)
    if lot < 5 { tab.press("n") }
  }

  wait(1s)
  tab
}

test "on a laptop, all five practice lots and the styles of theory show without scrolling" {
  set_time_limit(3m)
  tab = open_fifth_lot(each("museum", "attic"), 1280, 800)
  expect is_in_view(tab, css(".room"))
  for seat in 0..tab.count(css(".seat")) {
    expect is_in_view(tab, notebook(seat, ".lot:last-child"))
      and is_in_view(tab, notebook(seat, ".styles"))
    expect tab.bounding_box(notebook(seat, ".lot:first-child")).y
      >= tab.bounding_box(notebook(seat, ".timeline")).y
  }

  // In a shorter window, it's the earlier rows that give way.
  tab.resize(1280, 600)
  expect is_in_view(tab, css(".room")) and is_in_view(tab, notebook(0, ".lot:last-child"))
}

test "a collector's name stays in view while their theory is edited" {
  set_time_limit(3m)
  tab = open_fifth_lot("museum", 1280, 800)
  for (width, height) in [(1280, 800), (1280, 600), (844, 390), (320, 640)] {
    tab.resize(width, height)
    tab.click(notebook(1, ".role:last-child button:last-child"))
    expect is_in_view(tab, notebook(1, ".role:last-child")) and is_in_view(tab, notebook(1, "h3"))
  }
}

test "on a phone that's on its side, the whole sale can be followed without scrolling" {
  set_time_limit(3m)
  tab = open_muted("/?evening={each("attic", "masque")}&seed=5")
  tab.resize(844, 390)
  seat_count = tab.count(css(".seat"))
  for seat in 0..seat_count {
    choose_style(tab, seat, tab.count(notebook(seat, ".styles button")))
  }

  skip_to_sale(tab)
  for turns in [0, 10, 17] {
    step(tab, turns)
    wait(1s)
    for seat in 0..seat_count {
      for part in [address_button(seat), notebook(seat, ".sale")] { expect is_in_view(tab, part) }
    }

    expect count_theories(tab) == seat_count
    for part in [".price", "#play", ".standing"] {
      box = tab.bounding_box(css(part))
      expect box.height > 0.0 and box.y + box.height <= 390.0
    }

    expect not tab.overflows_horizontally(css("html"))
  }
}

fn expect_no_sideways_scroll(tab: BrowserTab) {
  wait(1s)
  expect not tab.overflows_horizontally(css("html"))
}

// The attic has the longest name, and this museum has the longest collector's in the last seat. A
// scroll bar leaves 305 of the 320.
test "on the narrowest phone, no screen scrolls sideways" {
  set_time_limit(4m)
  (game, width) = each(("attic&seed=1", 320), ("museum&seed=36", 320), ("museum&seed=36", 305))
  tab = open_muted("/")
  tab.resize(width, 640)
  expect_no_sideways_scroll(tab)
  tab.visit("/?evening={game}")
  for seat in 0..tab.count(css(".seat")) {
    choose_style(tab, seat, tab.count(notebook(seat, ".styles button")))
  }

  expect not tab.overflows_horizontally(css(".seats"))
  tab.press("?")
  expect not tab.overflows_horizontally(css(".help"))
  tab.click("Close")

  for lot in 0..=3 {
    for turn in 1..=27 {
      step(tab)
      if lot < 2 and turn % 3 == 0 {
        tab.press("{turn / 3 % 3 + 1}")
        expect_no_sideways_scroll(tab)
      }
    }

    if lot == 0 {
      tab.click("Open the sale")
      expect_no_sideways_scroll(tab)
      if tab.is_visible("Open it") { tab.click("Open it") }
    } else {
      tab.press("n")
    }

    expect_no_sideways_scroll(tab)
  }

  expect tab.count(css(".ledger td")) == 12
  for part in [".ledger table", ".secret:first-child"] {
    box = tab.bounding_box(css(part))
    expect box.x >= 0.0 and box.x + box.width <= F64(width)
  }

  tab.click("All evenings")
  expect_no_sideways_scroll(tab)
}

test "a long penciled word leaves its symbol the size of the others" {
  tab = open_muted("/?evening=museum&seed=1")
  tab.resize(320, 640)
  choose_style(tab, 0, 7)
  step(tab, 24)
  wait(1s)
  expect tab.texts(notebook(0, ".beat i")).has("cancel")
  boxes =
    List.filled_by(8, at => tab.bounding_box(notebook(0, ".beat:nth-child({at + 1}) .symbol")))
  for at in 1..8 {
    expect (boxes[at].width - boxes[0].width).abs() < 0.1
    expect boxes[at].x >= boxes[at - 1].x + boxes[at - 1].width
  }
}

test "every seat's latest gesture and its name show whole, clear of what anyone says" {
  set_time_limit(2m)
  tab = open_muted("/?evening=museum&seed=9")
  step(tab, 3)
  for key in ["1", "2", "3"] { tab.press(key) }
  for (width, height) in [
    (910, 700), (901, 700), (1000, 700), (1280, 800), (568, 320), (320, 640),
  ] {
    tab.resize(width, height)
    wait(1s)
    (parts, speeches) = (tab.bounding_boxes(css(".latest > *")), tab.bounding_boxes(css(".speech")))
    expect parts.size == 6 and speeches.size == 3
    for part in parts {
      expect part.x >= 0.0 and part.x + part.width <= F64(width)
      expect not speeches.any(speech => speech.overlaps(part))
    }
  }
}

test "on the narrowest phone, each Excuse button can be pressed, and nothing scrolls sideways" {
  set_time_limit(2m)
  tab = open_muted("/?evening=museum&seed=36")
  tab.resize(320, 640)
  tab.click(excuse_button(0))
  wait(1s)
  expect is_in_view(tab, css(".toasts"))
  step(tab, 24)
  for seat in 0..3 {
    box = tab.bounding_box(excuse_button(seat))
    expect is_in_view(tab, excuse_button(seat)) and box.height >= 32.0
    expect box.x >= 0.0 and box.x + box.width <= 320.0
    tab.click(excuse_button(seat))
    expect_no_sideways_scroll(tab)
    tab.click("Excuse")
    expect_no_sideways_scroll(tab)
  }

  expect tab.count(css(".sign")) == 3
}
