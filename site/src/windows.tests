// What has to hold in a window of any size.
import random { Rng }
import test_tabs { BoundingBox, BrowserTab, css, open_blank_tab, role, wait }
import ./playing {
  count_theories, excuse, excuse_button, is_inside, notebook, open_sale, patience, step,
}

with test_tabs

// Opens this game at the end of its first practice lot.
fn open_game(game: Str, has_touch_screen: Bool) -> BrowserTab {
  tab = open_blank_tab()
  if has_touch_screen { tab.add_touch_screen() }
  tab.set_reduced_motion(true)
  tab.visit("/?evening={game}")
  tab.click("Sound")
  step(tab, 8 * tab.count(css(".seat")))
  tab
}

// Each of these parts is inside the whole, has room for its words, and is clear of the others.
fn expect_laid_out(tab: BrowserTab, whole: Str, parts: Str) {
  target = css("{whole} :is({parts})")
  (frame, boxes) = (tab.bounding_box(css(whole)), tab.bounding_boxes(target))
  expect not tab.overflows_horizontally(target)
  for at, box in boxes {
    expect is_inside(box, frame)
    for other in boxes[..at] { expect not box.overlaps(other) }
  }
}

test "on a small phone that's on its side, the end of Excuse is Excuse, and the names are clear" {
  set_time_limit(2m)
  tab = open_game("museum&seed=9", has_touch_screen: true)
  (width, height) = each((568, 320), (427, 267))
  tab.resize(width, height)
  button = tab.bounding_box(excuse_button(1))
  tab.finger_down(excuse_button(1), button.width - 4.0, button.height / 2.0)
  tab.finger_up()
  expect tab.is_visible(role(:heading, "Excuse Colonel Bagshot?"))
  tab.click("Keep them")
  expect patience(tab) == ["Patience 14", "Patience 14", "Patience 14"]
  for seat in 1..=3 {
    expect_laid_out(tab, ".seat:nth-child({seat})", "h2, .left, .tip, button")
  }

  opener = tab.bounding_box("Open the sale")
  expect opener.x + opener.width <= F64(width) and not tab.overflows_horizontally(css("html"))

  open_sale(tab)
  for seat in 1..=3 {
    expect_laid_out(tab, ".notebook:nth-child({seat})", "h3, summary")
  }

  expect not tab.overflows_horizontally(css("html"))
}

// Short windows are as likely as tall ones, and narrow ones as wide.
fn draw_size(least_width: Int, least_height: Int, edit rng: Rng) -> (Int, Int) {
  (
    least_width + rng.below([120, 400, 900][rng.below(3)]),
    least_height + rng.below([120, 300, 700][rng.below(3)]),
  )
}

fn expect_nothing_crowded(tab: BrowserTab) {
  expect not tab.overflows_horizontally(css("html"))
  for seat in 1..=tab.count(css(".seat")) {
    words = "h2, .left, .tip, .pips, button, .clerk, .latest > *, .speech, .sign"
    expect_laid_out(tab, ".seat:nth-child({seat})", words)
    expect_laid_out(tab, ".notebook:nth-child({seat})", "header > *, summary, .beat b")
  }

  expect_laid_out(tab, ".desk", "h2, li, button")
  expect_laid_out(tab, ".top-bar", "a, h1, button")
  expect_laid_out(tab, ".room", "h2, .placard small, .placard p, .tip, button")
}

type Scene = practice | excused | waiting | selling | going_once | sold

test "in any window at least 320 wide, no words or buttons are cut off or run together" {
  set_time_limit(4m)
  game = each("museum&seed=9", "attic&seed=1")
  has_touch_screen = each(true, false)
  var rng = random.new(game.size + Int(has_touch_screen))
  tab = open_game(game, has_touch_screen)
  turn_count = 8 * tab.count(css(".seat"))
  for scene in Scene.all {
    tab.resize(1280, 800)
    match scene {
      :practice => tab.press("1")
      :excused => {
        excuse(tab, 0)
        tab.press("2")
      }
      :waiting => open_sale(tab)
      :selling => step(tab, turn_count / 2)
      :going_once => step(tab, turn_count / 2 + 1)
      :sold => step(tab, 2)
    }

    drawn = List.filled_by(6, _ => draw_size(320, 200, edit rng))
    for (width, height) in drawn + [(320, 200), (320, 640), (568, 320), (640, 360)] {
      tab.resize(width, height)
      expect_nothing_crowded(tab)
    }
  }
}

// Opens the sale of this game with the longest kind of theory for everyone.
fn open_sale_with_theories(game: Str, has_touch_screen: Bool) -> BrowserTab {
  tab = open_game(game, has_touch_screen)
  for seat in 0..tab.count(css(".seat")) { tab.click(notebook(seat, ".styles button:last-child")) }
  open_sale(tab)
  tab
}

// All that it takes to call the bids is in the window, and nothing lies over it.
fn expect_sale_in_view(tab: BrowserTab, width: Int, height: Int) {
  (room, desk) = (tab.bounding_box(css(".room")), tab.bounding_box(css(".desk")))
  expect is_inside(room, BoundingBox { x: 0, y: 0, width: F64(width), height: desk.y })
  expect is_inside(desk, BoundingBox { x: 0, y: 0, width: F64(width), height: F64(height) })
  expect_laid_out(tab, ".room", ".latest > *, .address, .speech, .call")
  expect_laid_out(tab, ".desk", ".price, #play")

  notes = tab.bounding_box(css(".notebooks"))
  top = room.y + room.height
  between = BoundingBox { x: 0, y: top, width: F64(width), height: desk.y - top }
  for seat in 0..tab.count(css(".seat")) {
    page = tab.bounding_box(css(".notebook:nth-child({seat + 1})"))
    for part in tab.bounding_boxes(notebook(seat, ":is(h3, .sale .timeline, .sale .beat > *)")) {
      expect is_inside(part, page) and is_inside(part, notes) and is_inside(part, between)
    }
  }
}

test "the sale shows all three timelines at once, and the theories too where they fit" {
  set_time_limit(2m)
  tab = open_sale_with_theories("{each("museum", "masque")}&seed=9", has_touch_screen: false)
  step(tab, 12)
  expect tab.count(css(".sale .beat")) == 12 and tab.count(css(".latest")) == 3
  expect tab.count(css(".address", showing: "Take the bid!")) == 3 and tab.count(css(".sale b")) > 0
  for (width, height) in [(390, 664), (360, 640), (700, 700), (800, 600), (910, 700), (640, 360)] {
    tab.resize(width, height)
    expect_sale_in_view(tab, width, height)
  }

  for (width, height) in [
    (1280, 800), (390, 844), (844, 390), (800, 600), (910, 700), (1366, 650),
  ] {
    tab.resize(width, height)
    expect_sale_in_view(tab, width, height)
    expect count_theories(tab) == 3
  }
}

test "in any window of 360 by 640 or 640 by 360, the sale can be followed without scrolling" {
  set_time_limit(4m)
  game = each("masque&seed=5", "attic&seed=1")
  has_touch_screen = each(true, false)
  var rng = random.new(game.size + Int(has_touch_screen))
  tab = open_sale_with_theories(game, has_touch_screen)
  seat_count = tab.count(css(".seat"))

  // Each lot is looked at later than the last, up to "going once", with calls along the way.
  for turn_count in [seat_count, 5 * seat_count, 8 * seat_count + 1] {
    for turn in 0..turn_count {
      step(tab)
      tab.press("{turn % seat_count + 1}")
    }

    upright = List.filled_by(6, _ => draw_size(360, 640, edit rng))
    sideways = List.filled_by(6, _ => draw_size(640, 360, edit rng))
    for (width, height) in upright + sideways + [(360, 640), (640, 360), (640, 501), (721, 501)] {
      tab.resize(width, height)
      expect_sale_in_view(tab, width, height)
      expect count_theories(tab) == seat_count or height < 844
    }

    step(tab, 8 * seat_count + 3 - turn_count)
    tab.press("n")
  }
}
