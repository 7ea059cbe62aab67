// What can be seen at once, in windows of many sizes: in practice, in the sale, and where there's
// little room.
import random { Rng }
import test_tabs { BoundingBox, BrowserTab, css, open_blank_tab, open_tab, role, wait }
import ./playing {
  choose_style, excuse, excuse_button, notebook, open_muted, open_sale, patience, skip_to_sale,
  step,
}

with test_tabs

// Gives the window this size, and returns its box.
fn resize(tab: BrowserTab, width: Int, height: Int) -> BoundingBox {
  tab.resize(width, height)
  BoundingBox { x: 0, y: 0, width: F64(width), height: F64(height) }
}

// Whether the target shows, with all of each match in the window and above the desk.
fn is_in_view(tab: BrowserTab, window: BoundingBox, target: Str) -> Bool {
  bottom = min(window.height, tab.bounding_box(css(".desk")).y)
  boxes = tab.bounding_boxes(target)
  not boxes.is_empty() and boxes.all(box => {
    is_within_width(box, window)
      and box.height > 0.0
      and box.y >= 0.0
      and box.y + box.height <= bottom
  })
}

fn is_within_width(box: BoundingBox, window: BoundingBox) -> Bool {
  box.x >= 0.0 and box.x + box.width <= window.width
}

// Half a pixel is allowed for rounding.
fn is_inside(part: BoundingBox, whole: BoundingBox) -> Bool {
  part.x >= whole.x - 0.5
    and part.y >= whole.y - 0.5
    and part.x + part.width <= whole.x + whole.width + 0.5
    and part.y + part.height <= whole.y + whole.height + 0.5
}

// Each of these parts is inside the whole, has room for its words, and is clear of the others.
fn expect_laid_out(tab: BrowserTab, whole: Str, parts: Str) {
  target = css("{whole} :is({parts})")
  (frame, boxes) = (tab.bounding_box(css(whole)), tab.bounding_boxes(target))
  expect not tab.overflows_horizontally(target)
  for at, box in boxes {
    expect is_inside(box, frame)
    for other in boxes[..at] { expect not box.overlaps(other) }
  }
}

fn expect_no_sideways_scroll(tab: BrowserTab) {
  wait(1s)
  expect not tab.overflows_horizontally(css("html"))
}

// Short windows are as likely as tall ones, and narrow ones as wide.
fn draw_size(least_width: Int, least_height: Int, edit rng: Rng) -> (Int, Int) {
  (
    least_width + rng.below([120, 400, 900][rng.below(3)]),
    least_height + rng.below([120, 300, 700][rng.below(3)]),
  )
}

// Opens this game at the end of its first practice lot.
fn open_game(game: Str, has_touch_screen: Bool) -> BrowserTab {
  tab = open_blank_tab()
  if has_touch_screen { tab.add_touch_screen() }
  tab.set_reduced_motion(true)
  tab.visit("/?evening={game}")
  tab.click("Sound")
  step(tab, 8 * tab.count(css(".seat")))
  tab
}

// The last of an evening's styles has the longest sentence.
fn choose_longest_theories(tab: BrowserTab) {
  for seat in 0..tab.count(css(".seat")) { tab.click(notebook(seat, ".styles button:last-child")) }
}

// In each of the four layouts.

// A laptop, a tablet, a phone, and a phone on its side.
const one_of_each_layout: List<(Int, Int)> = [(1280, 800), (800, 600), (360, 640), (640, 360)]

fn portrait_height(tab: BrowserTab, size: (Int, Int)) -> F64 {
  tab.resize(size.0, size.1)
  tab.bounding_box(css(".seat:first-child .portrait")).height.round()
}

test "each layout has its own height of portrait, in practice and in the sale" {
  set_time_limit(3m)
  tab = open_game("museum&seed=9", has_touch_screen: false)
  expect one_of_each_layout.map(size => portrait_height(tab, size)) == [240.0, 168.0, 136.0, 96.0]
  for lot in 2..=5 {
    tab.press("n")
    if lot < 5 { step(tab, 24) }
  }

  expect portrait_height(tab, (1280, 800)) == 147.0
  open_sale(tab)
  expect one_of_each_layout.map(size => portrait_height(tab, size)) == [240.0, 128.0, 120.0, 80.0]
}

test "in each layout, a notice shows whole above the desk, even while a dialog is open" {
  set_time_limit(2m)
  (width, height) = each(one_of_each_layout)
  tab = open_muted("/?evening=museum&seed=9")
  window = resize(tab, width, height)
  tab.click("Excuse Lady Marsh")
  wait(1s)
  expect is_in_view(tab, window, css(".toasts, .toast")) and tab.count(css(".toast")) == 1
  tab.press("?")
  wait(1s)
  expect is_in_view(tab, window, css(".toasts, .toast")) and tab.is_visible(css(".help"))
}

// In practice.

// Plays to the end of the fifth practice lot, with the largest kind of theory for everyone.
fn open_fifth_lot(evening: Str) -> BrowserTab {
  tab = open_muted("/?evening={evening}&seed=1")
  tab.resize(1280, 800)
  choose_longest_theories(tab)
  for lot in 1..=5 {
    step(tab, 8 * tab.count(css(".seat")))
    if lot < 5 { tab.press("n") }
  }

  wait(1s)
  tab
}

test "on a laptop, all five practice lots and the styles of theory show without scrolling" {
  set_time_limit(3m)
  tab = open_fifth_lot(each("museum", "attic"))
  var window = resize(tab, 1280, 800)
  expect is_in_view(tab, window, css(".room"))
  for seat in 0..tab.count(css(".seat")) {
    expect is_in_view(tab, window, notebook(seat, ".lot:last-child"))
      and is_in_view(tab, window, notebook(seat, ".styles"))
    expect tab.bounding_box(notebook(seat, ".lot:first-child")).y
      >= tab.bounding_box(notebook(seat, ".timeline")).y
  }

  // In a shorter window, it's the earlier rows that give way.
  window = resize(tab, 1280, 600)
  expect is_in_view(tab, window, css(".room"))
    and is_in_view(tab, window, notebook(0, ".lot:last-child"))
}

test "a collector's name stays in view while their theory is edited" {
  set_time_limit(3m)
  tab = open_fifth_lot("museum")
  for (width, height) in [(1280, 800), (1280, 600), (844, 390), (320, 640)] {
    window = resize(tab, width, height)
    tab.click(notebook(1, ".role:last-child button:last-child"))
    expect is_in_view(tab, window, notebook(1, ".role:last-child"))
      and is_in_view(tab, window, notebook(1, "h3"))
  }
}

// In the sale.

// Opens the sale of this game with the longest kind of theory for everyone.
fn open_sale_with_theories(game: Str, has_touch_screen: Bool) -> BrowserTab {
  tab = open_game(game, has_touch_screen)
  choose_longest_theories(tab)
  open_sale(tab)
  tab
}

// All that it takes to call the bids is in view, and nothing lies over it.
fn expect_sale_in_view(tab: BrowserTab, window: BoundingBox) {
  expect is_in_view(tab, window, css(".room, .address"))
  expect_laid_out(tab, ".room", ".latest > *, .address, .speech, .call")

  desk = tab.bounding_box(css(".desk"))
  expect is_within_width(desk, window) and desk.y + desk.height <= window.height
  expect_laid_out(tab, ".desk", ".standing, .price, #play")

  (room, notes) = (tab.bounding_box(css(".room")), tab.bounding_box(css(".notebooks")))
  parts = ":is(h3, .sale .timeline, .sale .beat > *)"
  expect is_in_view(tab, window, css(".notebook {parts}")) and notes.y >= room.y + room.height
  for seat in 0..tab.count(css(".seat")) {
    page = tab.bounding_box(css(".notebook:nth-child({seat + 1})"))
    for part in tab.bounding_boxes(notebook(seat, parts)) {
      expect is_inside(part, page) and is_inside(part, notes)
    }
  }
}

// How many theories show. None may show only in part, since its last words can change its meaning.
fn count_theories(tab: BrowserTab, window: BoundingBox) -> Int {
  var count = 0
  for seat, frame in tab.bounding_boxes(css(".sale .crib")) {
    sentence = notebook(seat, ".sale .crib p")
    box = tab.bounding_box(sentence)
    if box.x >= frame.x + frame.width { continue }
    expect is_inside(box, frame) and is_in_view(tab, window, sentence)
    count += 1
  }

  count
}

test "on a phone, the whole sale can be followed without scrolling" {
  set_time_limit(120s)
  tab = open_tab("/")
  window = resize(tab, 390, 760)
  expect not tab.overflows_horizontally(css("html"))
  tab.visit("/?evening=masque&seed=5")
  for seat in 0..3 { choose_style(tab, seat, 7) }
  expect not tab.overflows_horizontally(css("html"))
  skip_to_sale(tab)
  wait(1s)
  expect_sale_in_view(tab, window)
  expect is_in_view(tab, window, css(".notebook")) and count_theories(tab, window) == 3
}

test "on a phone that's on its side, the whole sale can be followed without scrolling" {
  set_time_limit(3m)
  tab = open_muted("/?evening={each("attic", "masque")}&seed=5")
  window = resize(tab, 844, 390)
  seat_count = tab.count(css(".seat"))
  choose_longest_theories(tab)
  skip_to_sale(tab)
  for turns in [0, 10, 17] {
    step(tab, turns)
    expect_no_sideways_scroll(tab)
    expect_sale_in_view(tab, window)
    on_desk = tab.bounding_boxes(css(".standing, .price, #play"))
    expect on_desk.count(box => box.height > 0.0 and box.y + box.height <= window.height) == 3
    expect tab.count(css(".address")) == seat_count and tab.count(css(".sale")) == seat_count
    expect is_in_view(tab, window, css(".sale")) and count_theories(tab, window) == seat_count
  }
}

test "the sale shows all three timelines at once, and the theories too where they fit" {
  set_time_limit(2m)
  tab = open_sale_with_theories("{each("museum", "masque")}&seed=9", has_touch_screen: false)
  step(tab, 12)
  expect tab.count(css(".sale .beat")) == 12 and tab.count(css(".latest")) == 3
  expect tab.count(css(".address", showing: "Take the bid!")) == 3 and tab.count(css(".sale b")) > 0
  for (width, height) in [(390, 664), (360, 640), (700, 700), (800, 600), (910, 700), (640, 360)] {
    window = resize(tab, width, height)
    expect_sale_in_view(tab, window)
  }

  for (width, height) in [
    (1280, 800), (390, 844), (844, 390), (800, 600), (910, 700), (1366, 650),
  ] {
    window = resize(tab, width, height)
    expect_sale_in_view(tab, window)
    expect count_theories(tab, window) == 3
  }
}

test "in any window of 360 by 640 or 640 by 360, the sale can be followed without scrolling" {
  set_time_limit(4m)
  game = each("masque&seed=5", "attic&seed=1")
  has_touch_screen = each(true, false)
  var rng = random.new(game.size + Int(has_touch_screen))
  tab = open_sale_with_theories(game, has_touch_screen)
  seat_count = tab.count(css(".seat"))

  // Each lot is looked at later than the last, up to "going once", with calls along the way.
  for turn_count in [seat_count, 5 * seat_count, 8 * seat_count + 1] {
    for turn in 0..turn_count {
      step(tab)
      tab.press("{turn % seat_count + 1}")
    }

    upright = List.filled_by(6, _ => draw_size(360, 640, edit rng))
    sideways = List.filled_by(6, _ => draw_size(640, 360, edit rng))
    for (width, height) in upright + sideways + [(360, 640), (640, 360), (640, 501), (721, 501)] {
      window = resize(tab, width, height)
      expect_sale_in_view(tab, window)
      expect count_theories(tab, window) == seat_count or height < 844
    }

    step(tab, 8 * seat_count + 3 - turn_count)
    tab.press("n")
  }
}

test "the page can scroll in the sale only while practice notes are open" {
  set_time_limit(2m)
  tab = open_game("museum&seed=9", has_touch_screen: false)
  open_sale(tab)
  window = resize(tab, 360, 640)
  tab.click(notebook(0, "summary"))
  expect tab.bounding_box(css("html")).height > window.height
  tab.click(notebook(0, "summary"))
  expect tab.bounding_box(css("html")).height == window.height
  expect_sale_in_view(tab, window)
}

// Where there's little room.

fn expect_nothing_crowded(tab: BrowserTab) {
  expect not tab.overflows_horizontally(css("html"))
  for seat in 1..=tab.count(css(".seat")) {
    words = "h2, .left, .tip, .pips, button, .clerk, .latest > *, .speech, .sign"
    expect_laid_out(tab, ".seat:nth-child({seat})", words)
    expect_laid_out(tab, ".notebook:nth-child({seat})", "header > *, summary, .beat b")
  }

  expect_laid_out(tab, ".desk", "h2, li, button")
  expect_laid_out(tab, ".top-bar", "a, h1, button")
  expect_laid_out(tab, ".room", "h2, .placard small, .placard p, .tip, button")
}

type Scene = practice | excused | waiting | selling | going_once | sold

test "in any window at least 320 wide, no words or buttons are cut off or run together" {
  set_time_limit(4m)
  game = each("museum&seed=9", "attic&seed=1")
  has_touch_screen = each(true, false)
  var rng = random.new(game.size + Int(has_touch_screen))
  tab = open_game(game, has_touch_screen)
  turn_count = 8 * tab.count(css(".seat"))
  for scene in Scene.all {
    tab.resize(1280, 800)
    match scene {
      :practice => tab.press("1")
      :excused => {
        excuse(tab, 0)
        tab.press("2")
      }
      :waiting => open_sale(tab)
      :selling => step(tab, turn_count / 2)
      :going_once => step(tab, turn_count / 2 + 1)
      :sold => step(tab, 2)
    }

    drawn = List.filled_by(6, _ => draw_size(320, 200, edit rng))
    for (width, height) in drawn + [(320, 200), (320, 640), (568, 320), (640, 360)] {
      tab.resize(width, height)
      expect_nothing_crowded(tab)
    }
  }
}

test "on a small phone that's on its side, the end of Excuse is Excuse, and the names are clear" {
  set_time_limit(2m)
  tab = open_game("museum&seed=9", has_touch_screen: true)
  (width, height) = each((568, 320), (427, 267))
  window = resize(tab, width, height)
  button = tab.bounding_box(excuse_button(1))
  tab.finger_down(excuse_button(1), button.width - 4.0, button.height / 2.0)
  tab.finger_up()
  expect tab.is_visible(role(:heading, "Excuse Colonel Bagshot?"))
  tab.click("Keep them")
  expect patience(tab) == ["Patience 14", "Patience 14", "Patience 14"]
  for seat in 1..=3 {
    expect_laid_out(tab, ".seat:nth-child({seat})", "h2, .left, .tip, button")
  }

  expect is_within_width(tab.bounding_box("Open the sale"), window)
  expect not tab.overflows_horizontally(css("html"))

  open_sale(tab)
  for seat in 1..=3 {
    expect_laid_out(tab, ".notebook:nth-child({seat})", "h3, summary")
  }

  expect not tab.overflows_horizontally(css("html"))
}

// The attic has the longest name, and this museum has the longest collector's in the last seat. A
// scroll bar leaves 305 of the 320.
test "on the narrowest phone, no screen scrolls sideways" {
  set_time_limit(4m)
  (game, width) = each(("attic&seed=1", 320), ("museum&seed=36", 320), ("museum&seed=36", 305))
  tab = open_muted("/")
  window = resize(tab, width, 640)
  expect_no_sideways_scroll(tab)
  tab.visit("/?evening={game}")
  choose_longest_theories(tab)
  expect not tab.overflows_horizontally(css(".seats"))
  tab.press("?")
  expect not tab.overflows_horizontally(css(".help"))
  tab.click("Close")

  for lot in 0..=3 {
    for turn in 1..=27 {
      step(tab)
      if lot < 2 and turn % 3 == 0 {
        tab.press("{turn / 3 % 3 + 1}")
        expect_no_sideways_scroll(tab)
      }
    }

    if lot == 0 {
      tab.click("Open the sale")
      expect_no_sideways_scroll(tab)
      tab.click("Open it")
    } else {
      tab.press("n")
    }

    expect_no_sideways_scroll(tab)
  }

  expect tab.count(css(".ledger td")) == 12
  for part in [".ledger table", ".secret:first-child"] {
    expect is_within_width(tab.bounding_box(css(part)), window)
  }

  tab.click("All evenings")
  expect_no_sideways_scroll(tab)
}

test "on the narrowest phone, each Excuse button can be pressed, and nothing scrolls sideways" {
  set_time_limit(2m)
  tab = open_muted("/?evening=museum&seed=36")
  window = resize(tab, 320, 640)
  tab.click(excuse_button(0))
  wait(1s)
  expect is_in_view(tab, window, css(".toasts"))
  step(tab, 24)
  for seat in 0..3 {
    expect is_in_view(tab, window, excuse_button(seat))
    expect tab.bounding_box(excuse_button(seat)).height >= 32.0
    tab.click(excuse_button(seat))
    expect_no_sideways_scroll(tab)
    tab.click("Excuse")
    expect_no_sideways_scroll(tab)
  }

  expect tab.count(css(".sign")) == 3
}

test "a long penciled word leaves its symbol the size of the others" {
  tab = open_muted("/?evening=museum&seed=1")
  tab.resize(320, 640)
  choose_style(tab, 0, 7)
  step(tab, 24)
  wait(1s)
  expect tab.texts(notebook(0, ".beat i")).has("cancel")
  boxes =
    List.filled_by(8, at => tab.bounding_box(notebook(0, ".beat:nth-child({at + 1}) .symbol")))
  for at in 1..8 {
    expect (boxes[at].width - boxes[0].width).abs() < 0.1
    expect boxes[at].x >= boxes[at - 1].x + boxes[at - 1].width
  }
}

test "every seat's latest gesture and its name show whole, clear of what anyone says" {
  set_time_limit(2m)
  tab = open_muted("/?evening=museum&seed=9")
  step(tab, 3)
  for key in ["1", "2", "3"] { tab.press(key) }
  for (width, height) in [
    (910, 700), (901, 700), (1000, 700), (1280, 800), (568, 320), (320, 640),
  ] {
    window = resize(tab, width, height)
    wait(1s)
    (parts, speeches) = (tab.bounding_boxes(css(".latest > *")), tab.bounding_boxes(css(".speech")))
    expect parts.size == 6 and speeches.size == 3
    for part in parts {
      expect is_within_width(part, window)
      expect not speeches.any(speech => speech.overlaps(part))
    }
  }
}
