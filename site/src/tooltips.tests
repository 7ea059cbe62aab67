// A tooltip can be read, and neither it nor a notice takes a press that is meant for a button.
import test_tabs { BoundingBox, BrowserTab, css, role, wait }
import ./playing {
  address_button, choose_style, excuse_button, notebook, open_at_sale, open_muted, open_sale, price,
  step,
}

with test_tabs

// Rests the pointer on the target, and gives the box of the tooltip that shows.
fn read_tooltip(tab: BrowserTab, target: Str, words: Str) -> BoundingBox {
  tab.hover(target)
  wait(1s)
  expect tab.texts(role(:tooltip)) == [words]
  tab.bounding_box(role(:tooltip))
}

// Moves the pointer to the middle of the part of the button that the tooltip lies on. The step
// fails if a press there would land on anything else.
fn point_under(tab: BrowserTab, tooltip: BoundingBox, button: Str) {
  box = tab.bounding_box(button)
  expect tooltip.overlaps(box)
  x = (max(box.x, tooltip.x) + min(box.x + box.width, tooltip.x + tooltip.width)) / 2.0
  y = (max(box.y, tooltip.y) + min(box.y + box.height, tooltip.y + tooltip.height)) / 2.0
  tab.point_at(button, x - box.x, y - box.y)

  // A scroll would have hidden the tooltip.
  expect tab.bounding_box(button) == box
}

fn click_once(tab: BrowserTab) {
  tab.pointer_down()
  tab.pointer_up()
}

test "a click under a tip's tooltip takes the bid" {
  set_time_limit(2m)
  tab = open_at_sale("museum", 9)
  tab.click("Play")
  tip = css(".seat:first-child .tip")
  terms = "£10 for each patience left, unless you miss their bid or call them wrongly"
  point_under(tab, read_tooltip(tab, tip, terms), address_button(0))
  wait(6 * 2200ms)
  expect tab.count(css(".sale .beat")) == 7 and tab.texts(css(".moving .latest")) == ["nose rub"]
  click_once(tab)
  expect tab.texts(css(".leader, .commission"))
    == ["Lady Marsh leads", "Commission: a fifth, if nonstop"]
  expect price(tab) == "£100" and tab.texts(tip) == ["Tip £140"]
}

test "a click under a gesture's tooltip changes the theory" {
  set_time_limit(2m)
  tab = open_muted("/?evening=museum&seed=9")
  step(tab, 24)
  choose_style(tab, 0, 7)
  tab.hover(css(".judgment"))
  tooltip = read_tooltip(tab, notebook(0, "[aria-label='Arms: cough']"), "cough")
  point_under(tab, tooltip, notebook(0, "[aria-label='Sign: cough']"))
  click_once(tab)
  expect tab.texts(css(".sentence"))
    == ["Arms with a nose rub, then bids with the next cough, unless a hat tip cancels it first."]
}

// A target for each match of the selector that shows, in the page's order.
fn targets(tab: BrowserTab, selector: Str) -> List<Text> {
  var found = List<Text>(), paths: List<Text> = ["main"]
  while paths.pop() is some(path) {
    if tab.count(css("{path}:is({selector})")) == 1 {
      if tab.is_visible(css(path)) { found.push(css(path)) }
    } else if tab.count(css("{path} :is({selector})")) > 0 {
      for at in reverse 0..tab.count(css("{path} > *")) {
        paths.push("{path} > :nth-child({at + 1})")
      }
    }
  }

  found
}

test "every tooltip can be read, and each button that it lies on can still be pressed" {
  set_time_limit(4m)
  (width, height) = each((1280, 1200), (390, 1800))
  tab = open_muted("/?evening=manor&seed=1")
  tab.resize(width, height)
  step(tab, 16)
  choose_style(tab, 0, 5)
  if each(false, true) {
    open_sale(tab)
    step(tab, 16)
  }

  wait(1s)
  buttons = targets(tab, "button, summary, a").map(it => (copy it, tab.bounding_box(it)))
  var covered_count = 0
  for owner in targets(tab, "[data-tip]") {
    words = tab.attribute(owner, "data-tip") else panic("it has a tooltip")
    tooltip = read_tooltip(tab, owner, words)
    for (button, box) in buttons {
      if not tooltip.overlaps(box) { continue }
      point_under(tab, read_tooltip(tab, owner, words), button)
      covered_count += 1
    }

    tab.hover(css("h1"))
    wait(1s)
  }

  expect covered_count > 0
}

test "a button that shows beside a notice can be pressed" {
  set_time_limit(2m)
  tab = open_muted("/?evening=masque&seed=9")
  tab.resize(1280, 1000)
  choose_style(tab, 2, 8)
  for seat in 0..3 { tab.click(excuse_button(seat)) }
  wait(1s)
  (list, notices) = (tab.bounding_box(css(".toasts")), tab.bounding_boxes(css(".toast")))
  var tried_count = 0
  for button in targets(tab, "button:not(.toast *)") {
    box = tab.bounding_box(button)
    for y in 4..(box.height.to_int() else 0) - 4 by 3 {
      spot = BoundingBox {
        x: box.x + box.width / 2.0 - 1.0,
        y: box.y + F64(y) - 1.0,
        width: 2,
        height: 2,
      }

      if not spot.overlaps(list) or notices.any(notice => notice.overlaps(spot)) { continue }
      tab.point_at(button, box.width / 2.0, F64(y))
      tried_count += 1
    }
  }

  expect tried_count > 0
}
