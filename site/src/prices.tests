// The price, the lead and the reserve, as the page shows them.
import test_tabs { BrowserTab, css }
import ./playing { address, finish_lot, narration, open_at_sale, price, step }

with test_tabs

// Steps on from the start of a lot, and makes each call, which is a turn and a seat. It returns how
// the lot stands after each.
fn make_calls(tab: BrowserTab, calls: [(Int, Int)]) -> List<Text> {
  var turns_taken = 0, states = List<Text>()
  for (turn, seat) in calls {
    step(tab, turn - turns_taken)
    turns_taken = turn
    address(tab, seat)
    states.push(standing(tab))
  }

  states
}

fn standing(tab: BrowserTab) -> Text {
  "{price(tab)}, {tab.texts(css(".reserve, .leader")).join(", ")}"
}

// The seats of this lot's bids are 0, 1, 0 and 1, at turns 7, 8, 11 and 16.
test "bids that are caught as they're made each add a raise" {
  tab = open_at_sale("attic", 14)
  expect standing(tab) == "£100, Reserve £150 not met, Nobody leads"
  expect make_calls(tab, [(7, 0), (8, 1), (11, 0), (16, 1)]) == [
    "£100, Reserve £150 not met, Colonel Bagshot leads",
    "£150, Reserve £150 met, Professor Rao leads",
    "£200, Reserve £150 met, Colonel Bagshot leads",
    "£250, Reserve £150 met, Professor Rao leads",
  ]
  finish_lot(tab)
  expect narration(tab) == "Sold to Professor Rao for £250!"
}

test "calls count in the order that they're made" {
  tab = open_at_sale("attic", 14)
  expect make_calls(tab, [(8, 1), (8, 0), (11, 0), (16, 1)]) == [
    "£100, Reserve £150 not met, Professor Rao leads",
    "£150, Reserve £150 met, Colonel Bagshot leads",
    "£150, Reserve £150 met, Colonel Bagshot leads",
    "£200, Reserve £150 met, Professor Rao leads",
  ]
  finish_lot(tab)
  tab.reload()
  expect narration(tab) == "Sold to Professor Rao for £200!"
  expect tab.texts(css(".tally"))
    == ["2 caught · 0 missed · 0 wrong", "2 caught · 0 missed · 0 wrong"]
}

// The seats of the second lot's bids are 2, 1, 2, 0, 1 and 0, at turns 5, 8, 13, 14, 15 and 19.
test "a missed bid costs two raises, and a lot that just meets its reserve is sold" {
  set_time_limit(120s)
  tab = open_at_sale("museum", 36)
  finish_lot(tab)
  tab.click("Next lot")
  expect make_calls(tab, [(5, 2), (13, 2), (14, 0), (15, 1), (19, 0)]) == [
    "£200, Reserve £500 not met, Colonel Bagshot leads",
    "£200, Reserve £500 not met, Colonel Bagshot leads",
    "£300, Reserve £500 not met, Lady Marsh leads",
    "£400, Reserve £500 not met, Mr. Pym leads",
    "£500, Reserve £500 met, Lady Marsh leads",
  ]
  finish_lot(tab)
  expect narration(tab) == "Sold to Lady Marsh for £500!"
}

// The third lot has bids from seat 1 at turn 5, seat 2 at turn 8 and seat 0 at turn 18.
test "wrong calls take the price down, and a lot that's under its reserve is passed" {
  set_time_limit(120s)
  tab = open_at_sale("museum", 1)
  for _ in 0..2 {
    finish_lot(tab)
    tab.click("Next lot")
  }

  expect make_calls(tab, [(1, 0), (5, 1), (8, 2), (15, 1), (18, 1), (18, 0)]) == [
    "£300, Reserve £750 not met, Nobody leads",
    "£300, Reserve £750 not met, Professor Rao leads",
    "£450, Reserve £750 not met, Lady Marsh leads",
    "£300, Reserve £750 not met, Lady Marsh leads",
    "£300, Reserve £750 not met, Lady Marsh leads",
    "£450, Reserve £750 not met, Colonel Bagshot leads",
  ]
  finish_lot(tab)
  expect tab.texts(css(".placard p")) == ["Passed at £450. The reserve was £750."]
  tab.click("See the results")
  expect tab.texts(css("dd")) == ["3 of 18", "3", "£0", "£0"]
}
