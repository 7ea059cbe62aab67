// Tips, commission and the fee, as the page shows them.
import test_tabs { BrowserTab, css, open_tab, role, wait }
import ./playing {
  address, bagshot, choose_style, every_bid, narration, notebook, open_at_sale, open_attic,
  open_muted, open_sale, patience, rao, run_lot, season_key, sell_lot, sell_lots, skip_to_sale,
  step,
}

with test_tabs

fn tips(tab: BrowserTab) -> List<Text> { tab.texts(css(".seat .tip")) }

test "practice shows what each question costs in tips, and the sale starts with what's left" {
  tab = open_attic()
  expect tips(tab) == ["Tip £80", "Tip £80"]
  for _ in 0..2 {
    step(tab, 2)
    address(tab, rao)
  }

  expect tips(tab) == ["Tip £80", "Tip £50"] and tab.has_text(css(".coach"), "£10")
  skip_to_sale(tab)
  sell_lot(tab, every_bid[0])
  expect tips(tab) == ["Tip £80", "Tip £50"]
}

test "a wrong call loses that collector's tip at once, and so does a bid left at the hammer" {
  tab = open_at_sale("attic", 1)
  for turn in 1..=18 {
    step(tab)
    if turn is 8 | 14 | 16 { address(tab, bagshot) }
    if turn == 13 { address(tab, rao) }
    expect tips(tab) == [if turn < 16 { "Tip £80" } else { "No tip" }, "Tip £80"]
  }

  step(tab)
  expect tips(tab) == ["No tip", "No tip"]
}

// In the second lot, the middle seat bids at turn 8 and next moves at turn 12.
test "a tip shows until the gesture after a missed bid, and never comes back" {
  set_time_limit(120s)
  tab = open_at_sale("museum", 36)
  sell_lot(tab, [14, 17, 18, 19, 22, 23])
  tab.click("Next lot")
  for turn in 1..=27 {
    step(tab)
    if turn is 5 | 13 | 14 | 15 | 19 { tab.click(css(".moving .address")) }
    has_moved_on = tab.count(css(".notebook:nth-child(2) .sale .beat")) > 3
    expect has_moved_on == (turn >= 12)
    expect tips(tab) == ["Tip £140", if has_moved_on { "No tip" } else { "Tip £140" }, "Tip £140"]
  }

  tab.click("Next lot")
  expect tips(tab) == ["Tip £140", "No tip", "Tip £140"]
}

const on_offer = "Commission: a fifth, if nonstop"
const lost = "Commission: a tenth, fifth lost"

fn commission(tab: BrowserTab) -> Text { tab.texts(css(".commission")).join("") }

test "a lot that runs nonstop pays a fifth, whatever happens before it or after the hammer" {
  tab = open_at_sale("attic", 1)
  tab.click("How to play")
  tab.click("Close")
  tab.hide()
  tab.show()
  tab.reload()
  expect commission(tab) == on_offer
  run_lot(tab, every_bid[0], until: 16)

  // Neither the pace nor the notes stop the room.
  tab.click("Pace: Steady")
  tab.click(notebook(rao, "summary"))
  choose_style(tab, rao, 2)
  expect commission(tab) == on_offer
  wait(1m)
  expect narration(tab) == "Sold to Professor Rao for £250!"
  expect commission(tab) == "Commission £50, a fifth"

  for key in ["s", "p"] { tab.press(key) }
  tab.hide()
  tab.show()
  expect commission(tab) == "Commission £50, a fifth"
  tab.reload()
  expect commission(tab) == "Commission £50, a fifth"
  expect commission(open_tab(tab.address())) == "Commission £50, a fifth"
}

test "stepping even the first gesture loses the fifth" {
  tab = open_at_sale("attic", 1)
  step(tab)
  expect commission(tab) == lost
  run_lot(tab, every_bid[0].map(turn => turn - 1))
  expect commission(tab) == "Commission £25, a tenth"
}

type Stop = pause | step_on | help | hide | reload | leave | play_elsewhere

test "anything that stops the room at going twice loses the fifth, for that lot alone" {
  set_time_limit(120s)
  tab = open_at_sale("attic", 1)
  run_lot(tab, every_bid[0], until: 18)
  expect narration(tab) == "Going twice…" and commission(tab) == on_offer
  match Stop.all[each(0..7)] {
    :pause => tab.click("Pause")
    :step_on => tab.click("Step")
    :help => {
      tab.click("How to play")
      tab.click("Close")
    }
    :hide => {
      tab.hide()
      tab.show()
    }
    :reload => tab.reload()
    :leave => {
      tab.click("All evenings")
      tab.click("Resume The Attic Clearance")
    }
    :play_elsewhere => open_tab(tab.address()).click("Play")
  }

  if narration(tab) == "Going twice…" {
    expect commission(tab) == lost
    if tab.is_visible("Play") { tab.click("Play") }
  }

  wait(1m)
  expect commission(tab) == "Commission £25, a tenth"
  expect commission(open_tab(tab.address())) == "Commission £25, a tenth"
  tab.click("Next lot")
  expect commission(tab) == on_offer
  run_lot(tab, every_bid[1])
  expect commission(tab) == "Commission £100, a fifth"
}

test "a tab that only looks on leaves the fifth alone, and an unsold lot pays nothing" {
  tab = open_at_sale("attic", 1)
  other = open_tab(tab.address())
  run_lot(tab, every_bid[0])
  expect commission(tab) == "Commission £50, a fifth" and other.screen() == tab.screen()
  tab.click("Next lot")
  run_lot(tab, every_bid[1][..1])
  expect narration(tab) == "Passed at £200. The reserve was £300."
  expect commission(tab) == "No commission"
}

test "a second tab says that the fifth is lost, and a theory that's picked there does lose it" {
  first = open_at_sale("attic", 4)
  second = open_tab(first.address())
  run_lot(first, [], until: 2)
  expect commission(first) == on_offer and commission(second) == lost
  second.click(notebook(0, "summary"))
  choose_style(second, 0, 1)
  wait(1m)
  expect first.count(css(".sale .beat")) == 2 and first.is_visible("Play")
  expect commission(first) == lost
}

fn open_with_best(evening: Str, seed: Int, best_fee: Int) -> BrowserTab {
  tab = open_muted("/")
  (gavels, fee) = ("[[\"{evening}\",3]]", "[[\"{evening}\",{best_fee}]]")
  tab.store(:local, season_key, `{"best":` + gavels + `,"best_fees":` + fee + "}")
  tab.visit("/?evening={evening}&seed={seed}")
  tab
}

// Steps through a practice lot, and asks every question that leaves this much patience.
fn ask_down_to(tab: BrowserTab, goals: [Int]) {
  for _ in 0..24 {
    step(tab)
    seat = List.filled_by(3, at => tab.count(css(".seat:nth-child({at + 1}).moving"))).find(1)
      else panic("nobody moved")
    left = patience(tab)[seat].replace("Patience ", "").to_int() else panic("no patience")
    cost = if tab.has_text(css(".moving .address"), "Costs 2") { 2 } else { 1 }
    if left - cost >= goals[seat] { address(tab, seat) }
  }
}

test "the fee is commission plus tips, and can beat the best with fewer gavels" {
  set_time_limit(3m)
  tab = open_with_best("museum", 14, 300)
  ask_down_to(tab, [8, 0, 5])
  tab.click("Next lot")
  ask_down_to(tab, [8, 0, 5])
  open_sale(tab)
  expect tips(tab) == ["Tip £80", "No tip", "Tip £50"]

  run_lot(tab, [1, 4, 5, 8, 15, 21])
  tab.click("Next lot")
  sell_lot(tab, [4, 5, 8, 10, 12, 16, 22])
  tab.click("Next lot")

  // The last seat bids at turn 23 too.
  run_lot(tab, [11, 13, 16, 21, 22])
  tab.click("See the results")
  for _ in 0..2 {
    expect tab.texts(css("dd")) == ["18 of 19", "0", "£2,050", "£410"]
    expect tab.is_visible(role(:img, "2 of 3 gavels"))
    expect tab.texts(css(".ledger td")).chunks(4).map(row => row.join(" | ")) == [
      "A clock, right twice daily | Lady Marsh | £350 | £70",
      "A globe, largely guesswork | Colonel Bagshot | £800 | £80",
      "A pike with a grudge | Professor Rao | £900 | £180",
    ]
    expect tab.texts(css(".ledger li"))
      == ["Colonel Bagshot: £80 tip", "Professor Rao: no tip", "Lady Marsh: no tip"]
    expect tab.texts(css(".record")) == ["You've beaten your best fee of £300!"]
    tab.reload()
  }

  tab.click("All evenings")
  expect tab.is_visible(role(:img, "3 of 3 gavels"))
  expect tab.texts(css(".ticket.museum .best-fee")) == ["Best fee £410"]
}

test "a fee that only equals the best, or falls short, doesn't beat it" {
  set_time_limit(120s)
  best = each(325, 410)
  tab = open_with_best("attic", 1, best)
  skip_to_sale(tab)
  sell_lots(tab, every_bid)
  expect tab.texts(css("dd")).last() == "£325"
  expect tab.texts(css(".record")) == ["Your best fee is still £{best}."]
  tab.click("All evenings")
  expect tab.texts(css(".best-fee")) == ["Best fee £{best}"]
}
