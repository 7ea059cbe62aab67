// What comes back after the browser is killed. test/killed_browser.mjs kills a real one.
import random { Rng }
import test_tabs { BrowserTab, css, open_blank_tab, wait }
import ./playing { attic, choose_style, open_attic, season_key }

with test_tabs

type Texts = List<(Text, Text?)>

fn local_storage(tab: BrowserTab) -> Texts {
  tab.stored_keys(:local).map(key => (copy key, tab.stored(:local, key)))
}

// A kill leaves the browser's files, but its local storage goes back to what was last on disk.
fn kill(tab: BrowserTab, on_disk: Texts) -> BrowserTab {
  tab.close()
  next = open_blank_tab()
  for key in next.stored_keys(:local) { next.store(:local, key, none) }
  for (key, text) in on_disk { next.store(:local, key, text) }
  next
}

fn look_at(tab: BrowserTab, link: Str) -> Text {
  tab.visit(link)
  wait(1s)
  tab.screen()
}

type Act = step_on | call | pencil_in | change_pace | finish | switch_game

fn perform(tab: BrowserTab, act: Act, edit rng: Rng) {
  if act == :switch_game or tab.count(css(".results")) == 1 {
    tab.visit("/?evening={["attic", "manor"][rng.below(2)]}&seed={rng.between(1, 2)}")
    if tab.is_visible("Give it up") { tab.click("Give it up") }
    return
  }

  match act {
    :step_on => for _ in 0..rng.between(1, 9) { tab.press("s") }
    :call => tab.press("{rng.between(1, 2)}")
    :pencil_in => choose_style(tab, rng.below(2), rng.between(1, 3))
    :change_pace => tab.click(css("#pace"))
    :finish | :switch_game => finish_evening(tab)
  }
}

fn finish_evening(tab: BrowserTab) {
  while tab.count(css(".results")) == 0 {
    for _ in 0..19 { tab.press("s") }
    if tab.is_visible("Open the sale") { tab.click("Open the sale") } else { tab.press("n") }
    if tab.is_visible("Open it") { tab.click("Open it") }
  }
}

test "whatever was played five seconds before a kill comes back as it would after a quit" {
  set_time_limit(3m)
  var rng = random.new(each(0..6))
  var tab = open_attic()
  for _ in 0..3 {
    // The disk may have fallen behind at any point.
    var moments: List<Texts> = [local_storage(tab)]
    for _ in 0..4 {
      perform(tab, Act.all[rng.below(Act.all.size)], edit rng)
      moments.push(local_storage(tab))
    }

    wait(5s)
    game = tab.address()
    links: List<Text> = if rng.below(2) == 0 { ["/", copy game] } else { [copy game, "/"] }
    quit = open_blank_tab(browser: "quit")
    for (key, text) in local_storage(tab) { quit.store(:local, key, text) }
    tab = kill(tab, moments[rng.below(4)])
    for link in links { expect look_at(tab, link) == look_at(quit, link) }
    expect tab.stored(:local, season_key) == quit.stored(:local, season_key)
    quit.close()
    tab.visit(game)
  }
}
