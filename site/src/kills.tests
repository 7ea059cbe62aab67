// What comes back after the browser is killed. test/killed_browser.mjs kills a real one.
import random { Rng }
import test_tabs { BrowserTab, css, open_blank_tab, open_tab, wait }
import ./playing { attic, choose_style, open_attic, open_muted, open_sale, season_key, step }

with test_tabs

type Texts = List<(Text, Text?)>

fn local_storage(tab: BrowserTab) -> Texts {
  tab.stored_keys(:local).map(key => (copy key, tab.stored(:local, key)))
}

// A kill leaves the browser's files, but its local storage goes back to what was last on disk.
fn kill(tab: BrowserTab, on_disk: Texts) -> BrowserTab {
  tab.close()
  next = open_blank_tab()
  for key in next.stored_keys(:local) { next.store(:local, key, none) }
  for (key, text) in on_disk { next.store(:local, key, text) }
  next
}

fn look_at(tab: BrowserTab, link: Str) -> Text {
  tab.visit(link)
  wait(1s)
  tab.screen()
}

type Act = step_on | call | pencil_in | change_pace | finish | switch_game

fn perform(tab: BrowserTab, act: Act, edit rng: Rng) {
  if act == :switch_game or tab.count(css(".results")) == 1 {
    tab.visit("/?evening={["attic", "manor"][rng.below(2)]}&seed={rng.between(1, 2)}")
    if tab.is_visible("Give it up") { tab.click("Give it up") }
    return
  }

  match act {
    :step_on => step(tab, rng.between(1, 9))
    :call => tab.press("{rng.between(1, 2)}")
    :pencil_in => choose_style(tab, rng.below(2), rng.between(1, 3))
    :change_pace => tab.click(css("#pace"))
    :finish | :switch_game => finish_evening(tab)
  }
}

fn finish_evening(tab: BrowserTab) {
  while tab.count(css(".results")) == 0 {
    step(tab, 19)
    if tab.is_visible("Open the sale") { open_sale(tab) } else { tab.press("n") }
  }
}

test "whatever was played five seconds before a kill comes back as it would after a quit" {
  set_time_limit(3m)
  var rng = random.new(each(0..6))
  var tab = open_attic()
  for _ in 0..3 {
    // The disk may have fallen behind at any point.
    var moments: List<Texts> = [local_storage(tab)]
    for _ in 0..4 {
      perform(tab, Act.all[rng.below(Act.all.size)], edit rng)
      moments.push(local_storage(tab))
    }

    wait(5s)
    game = tab.address()
    links: List<Text> = if rng.below(2) == 0 { ["/", copy game] } else { [copy game, "/"] }
    quit = open_blank_tab(browser: "quit")
    for (key, text) in local_storage(tab) { quit.store(:local, key, text) }
    tab = kill(tab, moments[rng.below(4)])
    for link in links { expect look_at(tab, link) == look_at(quit, link) }
    expect tab.stored(:local, season_key) == quit.stored(:local, season_key)
    quit.close()
    tab.visit(game)
  }
}

test "after a kill, a game that was given up doesn't come back, and isn't asked about" {
  var tab = open_attic()
  step(tab, 9)
  on_disk = local_storage(tab)

  // It's given up for another seed, and perhaps that one for a fresh game of the first.
  for seed in [2, 1][..each(1, 2)] {
    tab.visit("/?evening=attic&seed={seed}")
    tab.click("Give it up")
  }

  step(tab, 2)
  wait(5s)
  (link, played) = (tab.address(), tab.screen())

  // The second kill comes before what was put back has reached the disk.
  for _ in 0..2 {
    tab = kill(tab, on_disk)
    expect look_at(tab, link) == played
  }
}

test "two tabs that open after a kill both have the game, and keep in step" {
  killed = open_attic()
  on_disk = local_storage(killed)
  step(killed, 5)
  wait(5s)
  first = kill(killed, on_disk)
  first.visit(attic)
  second = open_tab(attic)
  step(second)
  step(first)
  expect first.count(css(".beat")) == 7 and second.screen() == first.screen()
}

const backup_key = "was-that-a-bid.backup"

test "a backup that's behind, damaged or missing takes nothing back" {
  tab = open_attic()
  step(tab, 2)
  wait(5s)
  older = tab.stored_file(backup_key)?.body else panic("there's no backup")
  step(tab, 3)
  wait(5s)
  tab.store_file(backup_key, each(some(older[..]), some(older[1..]), none))
  _ = look_at(tab, attic)
  expect tab.count(css(".beat")) == 5
}

test "what an earlier version saves, with no backup, isn't taken back" {
  (tab, earlier) = (open_attic(), open_muted(attic, browser: "earlier"))
  step(tab, 2)
  step(earlier, 5)
  wait(5s)
  tab.store(:local, season_key, earlier.stored(:local, season_key))
  expect look_at(tab, attic) == look_at(earlier, attic) and tab.count(css(".beat")) == 5
}
