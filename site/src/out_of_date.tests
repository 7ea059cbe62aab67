// What the page does about a save that's out of date, and what makes one so.
import random { Rng }
import test_tabs { BrowserTab, css, open_tab, role, wait }
import ./old_saves { ball, is_asking, open_saved, shows_nothing_played }
import ./playing {
  choose_style, every_bid, open_at_sale, open_muted, open_sale, patience, run_lot, season_key, step,
}

with test_tabs

test "an unfinished game from an earlier version isn't shown, and is kept until the player says yes" {
  tab = open_saved(:before_digests)
  saved = tab.stored(:local, season_key)
  expect tab.is_visible(role(:img, "1 of 3 gavels"))
  tab.click("Resume The Masked Ball")
  expect is_asking(tab) and shows_nothing_played(tab)
  step(tab)
  if each(true, false) { tab.click("Not now") } else { tab.press("escape") }
  expect tab.address() == "/" and tab.stored(:local, season_key) == saved

  tab.visit(ball)
  expect is_asking(tab) and shows_nothing_played(tab)
  tab.click("Start it again")
  for _ in 0..2 {
    expect tab.address() == ball and tab.is_visible("Practice lot 1 of 5")
    expect not is_asking(tab) and shows_nothing_played(tab)
    expect patience(tab) == ["Patience 14", "Patience 14", "Patience 14"]
    tab.reload()
  }
}

test "a link to another seed asks about the earlier version's game, and never offers to resume it" {
  tab = open_saved(:before_digests)
  saved = tab.stored(:local, season_key)
  tab.visit("/?evening=masque&seed=6")
  expect is_asking(tab) and tab.texts(css("dialog button")) == ["Not now", "Start the new game"]
  tab.click("Not now")
  expect tab.address() == "/" and tab.stored(:local, season_key) == saved

  tab.visit("/?evening=masque&seed=6")
  tab.click("Start the new game")
  step(tab, 2)
  tab.reload()
  expect tab.address() == "/?evening=masque&seed=6" and not is_asking(tab)
  expect tab.count(css(".beat")) == 2
}

test "starting again keeps the best results, the pace, the sound and other evenings' games" {
  tab = open_saved(:before_digests)
  tab.visit("/?evening=manor&seed=1")
  tab.click("Pace: Steady")
  step(tab, 3)
  tab.visit(ball)
  tab.click("Start it again")
  tab.visit("/")
  expect tab.is_visible(role(:img, "1 of 3 gavels"))
  tab.click("Resume The Manor House")
  expect tab.count(css(".beat")) == 3 and tab.is_visible("Pace: Brisk")
  expect tab.attribute("Sound", "aria-pressed") == "false"
}

test "an earlier version's game with only a theory in it is asked about too" {
  tab = open_saved(:before_digests)
  season = tab.stored(:local, season_key) else panic("nothing was saved")
  moves = `"advance",`.repeat(10) + `{"address":0}`
  expect season.contains(moves)
  tab.store(:local, season_key, season.replace(moves, ""))
  tab.visit(ball)
  expect is_asking(tab) and shows_nothing_played(tab)
}

test "Back leaves an earlier version's game as it was" {
  tab = open_saved(:before_digests)
  saved = tab.stored(:local, season_key)
  tab.click("Restart The Masked Ball")
  expect is_asking(tab)
  tab.back()
  wait(1s)
  expect tab.address() == "/" and tab.stored(:local, season_key) == saved
}

test "when one tab starts the game again, another stops asking and follows it" {
  first = open_saved(:before_digests)
  first.visit(ball)
  second = open_tab(ball)
  expect is_asking(second)
  first.click("Start it again")
  step(first, 2)
  expect not is_asking(second) and second.screen() == first.screen()
}

test "a game that's saved by a tab still on an earlier version isn't followed, or written over" {
  tab = open_saved(:before_digests)
  old_text = tab.stored(:local, season_key)
  tab.visit(ball)
  tab.click("Start it again")
  tab.click("Play")
  tab.store(:local, season_key, old_text)
  wait(1m)
  expect is_asking(tab) and tab.count(css(".beat")) == 1
  expect tab.stored(:local, season_key) == old_text
  tab.click("Start it again")
  expect not is_asking(tab) and shows_nothing_played(tab)
}

test "an earlier version's game can be started again when nothing can be saved" {
  tab = open_saved(:before_digests)
  tab.visit(ball)
  tab.set_storage_full(true)
  tab.click("Start it again")
  step(tab, 2)
  expect not is_asking(tab) and tab.count(css(".beat")) == 2
}

test "a save that would now pay another commission is out of date" {
  tab = open_at_sale("attic", 1)
  run_lot(tab, every_bid[0])
  tab.visit("/")
  season = tab.stored(:local, season_key) else panic("nothing was saved")
  tab.store(:local, season_key, season.replace(`"nonstop_lots":[1]`, `"nonstop_lots":[]`))
  tab.click("Resume The Attic Clearance")
  expect is_asking(tab) and shows_nothing_played(tab)
}

// A test can't edit the rules, but it has the same effect to edit what they're given.
type Edit = untouched | other_seed | other_evening | lost_turn | other_seat_asked

fn edited(season: Str, kind: Edit, seed: Int) -> Text {
  match kind {
    :untouched => season
    :other_seed => season.replace(`"seed":` + "{seed},", `"seed":` + "{seed + 1},")
    :other_evening => season.replace("masque", "museum")
    :lost_turn => season.replace(`"moves":["advance",`, `"moves":[`)
    :other_seat_asked => season.replace(`{"address":0}`, `{"address":1}`)
  }
}

// Plays whole lots and then part of one, with a theory, and speaks to the first seat now and then.
fn play_partway(tab: BrowserTab, practice_lot_count: Int, is_in_sale: Bool, edit rng: Rng) {
  choose_style(tab, rng.below(3), rng.between(1, 7))
  for lot in 1..=practice_lot_count + 1 {
    is_last = lot > practice_lot_count
    for turn in 1..=(if is_last { rng.between(3, 23) } else { 24 }) {
      step(tab)
      if turn % 9 == 3 { tab.press("1") }
    }

    if is_last { return }
    if lot == practice_lot_count and is_in_sale { open_sale(tab) } else { tab.click("Next lot") }
  }
}

test "a saved game comes back exactly as it was played, or not at all" {
  set_time_limit(120s)
  (practice_lot_count, is_in_sale) = each((0, false), (2, false), (1, true))
  var rng = random.new(practice_lot_count)
  seed = rng.below(1_000_000)
  tab = open_muted("/?evening=masque&seed={seed}")
  play_partway(tab, practice_lot_count, is_in_sale, edit rng)
  played = tab.screen()
  expect open_tab(tab.address()).screen() == played
  season = tab.stored(:local, season_key) else panic("nothing was saved")

  for kind in Edit.all {
    tab.visit("/")
    tab.store(:local, season_key, edited(season, kind, seed))
    tab.click(css(".ticket [aria-label^=Resume]"))
    if kind == :untouched {
      expect tab.screen() == played
    } else {
      expect is_asking(tab) and shows_nothing_played(tab)
    }
  }
}
