import random
import test_tabs { BrowserTab, css, open_tab, role, wait }
import ./playing {
  address, attic, choose_style, every_bid, gestures, narration, notebook, open_at_sale, open_attic,
  open_muted, patience, rao, season_key, sell_lots, skip_to_sale, step,
}
import ./season { SavedMove }

with test_tabs

test "a reload comes back paused, with the same gestures, patience, theory and pace" {
  tab = open_attic()
  tab.click("Pace: Steady")
  tab.click("Pace: Brisk")
  step(tab, 6)
  address(tab, rao)
  choose_style(tab, rao, 2)
  before = tab.screen()
  tab.reload()
  wait(10s)
  expect tab.screen() == before
  expect patience(tab) == ["Patience 8", "Patience 7"] and tab.is_visible("Pace: Gentle")
}

test "an evening that was left running stops, and can be resumed or restarted" {
  tab = open_attic()
  tab.click("Play")
  tab.click("All evenings")
  wait(1m)
  tab.click("Resume The Attic Clearance")
  expect narration(tab) == "Professor Rao: tie tweak."
  tab.click("All evenings")
  tab.click("Restart The Attic Clearance")
  tab.click("Give it up")
  tab.reload()
  expect tab.count(css(".beat")) == 0 and tab.count(role(:dialog)) == 0
}

test "the foyer keeps the best result, and points to the next evening" {
  set_time_limit(120s)
  tab = open_attic()
  skip_to_sale(tab)
  sell_lots(tab, every_bid)
  expect tab.texts(css(".record")) == ["That's your first fee here, and the one to beat."]
  tab.visit("/?evening=attic&seed=2")
  skip_to_sale(tab)
  sell_lots(tab, [[], [], []])
  expect tab.is_visible(role(:img, "0 of 3 gavels"))
  tab.click("All evenings")
  expect tab.is_visible(role(:img, "3 of 3 gavels")) and tab.count(css(".gavels")) == 1
  expect tab.texts(css(".best-fee")) == ["Best fee £325"]
  expect tab.attribute(css(".ticket .primary"), "aria-label") == "Begin The Manor House"
}

test "two tabs can play different evenings at once" {
  (first, second) = (open_attic(), open_tab("/?evening=manor&seed=1"))
  first.click("Play")
  second.click("Play")
  wait(5s)
  first.reload()
  second.reload()
  expect first.count(css(".beat")) == 3 and second.count(css(".beat")) == 3
}

test "a tab that was left open doesn't undo what's been played in another" {
  (left_open, played) = (open_attic(), open_attic())
  left_open.hide()
  step(played, 6)
  address(played, rao)
  played.close()
  left_open.show()
  choose_style(left_open, rao, 2)
  left_open.reload()
  expect gestures(left_open, rao) == ["tie tweak", "glasses fold", "glasses fold"]
  expect patience(left_open) == ["Patience 8", "Patience 7"]
}

test "when two tabs press Play on one evening, only the later one runs it" {
  (first, second) = (open_attic(), open_attic())
  first.click("Play")
  wait(1s)
  second.click("Play")
  wait(5s)
  expect first.is_visible("Play") and second.is_visible("Pause")
  expect first.count(css(".beat")) == 4 and second.count(css(".beat")) == 4
}

test "a tab keeps its moves when another writes back an older save" {
  tab = open_attic()
  step(tab, 2)
  older = tab.stored(:local, season_key) else panic("nothing was saved")
  step(tab, 2)
  tab.store(:local, season_key, older)
  expect tab.count(css(".beat")) == 4
  step(tab)
  tab.reload()
  expect tab.count(css(".beat")) == 5
}

type Act = step_on | ask_bagshot | ask_rao | go_on | pencil_in | reload

fn perform(tab: BrowserTab, act: Act) {
  match act {
    :step_on => step(tab, 4)
    :ask_bagshot => tab.press("1")
    :ask_rao => tab.press("2")
    :go_on => tab.press("n")
    :pencil_in => choose_style(tab, rao, 2)
    :reload => tab.reload()
  }
}

// Opening three tabs is slow, so this draws a few long runs in place of many short ones.
test "an evening that's played in two tabs goes just as it would in one" {
  set_time_limit(120s)
  var rng = random.new(each(0..4))
  (first, second) = (open_attic(), open_attic())
  alone = open_muted(attic, browser: "another")
  for _ in 0..40 {
    act = Act.all[rng.below(Act.all.size)]
    perform(if rng.below(2) == 0 { first } else { second }, act)
    perform(alone, act)
    expect first.screen() == alone.screen() and second.screen() == alone.screen()
  }

  first.reload()
  expect first.screen() == alone.screen()
}

test "trying a friend's link doesn't lose the game that was left partway" {
  tab = open_attic()
  step(tab, 6)
  address(tab, rao)
  tab.visit("/?evening=attic&seed=2")
  step(tab)
  tab.visit(attic)
  expect tab.count(css(".beat")) == 6 and patience(tab) == ["Patience 8", "Patience 7"]
}

test "a player who won't give up their game is taken back to it" {
  tab = open_attic()
  step(tab, 3)
  tab.click("All evenings")
  tab.click("Restart The Attic Clearance")
  expect tab.is_focused("Resume it")
  if each(true, false) { tab.click("Resume it") } else { tab.press("escape") }
  step(tab)
  expect tab.address() == attic and tab.count(css(".beat")) == 4
  tab.back()
  expect tab.is_visible("Resume The Attic Clearance")
}

test "Back leaves the question unanswered, and the game as it was" {
  tab = open_attic()
  step(tab, 3)
  tab.click("All evenings")
  tab.click("Restart The Attic Clearance")
  tab.back()
  wait(1s)
  tab.click("Resume The Attic Clearance")
  expect tab.count(css(".beat")) == 3
}

test "a game that's given up in another tab stops, and can still be chosen instead" {
  first = open_attic()
  first.click("Play")
  second = open_tab("/?evening=attic&seed=2")
  second.click("Give it up")
  step(second)
  expect second.count(css(".beat")) == 1
  wait(1m)
  first.click("Give it up")
  second.click("Resume it")
  expect second.address() == attic and narration(second) == "Professor Rao: tie tweak."
}

test "a game can be given up for another when nothing can be saved" {
  tab = open_attic()
  step(tab, 3)
  tab.visit("/?evening=attic&seed=2")
  tab.set_storage_full(true)
  tab.click("Give it up")
  step(tab, 2)
  expect tab.count(css(".beat")) == 2
}

// The field that ends a save of these moves with seed 1.
fn digests_field(programme: Programme, moves: Str) -> Text {
  var game = season.begin(programme, 1)
  for saved in json.decode<List<SavedMove>>(moves) { game.play(saved.move()) }
  `,"digests":` + json.encode(game.progress.digests) + "}"
}

// The evening is the one in deals.tests.
test "a save of the masked ball opens with the same gestures, answers and theory" {
  tab = open_muted("/")
  four_turns = `"advance","advance","advance","advance",`
  round = [1, 2, 0].map(seat => four_turns + `{"address":` + "{seat}" + `},`).join("")
  moves = "[" + round + round + `"next_lot",` + round + `"advance"]`
  theory = `{"style":"disguised","order":{"first":"c","second":"b","third":"d","spare":"a"}}`
  progress = `{"seed":1,"moves":`
    + moves
    + `,"theories":[[0,`
    + theory
    + `]],"is_over":false`
    + digests_field(:masque, moves)
  tab.store(:local, season_key, `{"latest":[["masque",` + progress + `]],"best":[]}`)
  tab.reload()
  tab.click("Resume The Masked Ball")

  expect tab.is_visible("Practice lot 2 of 5")
  expect patience(tab) == ["Patience 11", "Patience 11", "Patience 11"]
  expect gestures(tab, 0) == ["watch check", "hat tip", "ear scratch", "cough"]
  expect gestures(tab, 1) == ["nose rub", "yawn", "glasses fold", "yawn"]
  expect gestures(tab, 2) == ["hat tip", "glasses fold", "cough", "nose rub", "cough"]
  expect tab.texts(notebook(1, ".beat")) == ["bid", "", "", "", "no", "", "", "", "", "no", "", ""]
  expect tab.texts(notebook(0, ".lot:last-child .beat i")) == ["bid", "", "", "mask"]
  expect tab.count(css(".clash")) == 0
}

test "saved moves that the rules forbid are passed over" {
  tab = open_tab("/")
  moves = `["open_sale","advance",{"address":9},{"address":1},{"address":1},"next_lot"]`
  progress = `{"seed":1,"moves":` + moves + digests_field(:attic, moves)
  tab.store(:local, season_key, `{"latest":[["attic",` + progress + "]]}")
  tab.visit(attic)
  expect tab.is_visible("Practice lot 1 of 5") and patience(tab) == ["Patience 8", "Patience 7"]
}

test "the game goes on when its save is damaged, or can't be written" {
  tab = open_tab("/")
  tab.store(:local, season_key, "not json")
  tab.visit(attic)
  tab.set_storage_full(true)
  step(tab, 2)
  expect narration(tab) == "Colonel Bagshot: ear scratch."
}

// Finishes the attic with seed 4 for £310, and gives up a new game to get back to that one.
fn open_finished_game_again() -> BrowserTab {
  tab = open_at_sale("attic", 4)

  // This moves the test to Chromium. The simulated browser takes Back as a no to the very question
  // that it brings up.
  tab.set_reduced_motion(true)
  sell_lots(tab, [[9, 14, 15, 16], [10, 13, 14, 15], [9, 10, 11, 14]])
  tab.click("Again, with new secrets")
  step(tab)
  tab.back()
  tab.click("Give it up")
  tab
}

test "a finished game can be played again from its start, and its best fee stays" {
  set_time_limit(120s)
  tab = open_finished_game_again()
  expect tab.address() == "/?evening=attic&seed=4" and tab.count(css(".beat")) == 0
  expect tab.texts(css(".seat h2")) == ["Dr. Okoye", "Mr. Pym"]
  expect patience(tab) == ["Patience 8", "Patience 8"]
  tab.click("All evenings")
  expect tab.texts(css(".best-fee")) == ["Best fee £310"]
}

test "a damaged save hides every game and best result, without a word" {
  set_time_limit(120s)
  tab = open_finished_game_again()
  tab.visit("/")
  saved = tab.stored(:local, season_key) else panic("nothing was saved")
  tab.store(:local, season_key, saved[..saved.size - 5])
  tab.reload()
  expect tab.texts(css(".ticket button")) == ["Begin"; 5]
  expect tab.screen() == open_muted("/", browser: "new").screen()
}

test "sound can be turned off, and stays off" {
  tab = open_tab(attic)
  expect tab.attribute("Sound", "aria-pressed") == "true"
  step(tab)
  tab.click("Sound")
  tab.reload()
  expect tab.attribute("Sound", "aria-pressed") == "false"
}
