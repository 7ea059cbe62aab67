// What each earlier version saved, and what becomes of it today. out_of_date.tests has what the
// page does about a game that it can't resume.
//
// The files in old_saves/ hold what those versions wrote, with only spaces and line breaks added.
// Never edit one to make a test pass, or make one with today's code.
import test_tabs { BrowserTab, css, open_blank_tab, open_tab, role, wait }
import ./playing {
  choose_style, excuse, gestures, muted, notebook, open_sale, patience, season_key, settings_key,
  step,
}

with test_tabs

// Each version is named for what the next one added.
pub type Version = before_digests | before_fees | before_excuses | before_backups

// A game that's out of date is asked about if it's unfinished, and otherwise replaced.
type Fate = resumed | asked_about | replaced

const games: List<(Version, Text, Int, Fate)> = [
  (:before_digests, "attic", 3, :replaced),  // Finished, for one gavel.
  (:before_digests, "masque", 5, :asked_about),  // Ten gestures in, with a question and a theory.
  (:before_fees, "masque", 5, :resumed),  // The same, but in its second practice lot.
  (:before_fees, "manor", 1, :asked_about),  // Ten gestures into the sale, with a call.
  (:before_excuses, "attic", 1, :resumed),  // Three gavels and £350, with the first lot nonstop.
  (:before_excuses, "masque", 5, :resumed),  // Played as it was before fees.
  (:before_excuses, "manor", 1, :resumed),  // Played as it was before fees.
  (:before_backups, "attic", 4, :resumed),  // Three gavels and £310.
  (:before_backups, "masque", 5, :resumed),  // Played as it was before fees.
  (:before_backups, "museum", 9, :resumed),  // Twelve gestures into the sale, after an excuse.
]

const saved_before_digests: Str = embed "old_saves/before_digests.json"
const saved_before_fees: Str = embed "old_saves/before_fees.json"
const saved_before_excuses: Str = embed "old_saves/before_excuses.json"
const saved_before_backups: Str = embed "old_saves/before_backups.json"

table saved_by(version: Version) -> Str {
  :before_digests => saved_before_digests
  :before_fees    => saved_before_fees
  :before_excuses => saved_before_excuses
  :before_backups => saved_before_backups
}

// Opens the foyer in a browser that has what this version saved.
pub fn open_saved(version: Version, settings: Str = muted) -> BrowserTab {
  tab = open_blank_tab()
  tab.store(:local, settings_key, settings)
  tab.store(:local, season_key, saved_by(version).replace(" ", "").replace("\n", ""))
  tab.visit("/")
  tab
}

// Every version has a game of the masked ball with this seed.
pub const ball = "/?evening=masque&seed=5"

pub fn is_asking(tab: BrowserTab) -> Bool {
  tab.is_visible(role(:heading, "This game was saved by an earlier version, and can't be resumed."))
}

pub fn shows_nothing_played(tab: BrowserTab) -> Bool {
  tab.count(css(".beat, .latest, .sentence")) == 0
}

test "each game that an earlier version saved is resumed, asked about or replaced" {
  (version, evening, seed, fate) = each(games)
  tab = open_saved(version)
  tab.visit("/?evening={evening}&seed={seed}")
  expect is_asking(tab) == (fate == :asked_about)
  expect shows_nothing_played(tab) == (fate != :resumed)
}

test "a finished game from an earlier version is replaced without asking, and its result is kept" {
  tab = open_saved(:before_digests)
  tab.visit("/?evening=attic&seed={each(3, 4)}")
  expect tab.is_visible("Practice lot 1 of 5") and shows_nothing_played(tab)
  expect tab.count(role(:dialog)) == 0
  step(tab, 2)
  tab.reload()
  expect tab.count(css(".beat")) == 2
  tab.click("All evenings")
  expect tab.is_visible(role(:img, "1 of 3 gavels")) and tab.is_visible("Resume The Masked Ball")
}

test "a game in practice from before there were fees is resumed whole" {
  tab = open_saved(:before_fees)
  expect tab.is_visible(role(:img, "3 of 3 gavels")) and tab.count(css(".best-fee")) == 0
  tab.click("Resume The Masked Ball")
  expect not is_asking(tab) and tab.is_visible("Practice lot 2 of 5")
  expect tab.count(css(".beat")) == 34
  expect gestures(tab, 0) == ["cough", "watch check", "ear scratch"]
  expect tab.texts(notebook(0, ".beat b")) == ["bid"]
  expect patience(tab) == ["Patience 13", "Patience 14", "Patience 14"]
  expect tab.texts(css(".sentence"))
    == ["Arms with a glasses fold, then bids with the next tie tweak."]

  open_sale(tab)
  expect tab.texts(css(".reserve, .leader")) == ["Reserve £250 not met", "Nobody leads"]
  step(tab, 27)
  expect tab.count(css(".sale .missed")) is 6 | 7
}

test "a sale from before there were fees is out of date" {
  tab = open_saved(:before_fees)
  tab.click("Resume The Manor House")
  expect is_asking(tab) and shows_nothing_played(tab)
}

test "games from before there were excuses come back whole, with the best results" {
  tab = open_saved(:before_excuses)
  tab.visit("/?evening=attic&seed=1")
  expect tab.count(role(:dialog)) == 0
  expect tab.texts(css(".results dd")) == ["13 of 13", "0", "£1,650", "£350"]

  tab.visit("/?evening=manor&seed=1")
  expect tab.count(role(:dialog)) == 0 and tab.texts(css(".desk h2")) == ["Lot 1 of 3 at £100"]
  expect tab.texts(notebook(0, ".sale .beat")) == ["", "", "", "missed", "wrong"]

  tab.visit(ball)
  expect tab.count(role(:dialog)) == 0 and tab.is_visible("Practice lot 2 of 5")
  expect tab.count(css(".beat")) == 34 and tab.count(css(".sentence")) == 1
  expect patience(tab) == ["Patience 13", "Patience 14", "Patience 14"]
  excuse(tab, 0)
  tab.reload()
  expect tab.texts(css(".away h2")) == ["Colonel Bagshot"] and tab.count(css(".beat")) == 34

  tab.click("All evenings")
  expect tab.is_visible(role(:img, "3 of 3 gavels"))
  expect tab.texts(css(".best-fee")) == ["Best fee £350"]
}

test "games from before there were backups come back whole, with the best results and settings" {
  tab = open_saved(:before_backups, settings: `{"pace":"brisk","is_muted":true}`)
  for _ in 0..2 {
    tab.visit("/?evening=attic&seed=4")
    wait(1s)
    expect tab.count(role(:dialog)) == 0
    expect tab.texts(css(".results dd")) == ["12 of 12", "0", "£1,500", "£310"]

    tab.click("All evenings")
    expect tab.is_visible(role(:img, "3 of 3 gavels"))
    expect tab.texts(css(".best-fee")) == ["Best fee £310"]

    tab.click("Resume The Masked Ball")
    expect tab.count(role(:dialog)) == 0 and tab.is_visible("Practice lot 2 of 5")
    expect tab.count(css(".beat")) == 34 and tab.count(css(".sentence")) == 1
    expect patience(tab) == ["Patience 13", "Patience 14", "Patience 14"]
    expect tab.is_visible("Pace: Brisk") and tab.attribute("Sound", "aria-pressed") == "false"

    // This saves, so the second time round comes after a save by this version.
    choose_style(tab, 0, 1)
    choose_style(tab, 0, 1)

    tab.visit("/?evening=museum&seed=9")
    expect tab.count(role(:dialog)) == 0 and tab.count(css(".sale .beat")) == 12
    expect tab.texts(css(".sale .beat b")) == ["caught", "missed", "missed"]
  }

  second = open_tab(tab.address())
  step(tab, 2)
  expect second.count(css(".sale .beat")) == 14 and second.screen() == tab.screen()
}
