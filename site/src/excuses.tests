// Excusing a collector from practice.
import test_tabs { BrowserTab, css, open_tab, role, wait }
import ./cast
import ./playing {
  address, address_button, choose_style, excuse, excuse_button, finish_lot, gestures, narration,
  notebook, open_attic, open_muted, open_sale, open_second_lot, patience, season_key, step,
}
import ./rules/evening { Evening }
import ./rules/signals { Habit }

with test_tabs

// The seats at the museum with seed 9, and in the attic with seed 4.
const marsh = 0
const colonel = 1
const okoye = 0
const pym = 1

fn excused(tab: BrowserTab) -> List<Text> { tab.texts(css(".seat:has(.sign) h2")) }

fn row_count(tab: BrowserTab, seat: Int) -> Int { tab.count(notebook(seat, ".lot")) }

// Steps to the end of the lot, and returns what was said of each turn.
fn rest_of_lot(tab: BrowserTab) -> List<Text> {
  var lines = List<Text>()
  while not tab.is_disabled("Step") {
    step(tab)
    lines.push(narration(tab))
  }

  lines
}

fn open_without_colonel() -> BrowserTab {
  tab = open_second_lot("museum", 9)
  step(tab, 7)
  excuse(tab, colonel)
  tab
}

test "an unsolved collector is excused only after a yes, and then can't be asked" {
  tab = open_second_lot("museum", 9)
  step(tab, 7)
  (screen, saved) = (tab.screen(), tab.stored(:local, season_key))
  tab.click("Excuse Colonel Bagshot")
  expect tab.has_text(css("dialog"), "64 signals still fit")
  expect tab.texts(css("dialog button")) == ["Keep them", "Excuse"]
  tab.click("Keep them")
  expect tab.screen() == screen and tab.stored(:local, season_key) == saved

  excuse(tab, colonel)
  expect excused(tab) == ["Colonel Bagshot"] and tab.texts(css(".sign")) == ["Excused"]
  expect tab.texts(css(".latest")) == ["nose rub", "tie tweak"] and tab.count(css(".moving")) == 0
  expect tab.is_disabled(address_button(colonel)) and tab.is_disabled(excuse_button(colonel))
  tab.click(css(".away .portrait"))
  tab.press("2")
  tab.click(excuse_button(colonel))
  expect tab.count(css(".speech, .beat b, dialog")) == 0
  expect patience(tab) == ["Patience 14", "Patience 14", "Patience 14"]
  expect gestures(tab, colonel) == ["watch check", "ear scratch", "watch check"]
}

const without_colonel: List<Text> = [
  "Mr. Pym: cough.", "Lady Marsh: glasses fold.", "Mr. Pym: nose rub.", "Lady Marsh: nose rub.",
  "Mr. Pym: yawn.", "Lady Marsh: glasses fold.", "Mr. Pym: nose rub.", "Lady Marsh: hat tip.",
  "Lady Marsh: nose rub.", "Mr. Pym: tie tweak.", "Lady Marsh: nose rub.",
  "Mr. Pym: yawn. That ends the lot.",
]

fn expect_same_after_reload(tab: BrowserTab, second: BrowserTab) {
  screen = tab.screen()
  tab.reload()
  expect tab.screen() == screen and second.screen() == screen
}

test "an excused collector's turns take no Steps, and a reload or a second tab shows the same" {
  set_time_limit(120s)
  tab = open_second_lot("museum", 9)
  second = open_tab(tab.address())
  step(tab, 7)
  excuse(tab, colonel)
  expect_same_after_reload(tab, second)
  expect rest_of_lot(tab) == without_colonel
  expect_same_after_reload(tab, second)
  tab.click("Next lot")
  expect rest_of_lot(tab).size == 16 and [0, 1, 2].map(seat => row_count(tab, seat)) == [3, 2, 3]
  expect gestures(tab, colonel) == ["watch check", "ear scratch", "watch check"]
  expect_same_after_reload(tab, second)
}

test "by Play, the others' gestures come one to a beat" {
  tab = open_without_colonel()
  tab.click("Play")
  wait(100ms)
  for line in without_colonel {
    expect narration(tab) == line
    wait(2200ms)
  }

  expect tab.is_disabled("Play")
}

// Asks about these gestures of Dr. Okoye's first lot, and goes on to the second.
fn open_after_asking_okoye(asked: [Int]) -> BrowserTab {
  tab = open_muted("/?evening=attic&seed=4")
  for _ in 0..16 {
    step(tab)
    if asked.has(gestures(tab, okoye).size) { address(tab, okoye) }
  }

  tab.click("Next lot")
  tab
}

test "a solved collector is excused at once, and their theory can still be edited" {
  tab = open_after_asking_okoye([1, 3, 5, 8])
  expect tab.texts(css(".fitting")) == ["Just 1 signal fits", "12 signals fit"]
  tab.click("Excuse Dr. Okoye")
  expect excused(tab) == ["Dr. Okoye"] and patience(tab) == ["Patience 4", "Patience 8"]
  names = ["nose rub", "tie tweak", "cough", "tie tweak", "cough", "yawn", "cough"]
  expect rest_of_lot(tab)
    == names.map(name => "Mr. Pym: {name}.") + ["Mr. Pym: nose rub. That ends the lot."]
  choose_style(tab, okoye, 1)
  expect tab.count(notebook(okoye, ".lot:first-child .beat i")) == 8
}

test "a collector who's out of patience is excused at once, though unsolved" {
  tab = open_after_asking_okoye([1, 2, 3, 4, 8])
  expect patience(tab)[okoye] == "Patience 0"
    and tab.texts(css(".fitting"))[okoye] == "2 signals fit"
  tab.click("Excuse Dr. Okoye")
  expect excused(tab) == ["Dr. Okoye"]
}

test "with everyone excused practice is over, and everyone is back for the sale" {
  set_time_limit(120s)
  tab = open_after_asking_okoye([1, 3, 5, 8])
  tab.click("Excuse Dr. Okoye")
  finish_lot(tab)
  tab.click("Next lot")
  tab.click("Play")
  wait(2 * 2200ms + 100ms)
  tab.click("Excuse Mr. Pym")
  wait(1m)
  tab.click("Excuse")
  expect narration(tab) == "Everyone is excused. That ends the lot."
  for button in ["Play", "Step", "Next lot"] {
    expect tab.is_disabled(button)
    tab.click(button)
  }

  tab.press("n")
  wait(1m)
  expect tab.is_visible("Practice lot 3 of 5") and gestures(tab, pym).size == 3
  expect tab.texts(css(".fitting"))[pym] == "12 signals fit"
  tab.click("Open the sale")
  expect tab.count(css(".excuse, .away, .sign")) == 0
  expect tab.texts(css(".tip")) == ["Tip £40", "Tip £80"]

  secrets = Evening(:attic, 4).bidders.map(bidder => bidder.secret.rule())
  for lot in 1..=3 {
    for _ in 0..19 {
      step(tab)
      for seat, collector in cast.invite(:attic, 4) {
        names = sale_gestures(tab, seat)
        habits =
          names.filter_map(name => Habit.all.first_where(it => collector.gesture(it).label == name))
        if secrets[seat].stands(habits) { address(tab, seat) }
      }
    }

    expect [okoye, pym].map(seat => sale_gestures(tab, seat).size) == [8, 8]
    tab.click(if lot == 3 { "See the results" } else { "Next lot" })
  }

  expect tab.is_visible(role(:img, "3 of 3 gavels"))
  expect tab.texts(css(".ledger li")) == ["Dr. Okoye: £40 tip", "Mr. Pym: £80 tip"]
}

fn sale_gestures(tab: BrowserTab, seat: Int) -> List<Text> { gestures(tab, seat, within: ".sale") }

test "a lot ends with the last gesture of those who remain, and the sale still warns about them" {
  tab = open_second_lot("museum", 9)
  step(tab, 22)
  excuse(tab, marsh)
  expect rest_of_lot(tab) == ["Mr. Pym: yawn. That ends the lot."]
  tab.click("Open the sale")
  expect tab.is_visible(role(:heading, "Open the sale already?"))
}

test "nobody is excused partway through their first lot, and the page says why" {
  tab = open_attic()
  step(tab, 14)
  expect tab.is_disabled("Excuse Professor Rao")
  tab.click("Excuse Professor Rao")
  expect tab.has_text(css(".toasts"), "Professor Rao has to finish the first lot")
  expect excused(tab) == [] and tab.count(css("dialog")) == 0
  step(tab)
  expect tab.is_disabled("Excuse Colonel Bagshot")
  excuse(tab, 1)
  expect tab.is_disabled("Open the sale")
  expect rest_of_lot(tab) == ["Colonel Bagshot: cough. That ends the lot."]
}

test "a yes does nothing if another tab has excused them, or opened the sale, in the meantime" {
  first = open_second_lot("attic", 4)
  second = open_tab(first.address())
  first.click("Excuse Mr. Pym")
  if each(true, false) { excuse(second, pym) } else { open_sale(second) }

  saved = first.stored(:local, season_key)
  first.click("Excuse")
  expect first.stored(:local, season_key) == saved and first.screen() == second.screen()
}

test "the keyboard can excuse a collector, and keeps its place" {
  tab = open_second_lot("attic", 4)
  tab.focus(address_button(pym))
  tab.press("tab")
  expect tab.is_focused(role(:button, "Excuse Mr. Pym"))
  tab.press("enter")
  expect tab.is_focused("Keep them")
  tab.press("tab")
  tab.press("enter")
  expect excused(tab) == ["Mr. Pym"] and tab.is_focused(excuse_button(pym))
}
