// What a link opens.
import json
import random { Rng }
import test_tabs { BrowserTab, css, wait }
import ./playing { open_muted, season_key, step }
import ./season { Season }
import ./cast

with test_tabs

const message = "That link is damaged, so it can't deal the same game."

fn seated(tab: BrowserTab) -> List<Text> { tab.texts(css(".seat h2")) }

fn is_refused(tab: BrowserTab) -> Bool {
  tab.texts(css(".foyer [role=alert]")) == [message] and tab.count(css(".seat, dialog[open]")) == 0
}

test "a damaged seed opens the foyer, says so, and leaves the game that's under way" {
  tab = open_muted("/?evening=attic&seed=12")
  expect seated(tab) == ["Lady Marsh", "Mr. Pym"]
  step(tab, 5)
  (played, saved) = (tab.screen(), tab.stored(:local, season_key))
  tab.visit("/?evening=attic&seed={each("12.", "12)", "-3", "-4", "4294967296", "")}")
  wait(10s)
  expect is_refused(tab) and tab.stored(:local, season_key) == saved
  tab.click("Resume The Attic Clearance")
  expect tab.screen() == played and tab.count(css(".beat")) == 5
  tab.click("All evenings")
  expect tab.count(css(".ticket")) == 5 and not tab.is_visible(message)
}

test "a link to an unknown evening is damaged" {
  tab = open_muted(each("/?evening=lunch&seed=2", "/?evening=&seed=5", "/?evening=Attic&seed=5"))
  expect is_refused(tab) and tab.count(css(".ticket")) == 5
}

test "a link that names no evening opens the foyer, with no message" {
  tab = open_muted(each("/nowhere", "/?seed=5"))
  expect tab.count(css(".ticket")) == 5 and not tab.is_visible(message)
  expect tab.title() == "Was That a Bid"
}

test "a link still deals its game with something else added to it" {
  tab = open_muted("/?evening=attic&seed=12&from=chat")
  expect seated(tab) == ["Lady Marsh", "Mr. Pym"]
  expect tab.title() == "The Attic Clearance · Was That a Bid"
}

test "a seed may have zeros in front, and a link with none deals seed 1" {
  expect seated(open_muted("/?evening=attic&seed=012")) == ["Lady Marsh", "Mr. Pym"]
  expect seated(open_muted("/?evening=attic")) == ["Colonel Bagshot", "Professor Rao"]
}

// What a link may pick up as it's passed on, as it's written in a URL.
const strays: List<Text> = [".", ",", ")", "'", "!", "x", "e", "_", "/", "%20", "%0A", "%E2%80%A6"]

fn with_stray(text: Str, edit rng: Rng) -> Text {
  at = if rng.below(2) == 0 { text.size } else { rng.below(text.size) }
  "{text[..at]}{strays[rng.below(strays.size)]}{text[at..]}"
}

// Opens the link in a browser with no saves, and gives the game that a step then saves.
fn dealt(tab: BrowserTab, evening: Str, seed: Str) -> (Programme, u32)? {
  tab.store(:local, season_key, none)
  tab.visit("/?seed={seed}&evening={evening}")
  if is_refused(tab) {
    expect tab.stored(:local, season_key) is none
    return none
  }

  step(tab)
  saved = json.decode<Season>(tab.stored(:local, season_key) else panic("nothing was saved"))
  programme = saved.latest.keys()[0]
  progress = saved.latest[programme]
  expect seated(tab) == cast.invite(programme, progress.seed).map(it => Text(it.title))
  (programme, progress.seed)
}

test "a link deals the game of its own evening and seed, or says that it can't" {
  set_time_limit(2m)
  programme = each(Programme.all)
  var rng = random.new(Int(programme))
  tab = open_muted("/")
  for seed in [0, rng.below(1_000_000), rng.below(1 << 32), (1 << 32) - 1] {
    expect dealt(tab, programme.name, "0".repeat(rng.below(25)) + "{seed}")
      == (programme, u32(seed))
    expect dealt(tab, programme.name, with_stray("{seed}", edit rng)) is none
    expect dealt(tab, with_stray(programme.name, edit rng), "{seed}") is none

    // Each of these would wrap round to the seed.
    for other in [i128(seed) - (1 << 32), i128(seed) + (1 << 32), i128(seed) + (1 << 64)] {
      expect dealt(tab, programme.name, "{other}") is none
    }
  }
}
