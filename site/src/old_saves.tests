// What the page does with a save that's out of date.
import test_tabs { BrowserTab, css, role }
import ./playing { open_muted, patience, season_key }

with test_tabs

const message = "This game was saved by an earlier version, and can't be resumed."
const ball = "/?evening=masque&seed=5"

fn turns(count: Size) -> Text { `"advance",`.repeat(count) }

// A browser with the text that was saved before saves had digests. The attic is finished, and won a
// gavel. The ball is ten gestures in, with a question and a theory.
fn open_old_browser() -> BrowserTab {
  sale = (turns(19) + `"next_lot",`).repeat(2) + turns(19) + `"next_lot"`
  attic =
    `{"seed":3,"moves":[` + turns(16) + `"open_sale",` + sale + `],"theories":[],"is_over":true}`
  theory = `{"style":"armed","order":{"first":"a","second":"b","third":"c","spare":"d"}}`
  masque = `{"seed":5,"moves":[`
    + turns(10)
    + `{"address":0}],"theories":[[1,`
    + theory
    + `]],"is_over":false}`
  season = `{"latest":[["attic",` + attic + `],["masque",` + masque + `]],"best":[["attic",1]]}`
  tab = open_muted("/")
  tab.store(:local, season_key, season)
  tab.reload()
  tab
}

fn is_asking(tab: BrowserTab) -> Bool { tab.is_visible(role(:heading, message)) }

fn shows_nothing_played(tab: BrowserTab) -> Bool {
  tab.count(css(".beat, .latest, .sentence")) == 0
}

test "an unfinished game from an earlier version isn't shown, and is kept until the player says yes" {
  tab = open_old_browser()
  saved = tab.stored(:local, season_key)
  expect tab.is_visible(role(:img, "1 of 3 gavels"))
  tab.click("Resume The Masked Ball")
  expect is_asking(tab) and shows_nothing_played(tab)
  tab.press("s")
  if each(true, false) { tab.click("Not now") } else { tab.press("escape") }
  expect tab.address() == "/" and tab.stored(:local, season_key) == saved

  tab.visit(ball)
  expect is_asking(tab) and shows_nothing_played(tab)
  tab.click("Start it again")
  for _ in 0..2 {
    expect tab.address() == ball and tab.is_visible("Practice lot 1 of 5")
    expect not is_asking(tab) and shows_nothing_played(tab)
    expect patience(tab) == ["Patience 14", "Patience 14", "Patience 14"]
    tab.reload()
  }
}
