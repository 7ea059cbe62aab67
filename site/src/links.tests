// What a link opens.
import test_tabs { BrowserTab, css, role, wait }
import ./playing { open_muted, season_key, step }

with test_tabs

const message = "That link is damaged, so it can't deal the same game."

fn seated(tab: BrowserTab) -> List<Text> { tab.texts(css(".seat h2")) }

fn is_refused(tab: BrowserTab) -> Bool {
  tab.texts(css(".foyer [role=alert]")) == [message] and tab.count(css(".seat, dialog[open]")) == 0
}

test "a damaged seed opens the foyer, says so, and leaves the game that's under way" {
  tab = open_muted("/?evening=attic&seed=12")
  expect seated(tab) == ["Lady Marsh", "Mr. Pym"]
  step(tab, 5)
  (played, saved) = (tab.screen(), tab.stored(:local, season_key))
  tab.visit("/?evening=attic&seed={each("12.", "12)", "-3", "4294967296", "")}")
  wait(10s)
  expect is_refused(tab) and tab.stored(:local, season_key) == saved
  tab.click("Resume The Attic Clearance")
  expect tab.screen() == played and tab.count(css(".beat")) == 5
  tab.click("All evenings")
  expect tab.count(css(".ticket")) == 5 and not tab.is_visible(message)
}

test "a seed may have zeros in front, and a link with none deals seed 1" {
  expect seated(open_muted("/?evening=attic&seed=012")) == ["Lady Marsh", "Mr. Pym"]
  expect seated(open_muted("/?evening=attic")) == ["Colonel Bagshot", "Professor Rao"]
}
