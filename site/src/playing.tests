// What the page tests share.
import test_tabs { BrowserTab, css, open_blank_tab, wait }

// Two collectors take turns on this evening, and these are their secrets and first practice lots.
// - Professor Rao goes first, and bids with the gesture right after a glasses fold:
//   tie, glasses, GLASSES, TIE, nose, nose, yawn, tie.
// - Colonel Bagshot bids with the second gesture after an ear scratch:
//   ear, hat, EAR, cough, WATCH, watch, ear, cough.
// If the sale is opened after that lot, Rao goes first in two lots and Bagshot in the last.
// - Bagshot bids with gestures 4 and 7, then 6 and 8, and then 3 and 6.
// - Rao bids with gestures 7 and 8, then 6 and 8, and then 2, 5 and 6.
pub const attic = "/?evening=attic&seed=1"

pub const bagshot = 0
pub const rao = 1

pub const season_key = "was-that-a-bid.season"
pub const settings_key = "was-that-a-bid.settings"
pub const muted = `{"is_muted":true}`

// The simulated browser can't make sounds, and the real one is far slower, so most tests are muted.
pub fn open_muted(link: Str, browser: Str = "tab") -> BrowserTab {
  tab = open_blank_tab(browser: browser)
  tab.store(:local, settings_key, muted)
  tab.visit(link)
  tab
}

pub fn open_attic() -> BrowserTab { open_muted(attic) }

// This goes by the key, which leaves the pointer, the focus and the scroll as they were. The Step
// button plays whole evenings in answers.tests.
pub fn step(tab: BrowserTab, times: Int = 1) {
  for _ in 0..times { tab.press("s") }
}

pub fn finish_lot(tab: BrowserTab) {
  while not tab.is_disabled("Step") { step(tab) }
}

pub fn address_button(seat: Int) -> Text { css(".seat:nth-child({seat + 1}) .address") }

pub fn address(tab: BrowserTab, seat: Int) { tab.click(address_button(seat)) }

pub fn excuse_button(seat: Int) -> Text { css(".seat:nth-child({seat + 1}) .excuse") }

// Excuses a collector who's unsolved and has patience left, so that the page asks first.
pub fn excuse(tab: BrowserTab, seat: Int) {
  tab.click(excuse_button(seat))
  tab.click(css("dialog button", text: "Excuse"))
}

// Opens this game at the start of its second practice lot, with nothing asked.
pub fn open_second_lot(evening: Str, seed: Int) -> BrowserTab {
  tab = open_muted("/?evening={evening}&seed={seed}")
  finish_lot(tab)
  tab.click("Next lot")
  tab
}

pub fn narration(tab: BrowserTab) -> Text { tab.texts(css(".desk [role=status]")).join("") }

pub fn patience(tab: BrowserTab) -> List<Text> { tab.texts(css(".patience .left")) }

pub fn notebook(seat: Int, part: Str) -> Text { css(".notebook:nth-child({seat + 1}) {part}") }

// The gestures in a collector's timeline, read from their symbols.
pub fn gestures(tab: BrowserTab, seat: Int, within: Str = "") -> List<Text> {
  beat = "{within} .lot:last-child .beat"
  List.filled_by(tab.count(notebook(seat, beat)), at => {
    tab.attribute(notebook(seat, "{beat}:nth-child({at + 1}) .symbol"), "aria-label")
      else panic("no label")
  })
}

pub fn choose_style(tab: BrowserTab, seat: Int, place: Int) {
  tab.click(notebook(seat, ".styles button:nth-child({place})"))
}

pub fn choose_role(tab: BrowserTab, seat: Int, label: Str) {
  tab.click(notebook(seat, "[aria-label='{label}']"))
}

// Opens the sale while there's more to learn, so that the page asks first.
pub fn open_sale(tab: BrowserTab) {
  tab.click("Open the sale")
  tab.click("Open it")
}

pub fn skip_to_sale(tab: BrowserTab) {
  finish_lot(tab)
  open_sale(tab)
}

// Opens this game at the start of its sale, after one practice lot with nothing asked.
pub fn open_at_sale(evening: Str, seed: Int) -> BrowserTab {
  tab = open_muted("/?evening={evening}&seed={seed}")
  skip_to_sale(tab)
  tab
}

// Steps through a lot of the sale to its hammer, and calls whoever moves at each of these turns.
pub fn sell_lot(tab: BrowserTab, turns: [Int]) {
  for turn in 1..=8 * tab.count(css(".seat")) + 3 {
    step(tab)
    if turns.has(turn) { tab.click(css(".moving .address")) }
  }
}

// The turns of the attic's three lots at which a bid stands.
pub const every_bid: List<List<Int>> = [[8, 13, 14, 15], [11, 12, 15, 16], [4, 5, 10, 11, 12]]

pub fn sell_lots(tab: BrowserTab, lots: [List<Int>]) {
  for at, turns in lots {
    sell_lot(tab, turns)
    tab.click(if at == 2 { "See the results" } else { "Next lot" })
  }
}

pub fn price(tab: BrowserTab) -> Text { tab.texts(css(".price")).join("") }

// Presses Play, and calls whoever moves at each of these turns. It returns with the room running,
// just after the turn `until`, unless the hammer comes first.
pub fn run_lot(tab: BrowserTab, turns: [Int], until: Int = 27) {
  tab.click("Play")
  wait(100ms)
  for turn in 1..=until {
    if turn > 1 { wait(2200ms) }
    if turns.has(turn) { tab.click(css(".moving .address")) }
  }
}
