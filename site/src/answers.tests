// No claim says what a view draws. So these tests play whole evenings knowing only what's on the
// screen, and hold each collector to the sentence that the results give for them. They use nothing
// from rules/.
import test_tabs { BrowserTab, css }
import ./playing { address, gestures, narration, notebook, open_muted, open_sale, step }

with test_tabs

const gesture_names: List<Text> = [
  "nose rub", "ear scratch", "cough", "glasses fold", "hat tip", "watch check", "tie tweak", "yawn",
]

// Which of one lot's gestures are bids, as a player would work it out from the sentence.
fn bids_by(sentence: Str, made: [Text]) -> List<Bool> {
  named = gesture_names
    .filter(name => sentence.contains(name))
    .sorted_by(name => sentence.find_bytes(name) else 0)

  // This says whether they're armed, masked or past a decoy.
  var is_set = false, bids = List<Bool>()
  for at, gesture in made {
    if sentence.starts_with("Arms with") {
      bids.push(is_set and gesture == named[1])
      if named.has(gesture) { is_set = gesture == named[0] }
    } else if sentence.contains("while masked") {
      bids.push(gesture == named[if is_set { 1 } else { 0 }])
      if gesture == named[2] { is_set = not is_set }
    } else if sentence.starts_with("Bids with every second") {
      bids.push(is_set and gesture == named[0])
      if gesture == named[0] { is_set = not is_set }
    } else if sentence.contains("except right after") {
      bids.push(gesture == named[0] and made.get(at - 1) != named[1])
    } else if sentence.starts_with("Bids with the gesture right after") {
      bids.push(made.get(at - 1) == named[0])
    } else if sentence.starts_with("Bids with the second gesture after") {
      bids.push(made.get(at - 2) == named[0])
    } else {
      expect sentence == "Bids with every {named[0]}."
      bids.push(gesture == named[0])
    }
  }

  bids
}

// What the player saw of one collector in one lot. A reply is none where they weren't spoken to.
data Seen { made: List<Text> = [], replies: List<Bool?> = [], tags: List<Text> = [] }

fn in_seat(seat: Int, part: Str) -> Text { css(".seat:nth-child({seat + 1}) {part}") }

// Steps through a lot's gestures, and speaks to each collector about every third of theirs.
// `row` picks out this lot in a notebook.
fn watch_lot(tab: BrowserTab, row: Str, first_spoken_to: Int) -> List<Seen> {
  titles = tab.texts(css(".seat h2"))
  var seen = List.filled(titles.size, Seen {})
  for _ in 0..8 * titles.size {
    tab.click("Step")
    line = narration(tab)
    seat = titles.find_where(title => line.starts_with(title)) else panic("nobody moved")
    gesture = gesture_names.first_where(name => line.contains(": {name}.")) else panic("no gesture")
    expect tab.count(in_seat(seat, ".figure.doing-{gesture.cut(' ').0}")) == 1
    expect tab.texts(in_seat(seat, ".latest")) == [gesture]

    // A bid looks like any other gesture until it's spoken to.
    expect tab.texts(in_seat(seat, ".speech")).all(speech => speech == "You missed my last bid!")
    expect tab.texts(notebook(seat, "{row} .beat")).last() == ""

    var reply: Bool? = none
    if seen[seat].made.size % 3 == first_spoken_to {
      address(tab, seat)
      expect tab.count(in_seat(seat, ".speech")) == 1
      reply = tab.count(in_seat(seat, ".speech.pleased")) == 1
    }

    seen[seat].made.push(gesture)
    seen[seat].replies.push(reply)
  }

  seen
}

fn expect_reload_changes_nothing(tab: BrowserTab) {
  before = tab.screen()
  tab.reload()
  expect tab.screen() == before
}

table practice_tag(reply: Bool?) -> Text {
  some(true)  => "bid"
  some(false) => "no"
  none        => ""
}

table sale_tag(reply: Bool?, is_bid: Bool) -> Text {
  some(true)  | _     => "caught"
  some(false) | _     => "wrong"
  none        | true  => "missed"
  none        | false => ""
}

// Between them, these evenings have all eight styles.
test "every answer, mark and tally on the screen agrees with the secret that's revealed" {
  set_time_limit(120s)
  game = each("attic&seed=0", "manor&seed=1", "museum&seed=1", "masque&seed=1")
  tab = open_muted("/?evening={game}")
  var lots = List<List<Seen>>()
  for lot in 0..5 {
    is_sale = lot >= 2
    row = if is_sale { ".sale" } else { ".lot:last-child" }
    var seen = watch_lot(tab, row, lot % 3)
    if is_sale { step(tab, 3) }

    expect_reload_changes_nothing(tab)
    for seat in 0..seen.size {
      if not is_sale { expect gestures(tab, seat) == seen[seat].made }
      seen[seat].tags = tab.texts(notebook(seat, "{row} .beat"))
    }

    lots.push(seen)
    match lot {
      1 => open_sale(tab)
      4 => tab.click("See the results")
      else => tab.click("Next lot")
    }
  }

  expect_reload_changes_nothing(tab)
  sentences = tab.texts(css(".crib p"))
  expect sentences.size == lots[0].size
  for seat, sentence in sentences {
    var tags = List<Text>()
    for lot, everyone in lots {
      seen = everyone[seat]
      for at, is_bid in bids_by(sentence, seen.made) {
        reply = seen.replies[at]
        expect reply is none or reply == is_bid
        expect seen.tags[at] == if lot < 2 { practice_tag(reply) } else { sale_tag(reply, is_bid) }
      }

      if lot >= 2 { tags.extend(seen.tags) }
    }

    counts = ["caught", "missed", "wrong"].map(word => "{tags.count(tag => tag == word)} {word}")
    expect tab.texts(css(".tally"))[seat] == counts.join(" · ")
    expect tab.texts(css(".secret:nth-child({seat + 1}) .beat b")) == tags.filter(tag => tag != "")
  }
}
