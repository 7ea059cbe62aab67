import ./evening { Evening }
import ./helpers { at_the_sale, habits, move_on }
import ./programme { Programme }

// Whether it's a contest when everyone bids with an "a", and they move in strict rotation.
fn is_contested_by(letters: [Str]) -> Bool {
  turns = List.filled_by(letters.size * letters[0].size, turn => Int(turn) % letters.size)
  is_contested(letters.map(_ => Rule.plain(:a)), letters.map(script => habits(script)), turns)
}

test "a contest has enough bids, one from everyone, and none against oneself" {
  expect is_contested_by(["abab", "abab"]) and is_contested_by(["abaa", "abab"])
  expect not is_contested_by(["abab", "abbb"]) and not is_contested_by(["aaab", "aaab"])
  expect not is_contested_by(["aabb", "bbaa"])
  expect is_contested_by(["aab", "aab", "aab"]) and is_contested_by(["aaa", "aaa", "abb"])
  expect not is_contested_by(["aab", "aab", "abb"]) and not is_contested_by(["aaa", "aaa", "aab"])
  expect not is_contested_by(["aaa", "aaa", "bbb"])
}

// One turn of the sale, as someone who knew the secrets would see it.
data Turn { lot_number: Int, seat: Int, habit: Habit, is_bid: Bool }

// Plays the whole sale, and calls either every gesture or none.
fn watch_sale(edit evening: Evening, calls_everything: Bool) -> List<Turn> {
  var turns = List<Turn>()
  while evening.stage == :sale {
    move_on(edit evening)
    :gesture(seat) = evening.scene() else continue
    made = evening.bidders[seat].current_beats().map(beat => beat.habit)
    is_bid = evening.bidders[seat].secret.rule().stands(made)
    turns.push(Turn { lot_number: evening.lot_number, seat, habit: made[made.size - 1], is_bid })
    if calls_everything { evening.play(:address(seat)) }
  }

  turns
}

test "every lot is a contest whatever is called, and nobody keeps their trick up their sleeve" {
  set_time_limit(10m)
  programme = each(Programme.attic, :manor, :museum, :masque, :midnight)
  var bid_counts = Set<Int>()
  for seed in 1..=1000 {
    var evening = at_the_sale(programme, u32(seed))
    var called = copy evening
    turns = watch_sale(edit evening, false)
    expect watch_sale(edit called, true) == turns

    for lot_number in 1..=3 {
      bids = turns.filter(it => it.lot_number == lot_number and it.is_bid).map(it => it.seat)
      bid_counts.add(bids.size)
      expect Set.of(bids).size == programme.seat_count
      for at in 1..bids.size { expect bids[at] != bids[at - 1] }
    }

    for bidder in evening.bidders {
      made = bidder.sale_lots.flat_map(lot => bidder.secret.rule().signals(lot.gestures()))
      if bidder.secret.style is :covered | :cancellable { expect made.has(:canceled_bid) }
      if bidder.secret.style == :disguised { expect made.has(:disguised_bid) }
    }
  }

  expect bid_counts == Set.of(if programme is :attic | :manor { [4, 5] } else { [6, 7] })
}
