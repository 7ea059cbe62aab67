import ./evening { Evening }
import ./helpers { at_the_sale, move_on }
import ./programme { Programme }

test "gavels go by the share of bids caught, less the wrong calls" {
  expect Score { caught: 12, missed: 0, wrong_calls: 0 }.gavels() == 3
  expect Score { caught: 12, missed: 0, wrong_calls: 1 }.gavels() == 2
  expect Score { caught: 8, missed: 4, wrong_calls: 0 }.gavels() == 2
  expect Score { caught: 8, missed: 4, wrong_calls: 1 }.gavels() == 1
  expect Score { caught: 4, missed: 8, wrong_calls: 0 }.gavels() == 1
  expect Score { caught: 3, missed: 9, wrong_calls: 0 }.gavels() == 0
  expect Score { caught: 0, missed: 0, wrong_calls: 0 }.gavels() == 0
}

// Plays out the stage's lots, and addresses whoever has just moved if `wants_to` says so.
fn play_lots(edit evening: Evening, wants_to: fn(Bidder, Int) -> Bool) {
  while evening.allows(:advance) or evening.allows(:next_lot) {
    move_on(edit evening)
    if evening.scene() is :gesture(seat) and wants_to(evening.bidders[seat], evening.lot_number) {
      evening.play(:address(seat))
    }
  }
}

// A careful player never badgers, and holds out for a useful split until the lots are running out.
fn is_worth_asking(bidder: Bidder, lot_number: Int) -> Bool {
  (yes, no) = bidder.split()
  fewer = min(yes, no)
  is_useful = fewer >= 8 or (4 + lot_number) * fewer >= yes + no
  bidder.question_cost() == 1 and fewer > 0 and (is_useful or lot_number > 3)
}

test "patience is enough for a careful player to pin down nine secrets in ten" {
  set_time_limit(120s)
  programme = each(Programme.attic, :manor, :museum, :masque, :midnight)
  var solved_count = 0
  for seed in 0..100 {
    var evening = Evening(programme, u32(seed))
    play_lots(edit evening, (bidder, lot_number) => is_worth_asking(bidder, lot_number))
    solved_count += evening.bidders.count(bidder => bidder.suspects().size == 1)
  }

  expect solved_count >= 90 * programme.seat_count
}

test "knowing the secrets wins three gavels, and sells every lot" (
  programme: Programme,
  seed: u32,
) {
  var evening = at_the_sale(programme, seed)
  play_lots(
    edit evening,
    (bidder, _) => bidder.secret.rule().stands(bidder.current_lot()?.gestures() else []),
  )
  expect of_sale(evening.bidders).gavels() == 3
  expect evening.auctions.all(auction => auction.buyer() is not none)
}

test "calling every gesture earns nothing" (programme: Programme, seed: u32) {
  var evening = at_the_sale(programme, seed)
  play_lots(edit evening, (_, _) => true)
  score = of_sale(evening.bidders)
  expect score.missed == 0 and score.caught + score.wrong_calls == 24 * programme.seat_count
  expect score.gavels() == 0
}
