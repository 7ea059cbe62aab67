import ./helpers { at_the_sale, finish_lot, move_on }

test "the sale opens only once the first practice lot is over" {
  var evening = Evening(:attic, 1)
  for _ in 0..16 {
    expect not evening.allows(:open_sale) and not evening.allows(:next_lot)
    evening.play(:advance)
  }

  expect not evening.allows(:advance)
  evening.play(:open_sale)
  expect evening.stage == :sale and evening.lot_number == 1 and evening.scene() == :waiting
}

test "there are five practice lots at most, and three in the sale" {
  var evening = Evening(:manor, 2)
  for _ in 0..6 {
    finish_lot(edit evening)
    evening.play(:next_lot)
  }

  expect evening.stage == :practice and evening.lot_number == 5
  evening.play(:open_sale)
  for _ in 0..3 {
    expect evening.stage == :sale
    finish_lot(edit evening)
    evening.play(:next_lot)
  }

  expect evening.stage == :over
  expect evening.bidders.all(bidder => bidder.sale_timeline().map(lot => lot.size) == [8, 8, 8])
}

test "the last gestures of a lot can be called until the hammer falls" {
  var evening = at_the_sale(:attic, 3)
  for _ in 0..17 { evening.play(:advance) }
  expect evening.scene() == :going_once
  evening.play(:advance)
  expect evening.scene() == :going_twice and evening.allows(:address(0))
  evening.play(:advance)
  expect evening.scene() == :sold and not evening.allows(:address(0))
}

test "a flawless lot fetches a raise for every bid but the first" (
  programme: Programme,
  seed: u32,
) {
  var evening = at_the_sale(programme, seed)
  evening.sell_flawlessly()
  beats = evening.bidders.flat_map(bidder => bidder.current_beats())
  expect beats.all(beat => beat.verdict is :caught | :unmarked)
  expect evening.auctions[0].proceeds() == 50 + 50 * beats.count(beat => beat.verdict == :caught)
}

type Burst { move: Move, times: Int where 1 <= it <= 30 }

test "no run of moves does harm, and playing it again gives the same evening" (
  seed: u8,
  bursts: List<Burst>,
) {
  var evening = Evening(:attic, seed), again = Evening(:attic, seed)
  for burst in bursts {
    for _ in 0..burst.times { evening.play(burst.move) }
    for _ in 0..burst.times { again.play(burst.move) }
    expect evening.auctions.size == evening.bidders[0].sale_lots.size
  }

  expect evening.bidders == again.bidders
}

test "the first lot is played in full, and shows every signal that each collector has" (
  programme: Programme,
  seed: u32,
  gestures: List<Habit>,
) {
  var evening = Evening(programme, seed)
  finish_lot(edit evening)
  for bidder in evening.bidders {
    shown = bidder.secret.rule().signals(bidder.practice_lots[0].gestures())
    expect shown.size == 8
    expect bidder.secret.rule().signals(gestures).all(signal => shown.has(signal))
  }
}

fn Evening.suspect_count(self) -> Int { @bidders.sum(bidder => bidder.suspects().size) }

fn Evening.would_learn_by_asking(self) -> Bool {
  for seat in 0..@bidders.size {
    var asked = copy self
    asked.play(:address(seat))
    if asked.suspect_count() < @suspect_count() { return true }
  }

  false
}

type TurnCount = Int where 1 <= it <= 40

// Whoever has just moved is asked at every so many turns, so patience may run out early or last.
// Each seat may be excused at some turn.
test "once there's said to be nothing more to learn, no question would teach anything" (
  seed: u32,
  turns_between: TurnCount,
  excused_at: [u8?; 2],
) {
  var evening = Evening(:attic, seed), turn = 0, was_told_so = false
  while evening.allows(:advance) or evening.allows(:next_lot) {
    move_on(edit evening)
    turn += 1
    if turn % turns_between == 0 and evening.scene() is :gesture(seat) {
      evening.play(:address(seat))
    }

    for seat, at in excused_at {
      if at is some(due) and turn >= due { evening.play(:excuse(seat)) }
    }

    was_told_so = was_told_so or not evening.has_more_to_learn()
    expect not (was_told_so and evening.would_learn_by_asking())

    // Nor is the player held back once each collector is pinned down, out of patience or excused.
    if evening.bidders.all(
      bidder => bidder.is_excused or bidder.patience == 0 or bidder.suspects().size == 1
    ) {
      expect not evening.has_more_to_learn()
    }
  }

  expect evening.has_more_to_learn() == evening.would_learn_by_asking()
}

test "nobody is excused before their eighth gesture of the first lot, twice, or in the sale" {
  var evening = Evening(:museum, 9)
  loop {
    for seat, bidder in evening.bidders {
      expect evening.allows(:excuse(seat)) == (bidder.current_beats().size == 8)
    }

    if evening.is_lot_over() { break }
    evening.play(:advance)
  }

  evening.play(:excuse(0))
  expect [-1, 0, 1, 3].map(seat => evening.allows(:excuse(seat))) == [false, false, true, false]
  evening.play(:open_sale)
  expect not evening.allows(:excuse(1))
}

test "with everyone excused, even in the first lot, all that's left is to open the sale" {
  var evening = Evening(:museum, 9)
  while not evening.is_room_empty() {
    evening.play(:advance)
    for seat in 0..3 { evening.play(:excuse(seat)) }
  }

  expect evening.is_lot_over() and not evening.allows(:next_lot) and not evening.allows(:address(0))
  evening.play(:open_sale)
  evening.sell_flawlessly()
  expect evening.bidders.map(bidder => bidder.current_beats().size) == [8, 8, 8]
}

// The model is a game in which nobody leaves, and the player just ignores whoever would have.
test "excusing a collector is the same as looking away from them, in every lot and in the sale" (
  programme: Programme,
  seed: u32,
) {
  var evening = Evening(programme, seed), model = Evening(programme, seed), rng = random.new(seed)
  var left_with = Map<Int, Bidder>()
  while model.stage != :over {
    (seat, is_practice) = (rng.below(programme.seat_count), model.stage == :practice)
    is_ignored = is_practice and left_with.has(seat)
    if rng.below(25) == 0 {
      evening.play(:excuse(seat))
      if is_practice and not is_ignored and model.bidders[seat].practice_lots[0].marks.size == 8 {
        left_with[seat] = model.bidders[seat]
      }
    } else if rng.below(6) == 0 {
      evening.play(:address(seat))
      if not is_ignored { model.play(:address(seat)) }
    } else if not model.is_lot_over() {
      model.play(:advance)
      if not (is_practice and model.scene() is :gesture(mover) and left_with.has(mover)) {
        evening.play(:advance)
        expect evening.scene() == model.scene()
      }
    } else {
      expect evening.is_lot_over()
      is_last = is_practice and (model.lot_number == 5 or left_with.size == programme.seat_count)
      expect evening.allows(:next_lot) == not is_last
      evening.play(if is_last { :open_sale } else { :next_lot })
      model.play(if is_last { :open_sale } else { :next_lot })
    }

    for at, bidder in evening.bidders {
      expected = left_with.get(at) else model.bidders[at]
      expect bidder.is_excused == left_with.has(at) and bidder.patience == expected.patience
      expect bidder.practice_lots == expected.practice_lots
      expect bidder.sale_lots == model.bidders[at].sale_lots
    }
  }

  expect evening.stage == :over and evening.auctions == model.auctions
}
