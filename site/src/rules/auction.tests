const a = 2
const b = 0
const c = 1

// The price and the leader after each call, which is a seat and whether a bid stood.
fn Auction.hear_all(edit self, calls: [(Int, Bool)]) -> List<(Int, Int?)> {
  var states = List<(Int, Int?)>()
  for (seat, is_caught) in calls {
    @hear_call(seat, is_caught)
    states.push((@price, @leader))
  }

  states
}

fn Auction.catch_all(edit self, seats: [Int]) -> List<Int> {
  @hear_all(seats.map(seat => (seat, true))).map(state => state.0)
}

test "each lot has its own opening price and reserve" {
  expect [1, 2, 3].map(lot => Auction(lot, 2).price) == [100, 200, 300]
  expect [1, 2, 3].map(lot => Auction(lot, 2).reserve) == [150, 300, 450]
  expect [1, 2, 3].map(lot => Auction(lot, 3).reserve) == [250, 500, 750]
}

test "a catch adds a raise only if it takes the lead from someone else" {
  var in_turn = Auction(1, 2), out_of_turn = Auction(1, 2)
  expect in_turn.catch_all([a, b, a, b]) == [100, 150, 200, 250]
  expect in_turn.buyer() == b and in_turn.proceeds() == 250
  expect out_of_turn.catch_all([b, a, a, b]) == [100, 150, 150, 200]
  expect out_of_turn.buyer() == b and out_of_turn.proceeds() == 200
}

test "a lot that just meets its reserve is sold" {
  var auction = Auction(2, 3)
  expect auction.catch_all([a, a, c, b]) == [200, 200, 300, 400] and auction.buyer() is none
  expect auction.catch_all([c]) == [500] and auction.buyer() == c
}

test "a wrong call takes off a raise, down to the opening price, and leaves the lead" {
  var auction = Auction(3, 3)
  expect auction.hear_all([(c, false), (a, true), (b, true), (a, false), (a, false), (c, true)])
    == [(300, none), (300, a), (450, b), (300, b), (300, b), (450, c)]
  expect auction.buyer() is none and auction.proceeds() == 0
}

test "a lot is unsold until a bid is caught, and then passed until it meets its reserve" {
  var auction = Auction(1, 2)
  auction.hear_call(a, false)
  expect auction.outcome() == :unsold
  auction.hear_call(a, true)
  expect auction.outcome() == :passed
  auction.hear_call(b, true)
  expect auction.outcome() == :sold(b)
}
