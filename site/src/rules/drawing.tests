import ./book { Entry, Style }

test "everyone has eight turns, and never two together" (seed: u32) {
  seat_count = each(2, 3)
  var rng = random.new(seed)
  turns = draw_turns(seat_count, edit rng)
  for seat in 0..seat_count { expect turns.count(turn => turn == seat) == 8 }
  for at in 1..turns.size { expect turns[at] != turns[at - 1] }
}

fn rehearsed(style: Style, edit rng: Rng) -> Bidder {
  secret = Entry { style, order: book.usual_order }
  var bidder = Bidder(secret, [secret], 8)
  bidder.begin_practice_lot(edit rng)
  for _ in 0..8 { bidder.make_gesture() }
  bidder
}

// The search goes on until it succeeds, so the page would hang if some company couldn't.
test "a contest is found for any two or three styles, even with every trick still due" {
  set_time_limit(120s)
  var rng = random.new(1)
  everyone = Style.all.map(style => rehearsed(style, edit rng))
  for at, first in everyone {
    for later, second in everyone[..at] {
      pair: List<Bidder> = [first, second]
      for company in [copy pair] + everyone[..later].map(third => copy pair + [third]) {
        for is_last in [false, true] {
          expect draw_contest(company, is_last, edit rng).0.size == company.size
        }
      }
    }
  }
}

test "a collector still bids in the sale when the search for a script finds no bid" {
  var rng = random.new(1)
  company = [Style.cancellable, :plain, :armed].map(style => rehearsed(style, edit rng))
  rule = company[0].secret.rule()

  // With this seed, none of the scripts that the search first proposes has a bid.
  rng = random.new(1_195_853)
  var same = copy rng
  expect not sale.has_bid(rule, company[0].propose_sale_script(false, edit same))
  expect sale.has_bid(rule, draw_contest(company, false, edit rng).0[0])
}
