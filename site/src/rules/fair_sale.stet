// The argument that nobody bids against themselves in the sale, and that a lot is sold if it's
// called flawlessly. The page runs none of this. It's a part of evening.stet so that it can see the
// turns.
part of evening

// The seats that have bid so far in this lot of the sale, in order.
spec fn bids_made(evening: Evening) -> [Int] {
  taken = evening.turns[..min(evening.turns_taken, evening.turns.size)]
  bids_in(rules_of(evening.bidders), scripts_of(evening.bidders), taken)
}

// The seat whose gesture at this turn of the sale is a bid, if any.
spec fn bidding_now(evening: Evening) -> Int? {
  :gesture(seat) = evening.scene() else return none
  bidder = evening.bidders[seat]
  if bidder.secret.rule().stands(recorded(bidder.sale_lots)) { seat } else { none }
}

// If the turn that was just taken is a bid, it's not from whoever made the last.
spec fn has_fair_bid(was: Evening, now: Evening) -> Bool {
  match bidding_now(now) {
    some(seat) => bids_made(now) == bids_made(was) + [seat] and bids_made(was).last() != seat
    none => bids_made(now) == bids_made(was)
  }
}

proof fn turns_have_fair_bids(was: Evening, now: Evening) {
  require was.stage == :sale and now.bidders.size == was.bidders.size and has_taken_turn(was, now)
  require every seat, bidder in now.bidders { keeps_record(was.bidders[seat], bidder) }
  claim has_fair_bid(was, now)

  (rules, scripts) = (rules_of(was.bidders), scripts_of(was.bidders))
  prove rules_of(now.bidders) == rules and scripts_of(now.bidders) == scripts
  if now.scene() is :gesture(seat) {
    taken = now.turns[..now.turns_taken]
    bidding.bids_accumulate(rules, scripts, now.turns, now.turns_taken)
    prove taken[..taken.size - 1] == was.turns[..was.turns_taken]
    prove (bidding_now(now) == seat)
      == bidding.bids_with(rules, scripts, seat, taken.count_of(seat))
  }
}

// Whether the latest bid has the lead, and each one after the first has added a raise.
spec fn has_every_raise(evening: Evening) -> Bool {
  (auction, bids) = (evening.auctions[evening.lot_number - 1], bids_made(evening))
  auction.leader == bids.last()
    and auction.price == auction.opening + max(bids.size - 1, 0) * auction.raise
}

// Plays a lot of the sale, calling every bid as it's made and nothing else. It's here for its claim
// that the lot is then sold.
fn Evening.sell_flawlessly(edit self) {
  require @stage == :sale and @scene() == :waiting
  claim is_same_lot(old self, self) and @scene() == :sold
  claim @auctions[@lot_number - 1].buyer() is not none

  while not @is_lot_over() {
    invariant is_same_lot(old self, self) and has_every_raise(self)

    @take_turn_flawlessly()
  }
}

fn Evening.take_turn_flawlessly(edit self) {
  proved require @stage == :sale and not @is_lot_over() and has_every_raise(self)
  claim is_same_lot(old self, self) and has_every_raise(self)

  @play(:advance)
  :gesture(seat) = @scene() else return
  if not @bidders[seat].secret.rule().stands(@bidders[seat].sale_lots[@lot_number - 1].gestures()) {
    return
  }

  spec moved = self
  prove bidding_now(self) == seat and @allows(:address(seat))
  @play(:address(seat))
  prove rules_of(@bidders) == rules_of(moved.bidders)
    and scripts_of(@bidders) == scripts_of(moved.bidders)
  prove bids_made(self) == bids_made(moved)
  prove has_heard_call(moved.auctions[@lot_number - 1], @auctions[@lot_number - 1], seat, true)
}
