// The price and the lead in one lot of the sale, in pounds. It hears only how each of the player's
// calls turned out, so it can't give away a bid that wasn't called.
import json { Json }

pub type Auction {
  pub readonly opening: Int,
  pub readonly raise: Int,
  pub readonly reserve: Int,
  pub readonly price: Int,
  // The seat whose bid was caught last.
  pub readonly leader: Int? = none,
}
  // No run of wrong calls takes a lot below its opening price, and none is sold without a bid.
  claim @price >= @opening > 0 and @reserve > @opening and @raise > 0
  claim @leader is not none or @price == @opening
  // A tenth of a price is a whole number of pounds.
  claim @price % 50 == 0 and @opening % 50 == 0 and @raise % 50 == 0
  claim every method {
    @opening == old @opening and @raise == old @raise and @reserve == old @reserve
  }

pub Auction is Json

// The lots open at £100, £200 and £300, and a raise is half of that. The reserve is one raise
// higher with two collectors, and three with three.
pub spec fn has_terms(auction: Auction, lot_number: Int, seat_count: Int) -> Bool {
  auction.opening == 100 * lot_number
    and 2 * auction.raise == auction.opening
    and auction.reserve - auction.opening
      == if seat_count == 2 { auction.raise } else { 3 * auction.raise }
}

pub fn Auction.new(lot_number: Int, seat_count: Int) -> Auction {
  require lot_number >= 1
  claim has_terms(result, lot_number, seat_count) and result.leader is none

  (opening, raise) = (100 * lot_number, 50 * lot_number)
  reserve = opening + raise * if seat_count == 2 { 1 } else { 3 }
  Auction { opening, raise, reserve, price: opening }
}

// All that a call does. A catch takes the lead, and adds a raise if it takes it from someone else.
// A wrong call takes off a raise, down to the opening price.
pub spec fn has_heard_call(was: Auction, now: Auction, seat: Int, is_caught: Bool) -> Bool {
  (now.leader, now.price) == match (is_caught, was.leader) {
    (true, none) => (some(seat), was.opening)
    (true, some(leader)) if leader == seat => (some(seat), was.price)
    (true, some(_)) => (some(seat), was.price + was.raise)
    (false, _) => (was.leader, max(was.price - was.raise, was.opening))
  }
}

pub fn Auction.hear_call(edit self, seat: Int, is_caught: Bool) {
  claim has_heard_call(old self, self, seat, is_caught)

  // Nobody pays more for outbidding themselves, or for the auctioneer's mistake.
  claim if @price > old @price { is_caught and old @leader != seat }

  if not is_caught {
    @price = max(@price - @raise, @opening)
    return
  }

  if @leader is some(leader) and leader != seat { @price += @raise }
  @leader = seat
}

pub fn Auction.meets_reserve(self) -> Bool { @price >= @reserve }

// Who gets the lot if the hammer falls now.
pub fn Auction.buyer(self) -> Int? {
  claim (result is none) == (@price < @reserve)
  claim result is none or result == @leader

  if @meets_reserve() { @leader } else { none }
}

// What the lot fetches if the hammer falls now.
pub fn Auction.proceeds(self) -> Int {
  claim result == if @buyer() is none { 0 } else { @price }

  if @meets_reserve() { @price } else { 0 }
}

// A lot is passed if its bids fall short of the reserve, and unsold if none was caught.
pub type Outcome = sold(buyer: Int) | passed | unsold

// How the lot ends if the hammer falls now.
pub fn Auction.outcome(self) -> Outcome {
  claim match result {
    :sold(buyer) => @leader == buyer and @price >= @reserve
    :passed => @leader is not none and @price < @reserve
    :unsold => @leader is none and @price < @reserve
  }

  if @buyer() is some(buyer) { return :sold(buyer) }
  if @leader is none { :unsold } else { :passed }
}
