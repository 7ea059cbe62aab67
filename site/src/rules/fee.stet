// What the auctioneer earns, in pounds.
import ./auction { Auction }
import ./bidder { Bidder }
import ./evening { Evening }
import ./track { Track }

pub const tip_per_patience = 10

// A tenth of a sold lot's price, or a fifth if it ran nonstop.
pub fn commission(auction: Auction, is_nonstop: Bool) -> Int {
  claim result * (if is_nonstop { 5 } else { 10 })
    == if auction.buyer() is none { 0 } else { auction.price }

  auction.proceeds() / if is_nonstop { 5 } else { 10 }
}

// Whether the player has called them wrongly, or let a bid of theirs lapse.
spec fn is_slighted(bidder: Bidder) -> Bool {
  any lot in bidder.sale_lots {
    any at, is_called in lot.marks {
      is_bid = bidder.secret.rule().stands(lot.script[..at + 1])
      if is_called { not is_bid } else { is_bid and (lot.is_closed or at < lot.marks.size - 1) }
    }
  }
}

// What a collector will tip, if nothing more goes wrong.
pub fn tip(bidder: Bidder) -> Int {
  claim result == if is_slighted(bidder) { 0 } else { 10 * bidder.patience }

  has_slip =
    bidder.sale_timeline().any(beats => beats.any(beat => beat.verdict is :missed | :wrong_call))
  if has_slip { 0 } else { tip_per_patience * bidder.patience }
}

// The commission on each lot. Those that ran nonstop are numbered from 1.
pub fn commissions(auctions: [Auction], nonstop_lots: [Int]) -> List<Int> {
  claim result.size == auctions.size
  claim every at, auction in auctions {
    result[at] == commission(auction, nonstop_lots.has(at + 1))
  }

  List.filled_by(auctions.size, at => commission(auctions[at], nonstop_lots.has(at + 1)))
}

pub fn total(evening: Evening, nonstop_lots: [Int]) -> Int {
  claim result
    == range_list(0, evening.auctions.size)
        .sum(at => commission(evening.auctions[at], nonstop_lots.has(at + 1)))
      + evening.bidders.sum(tip)

  // The auctioneer never ends up owing.
  claim result >= 0

  commissions(evening.auctions, nonstop_lots).sum() + evening.bidders.sum(tip)
}

// Whether two open lots have gone alike up to their latest gesture, which hasn't been called.
spec fn differ_only_in_latest(one: Track, other: Track) -> Bool {
  latest = one.marks.size - 1
  one.can_mark()
    and other.can_mark()
    and one.marks == other.marks
    and one.script[..latest] == other.script[..latest]
}

// Whatever gesture a collector has just made, their tip is the same. So it can't give away a bid.
pub proof fn no_tip_gives_away_a_bid(one: Bidder, other: Bidder) {
  last = one.sale_lots.size - 1

  require one.secret == other.secret and one.patience == other.patience
  require last >= 0 and other.sale_lots.size == one.sale_lots.size
  require one.sale_lots[..last] == other.sale_lots[..last]
  require differ_only_in_latest(one.sale_lots[last], other.sale_lots[last])

  claim tip(one) == tip(other)
}
