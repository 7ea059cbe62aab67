// How well the player did in the sale.
import ./bidder { Bidder }
import ./signals { Rule }
import ./track { Beat, Track, Verdict }

pub data Score { caught: Size, missed: Size, wrong_calls: Size }

// What a gesture of the sale comes to, going only by the script, the rule and the player's calls.
spec fn outcome(lot: Track, rule: Rule, at: Int) -> Verdict {
  is_past = lot.is_closed or at < lot.marks.size - 1
  match (lot.marks.get(at), 0 <= at < lot.script.size and rule.stands(lot.script[..at + 1])) {
    (some(true), true) => :caught
    (some(true), false) => :wrong_call
    (some(false), true) if is_past => :missed
    else => :unmarked
  }
}

spec fn count_in_lot(lot: Track, rule: Rule, verdict: Verdict) -> Int {
  range_list(0, lot.marks.size).count(at => outcome(lot, rule, at) == verdict)
}

spec fn count_in_sale(bidder: Bidder, verdict: Verdict) -> Int {
  bidder.sale_lots.sum(lot => count_in_lot(lot, bidder.secret.rule(), verdict))
}

pub fn of_beats(beats: [Beat]) -> Score {
  Score {
    caught: beats.count(beat => beat.verdict == :caught),
    missed: beats.count(beat => beat.verdict == :missed),
    wrong_calls: beats.count(beat => beat.verdict == :wrong_call),
  }
}

pub fn of_sale(bidders: [Bidder]) -> Score {
  claim result.caught == bidders.sum(bidder => count_in_sale(bidder, :caught))
  claim result.missed == bidders.sum(bidder => count_in_sale(bidder, :missed))
  claim result.wrong_calls == bidders.sum(bidder => count_in_sale(bidder, :wrong_call))

  of_beats(bidders.flat_map(bidder => sale_beats(bidder)))
}

fn sale_beats(bidder: Bidder) -> List<Beat> {
  claim every verdict: Verdict {
    result.count(beat => beat.verdict == verdict) == count_in_sale(bidder, verdict)
  }

  timeline = bidder.sale_timeline()
  prove every at, lot in bidder.sale_lots {
    has_true_counts(timeline[at], lot, bidder.secret.rule())
  }

  timeline.flat_map(lot => copy lot)
}

spec fn has_true_counts(beats: [Beat], lot: Track, rule: Rule) -> Bool {
  every verdict: Verdict {
    beats.count(beat => beat.verdict == verdict) == count_in_lot(lot, rule, verdict)
  }
}

pub fn Score.bid_count(self) -> Int { @caught + @missed }

pub type Gavels = Int where 0 <= it <= 3

// A wrong call wipes out a catch. Two gavels take two thirds of the bids, and one takes a third.
pub fn Score.gavels(self) -> Gavels {
  claim (result == 3) == (@caught > 0 and @missed == 0 and @wrong_calls == 0)
  claim every gavels in 1..=3 {
    (result >= gavels)
      == (@caught > 0 and 3 * (@caught - @wrong_calls) >= gavels * (@caught + @missed))
  }

  // Neither silence nor calling at random earns anything.
  claim if @caught <= @wrong_calls { result == 0 }

  if @caught == 0 { return 0 }
  max(3 * (@caught - @wrong_calls) / @bid_count(), 0)
}

// Nobody gets three gavels for a sale with a slip in it, or is denied them for one without.
pub proof fn three_gavels_mean_a_perfect_sale(bidders: [Bidder]) {
  require every bidder in bidders { is_sold_up(bidder) }
  claim if of_sale(bidders) returns score {
    (score.gavels() == 3) == (score.caught > 0 and every bidder in bidders { is_perfect(bidder) })
  }

  prove every bidder in bidders {
    (missed, wrong) = (count_in_sale(bidder, :missed), count_in_sale(bidder, :wrong_call))
    missed >= 0 and wrong >= 0 and is_perfect(bidder) == (missed == 0 and wrong == 0)
  } by {
    perfect_means_no_slips(bidder)
  }
}

spec fn is_sold_up(bidder: Bidder) -> Bool {
  every lot in bidder.sale_lots { lot.is_closed }
}

// Whether the player called each of their bids, and nothing else.
spec fn is_perfect(bidder: Bidder) -> Bool {
  every lot in bidder.sale_lots { is_perfect_lot(lot, bidder.secret.rule()) }
}

spec fn is_perfect_lot(lot: Track, rule: Rule) -> Bool {
  every at, is_called in lot.marks { is_called == rule.stands(lot.script[..at + 1]) }
}

proof fn perfect_means_no_slips(bidder: Bidder) {
  require is_sold_up(bidder)

  (missed, wrong) = (count_in_sale(bidder, :missed), count_in_sale(bidder, :wrong_call))
  claim missed >= 0 and wrong >= 0 and is_perfect(bidder) == (missed == 0 and wrong == 0)

  rule = bidder.secret.rule()
  prove every lot in bidder.sale_lots {
    is_perfect_lot(lot, rule)
      == (count_in_lot(lot, rule, :missed) == 0 and count_in_lot(lot, rule, :wrong_call) == 0)
  } by {
    prove every at, is_called in lot.marks {
      (is_called == rule.stands(lot.script[..at + 1]))
        == (outcome(lot, rule, at) is not :missed | :wrong_call)
    }
  }
}
