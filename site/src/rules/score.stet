// How well the player did in the sale.
import ./bidder { Bidder }
import ./track { Beat }

pub data Score { caught: Size, missed: Size, wrong_calls: Size }

pub fn of_beats(beats: [Beat]) -> Score {
  Score {
    caught: beats.count(beat => beat.verdict == :caught),
    missed: beats.count(beat => beat.verdict == :missed),
    wrong_calls: beats.count(beat => beat.verdict == :wrong_call),
  }
}

pub fn of_sale(bidders: [Bidder]) -> Score {
  of_beats(bidders.flat_map(bidder => bidder.sale_timeline().flat_map(lot => copy lot)))
}

// The lot's number counts from 1.
pub fn of_lot(bidders: [Bidder], lot_number: Int) -> Score {
  of_beats(bidders.flat_map(bidder => bidder.sale_timeline().get(lot_number - 1) else []))
}

pub fn Score.bid_count(self) -> Int { @caught + @missed }

pub type Gavels = Int where 0 <= it <= 3

// A wrong call wipes out a catch. Two gavels take two thirds of the bids, and one takes a third.
pub fn Score.gavels(self) -> Gavels {
  claim (result == 3) == (@caught > 0 and @missed == 0 and @wrong_calls == 0)

  // Neither silence nor calling at random earns anything.
  claim if @caught <= @wrong_calls { result == 0 }

  if @caught == 0 { return 0 }
  max(3 * (@caught - @wrong_calls) / @bid_count(), 0)
}
