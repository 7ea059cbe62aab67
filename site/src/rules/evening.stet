// A whole evening, from the first practice lot to the last hammer. Its seed and the player's moves
// decide everything that happens.
import json { Json }
import random { Rng }
import ./bidder { Bidder }
import ./book
import ./practice { lot_length }
import ./programme { Programme }

pub const most_practice_lots = 5
pub const sale_lot_count = 3

// In the sale, "going once", "going twice" and the hammer each take a turn after the last gesture.
const hammer_turns = 3

pub type Stage = practice | sale | over

// To address a seat is to ask a question in practice, and to take a bid in the sale.
pub type Move = advance | address(seat: Int) | next_lot | open_sale
pub Move is Json

// Where the current lot has got to.
pub type Scene = waiting | gesture(seat: Int) | going_once | going_twice | sold

pub type Evening {
  pub readonly programme: Programme,
  pub readonly bidders: List<Bidder>,
  pub readonly stage: Stage = :practice,
  // This counts from 1, and starts again with the sale.
  pub readonly lot_number: Int = 0,
  // For each lot of the sale, the seat whose bid was caught last.
  pub readonly buyers: List<Int?> = [],
  // The seats, in the order in which they move during this lot.
  turns: List<Int> = [],
  turns_taken: Size = 0,
  rng: Rng,
}

pub fn Evening.new(programme: Programme, seed: u32) -> Evening {
  var rng = random.new(seed)
  entries = book.entries(programme.styles())
  bidders = programme.deal(edit rng).map(secret => Bidder(secret, copy entries, programme.patience))
  var evening = Evening { programme, bidders, rng }
  evening.begin_lot()
  evening
}

pub fn replay(programme: Programme, seed: u32, moves: [Move]) -> Evening {
  var evening = Evening(programme, seed)
  for move in moves { evening.play(move) }
  evening
}

pub fn Evening.scene(self) -> Scene {
  if @turns_taken == 0 { return :waiting }
  match @turns_taken - @turns.size {
    1 => :going_once
    2 => :going_twice
    3 => :sold
    else => :gesture(@turns[@turns_taken - 1])
  }
}

pub fn Evening.is_lot_over(self) -> Bool {
  @turns_taken >= @turns.size + (if @stage == :practice { 0 } else { hammer_turns })
}

// Whether another practice lot could narrow down anybody's suspects.
pub fn Evening.has_more_to_learn(self) -> Bool {
  @stage == :practice
    and @lot_number < most_practice_lots
    and @bidders.any(bidder => bidder.patience > 0 and bidder.suspects().size > 1)
}

pub fn Evening.allows(self, move: Move) -> Bool {
  match move {
    :advance => not @is_lot_over()
    :address(seat) => {
      bidder = @bidders.get(seat) else return false
      bidder.can_be_asked() or bidder.can_be_called()
    }
    :next_lot => @is_lot_over() and match @stage {
      :practice => @lot_number < most_practice_lots
      :sale => true
      :over => false
    }
    // The first lot is where each collector shows all their signals, so it can't be cut short.
    :open_sale => @stage == :practice and (@lot_number > 1 or @is_lot_over())
  }
}

// Makes the move if it's allowed, and otherwise does nothing.
pub fn Evening.play(edit self, move: Move) {
  claim if not (old self).allows(move) { identical(self, old self) }

  // Nobody's rule changes during the evening.
  claim @bidders.size == old @bidders.size
  claim every seat, bidder in @bidders { bidder.secret == (old @bidders)[seat].secret }

  // Speaking to one collector does nothing to the others.
  claim every other, bidder in @bidders {
    if move is :address(seat) and seat != other { identical(bidder, (old @bidders)[other]) }
  }

  if not @allows(move) { return }
  match move {
    :advance => @advance()
    :address(seat) => @address(seat)
    :next_lot if @stage == :sale and @lot_number == sale_lot_count => @stage = :over
    :next_lot => @begin_lot()
    :open_sale => {
      (@stage, @lot_number) = (:sale, 0)
      @begin_lot()
    }
  }
}

fn Evening.advance(edit self) {
  @turns_taken += 1
  match @scene() {
    :gesture(seat) => @bidders[seat].make_gesture()
    :sold => for edit bidder in @bidders { bidder.close_sale_lot() }
    else => {}
  }
}

fn Evening.address(edit self, seat: Int) {
  if @stage == :practice {
    _ = @bidders[seat].ask()
  } else if @bidders[seat].call() == true {
    @buyers[@lot_number - 1] = seat
  }
}

fn Evening.begin_lot(edit self) {
  for edit bidder in @bidders {
    if @stage == :practice {
      bidder.begin_practice_lot(edit @rng)
    } else {
      bidder.begin_sale_lot(edit @rng)
    }
  }

  if @stage == :sale { @buyers.push(none) }
  @lot_number += 1
  @turns = draw_turns(@bidders.size, edit @rng)
  @turns_taken = 0
}

// Everyone moves once in each round. Nobody moves twice running, so a bid stands for two turns at
// least.
fn draw_turns(seat_count: Size, edit rng: Rng) -> List<Int> {
  var turns = List<Int>()
  for _ in 0..lot_length {
    var round = List.filled_by(seat_count, seat => Int(seat))
    rng.shuffle(edit round)
    if round.first() == turns.last() { round.reverse() }
    turns.append(round)
  }

  turns
}
