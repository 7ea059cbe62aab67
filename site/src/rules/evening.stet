// A whole evening, from the first practice lot to the last hammer. Its seed and the player's moves
// decide everything that happens. drawing.stet draws its lots, and fair_sale.stet argues that its
// sale is fair.
import json { Json }
import random { Rng }
import ./auction { Auction, has_heard_call, has_terms }
import ./bidder {
  Bidder, has_answered, has_been_called, has_been_excused, has_begun_practice_lot,
  has_begun_sale_lot, has_heard_hammer, has_moved, is_rehearsed, is_worth_selling, keeps_record,
  lots_in_play, owes_answer, owes_call, recorded, separates_suspects, suits_sale,
}
import ./bidding { bids_in, is_contest }
import ./book
import ./drawing { draw_contest, draw_turns, is_fair_order, rules_of }
import ./practice { lot_length }
import ./programme { Programme }
import ./signals { Habit }

part fair_sale

pub const most_practice_lots = 5
pub const sale_lot_count = 3

// In the sale, "going once", "going twice" and the hammer each take a turn after the last gesture.
const hammer_turns = 3

pub type Stage = practice | sale | over
pub Stage is Json

// To address a seat is to ask a question in practice, and to take a bid in the sale.
pub type Move = advance | address(seat: Int) | excuse(seat: Int) | next_lot | open_sale

// Where the current lot has got to.
pub type Scene = waiting | gesture(seat: Int) | going_once | going_twice | sold
pub Scene is Json

pub type Evening {
  pub readonly programme: Programme,
  pub readonly bidders: List<Bidder>,
  pub readonly stage: Stage = :practice,
  // This counts from 1, and starts again with the sale.
  pub readonly lot_number: Int = 1,
  // One for each lot of the sale so far.
  pub readonly auctions: List<Auction> = [],
  // The seats, in the order in which they move during this lot. Whoever is away has no more turns.
  turns: List<Int>,
  turns_taken: Size = 0,
  rng: Rng,
}
  claim 1 <= @lot_number <= (if @stage == :practice { most_practice_lots } else { sale_lot_count })
  claim every turn in @turns { 0 <= turn < @bidders.size }
  claim is_fair_order(@turns, @bidders.size) or any bidder in @bidders { bidder.is_away() }
  // Whoever is away has no turn to come, and everyone else has one for each gesture in a script.
  claim every seat, bidder in @bidders {
    if bidder.is_away() {
      not @turns[min(@turns_taken, @turns.size)..].has(seat)
    } else {
      @turns.count_of(seat) == lot_length
    }
  }
  claim @turns_taken <= @turns.size + (if @stage == :practice { 0 } else { hammer_turns })
  claim if @stage == :over {
    @lot_number == sale_lot_count and @turns_taken == @turns.size + hammer_turns
  }
  claim every bidder in @bidders { bidder.sale_lots.is_empty() == (@stage == :practice) }
  // Everyone who isn't away is on the same lot, and has made a gesture for each of their turns in
  // it. It's closed by the hammer, and no sooner. The lots before it were played in full, and
  // closed if in the sale.
  claim every seat, bidder in @bidders {
    lots = lots_in_play(bidder)
    bidder.is_away()
      or (lots.size == @lot_number
        and lots[@lot_number - 1].marks.size
          == @turns[..min(@turns_taken, @turns.size)].count_of(seat)
        and lots[@lot_number - 1].is_closed == (@turns_taken == @turns.size + hammer_turns)
        and every at in 0..@lot_number - 1 {
          lots[at].marks.size == lot_length and lots[at].is_closed == (@stage != :practice)
        })
  }
  // The sale comes after a whole practice lot, and each of its lots has a bid from everyone.
  claim every bidder in @bidders {
    every lot in bidder.sale_lots {
      is_rehearsed(bidder) and is_worth_selling(lot, bidder.secret.rule())
    }
  }
  // Each lot of the sale is a real contest, in which nobody bids against themselves.
  claim @stage == :practice
    or is_contest(bids_in(rules_of(@bidders), scripts_of(@bidders), @turns), @bidders.size)
  claim @auctions.size == (if @stage == :practice { 0 } else { @lot_number })
  claim every at, auction in @auctions { has_terms(auction, at + 1, @bidders.size) }
  claim if @turns_taken == 0 { @auctions.last()?.leader is none }
  // Nobody's rule changes during the evening, and no move rewrites an earlier lot or an answer.
  claim every method {
    @programme == old @programme
      and @bidders.size == old @bidders.size
      and every seat, bidder in @bidders { keeps_record((old @bidders)[seat], bidder) }
  }

// Each seat's script for the latest lot of the sale.
spec fn scripts_of(bidders: [Bidder]) -> [List<Habit>] {
  bidders.map(bidder => bidder.sale_lots[bidder.sale_lots.size - 1].script)
}

pub fn Evening.new(programme: Programme, seed: u32) -> Evening {
  claim result.programme == programme and result.stage == :practice and result.lot_number == 1
  claim result.scene() == :waiting
  claim every bidder in result.bidders {
    bidder.book == book.entries(programme.styles())
      and bidder.patience == programme.patience
      and not bidder.is_excused
      and separates_suspects(bidder.practice_lots[0].script, bidder)
  }

  var rng = random.new(programme.source(seed))
  entries = book.entries(programme.styles())
  var bidders =
    programme.deal(edit rng).map(secret => Bidder(secret, copy entries, programme.patience))
  begin_practice_lots(edit bidders, edit rng)
  turns = draw_turns(bidders.size, edit rng)
  Evening { programme, bidders, turns, rng }
}

pub fn Evening.scene(self) -> Scene { scene_after(@turns_taken, @turns) }

fn scene_after(turns_taken: Size, turns: [Int]) -> Scene {
  if turns_taken == 0 { return :waiting }
  match turns_taken - turns.size {
    1 => :going_once
    2 => :going_twice
    3 => :sold
    else => :gesture(turns[turns_taken - 1])
  }
}

// Whether everyone who isn't away has made all their gestures in this lot.
spec fn have_all_moved(bidders: [Bidder]) -> Bool {
  every bidder in bidders {
    bidder.is_away() or recorded(lots_in_play(bidder)).size == lot_length
  }
}

proof fn all_have_moved_when_turns_end(evening: Evening) {
  claim have_all_moved(evening.bidders) == (evening.turns_taken >= evening.turns.size)

  // Whoever is next has a gesture left to make.
  (turns, taken) = (evening.turns, evening.turns_taken)
  if taken < turns.size {
    seat = turns[taken]
    prove turns[..taken].count_of(seat) < lot_length
  }
}

pub fn Evening.is_lot_over(self) -> Bool {
  claim result == if @stage == :practice { have_all_moved(@bidders) } else { @scene() == :sold }

  proof all_have_moved_when_turns_end(self)
  @turns_taken >= @turns.size + (if @stage == :practice { 0 } else { hammer_turns })
}

pub fn Evening.is_room_empty(self) -> Bool {
  claim result == every bidder in @bidders { @stage == :practice and bidder.is_excused }

  @bidders.all(bidder => bidder.is_away())
}

// Whether a question could narrow down anybody's suspects, now or later in practice. It goes only
// by what the player has seen, so it gives away nothing about the gestures to come.
pub fn Evening.has_more_to_learn(self) -> Bool {
  // It never counts on a question to someone who's excused.
  claim if result {
    any bidder in @bidders {
      not bidder.is_excused and bidder.patience > 0 and bidder.suspects().size > 1
    }
  }

  @stage == :practice and @bidders.any(bidder => {
    if bidder.is_excused { return false }
    (for_bid, against) = bidder.split()
    if @lot_number == most_practice_lots and bidder.current_beats().size == lot_length {
      bidder.can_be_asked() and for_bid > 0 and against > 0
    } else {
      bidder.patience > 0 and for_bid + against > 1
    }
  })
}

pub fn Evening.allows(self, move: Move) -> Bool {
  claim if move == :advance { result == not @is_lot_over() }

  // Nobody is refused a question that they can pay for, or a call that's in time.
  claim if move is :address(seat) {
    result == (@bidders.get(seat) is some(bidder) and (owes_answer(bidder) or owes_call(bidder)))
  }

  // Anyone can be excused from practice, solved or not, once they've played their first lot.
  claim if move is :excuse(seat) {
    result
      == (@stage == :practice
        and @bidders.get(seat) is some(bidder)
        and not bidder.is_excused
        and is_rehearsed(bidder))
  }

  // No lot of the sale is cut short, and the evening can always go on until it's over.
  claim if move == :next_lot {
    has_more_practice = @stage == :practice and @lot_number < 5 and not @is_room_empty()
    result == (@is_lot_over() and (@stage == :sale or has_more_practice))
  }

  // Excusing everyone never leaves the player stuck.
  claim if @stage == :practice and @is_room_empty() { result == (move == :open_sale) }

  claim if move == :open_sale {
    result == (@stage == :practice and every bidder in @bidders { is_rehearsed(bidder) })
  }

  match move {
    :advance => not @is_lot_over()
    :address(seat) => {
      bidder = @bidders.get(seat) else return false
      bidder.can_be_asked() or bidder.can_be_called()
    }
    :excuse(seat) => @bidders.get(seat) is some(bidder) and bidder.can_be_excused()
    :next_lot => @is_lot_over() and match @stage {
      :practice => @lot_number < most_practice_lots and not @is_room_empty()
      :sale => true
      :over => false
    }
    // The first lot is where each collector shows all their signals, so it can't be cut short.
    :open_sale => @stage == :practice and (@lot_number > 1 or @is_lot_over())
  }
}

// A turn is one collector's next gesture. Once everyone has finished, it's "going once", then
// "going twice", and then the hammer.
spec fn has_taken_turn(was: Evening, now: Evening) -> Bool {
  is_in_order = match was.scene() {
    :going_once => now.scene() == :going_twice
    :going_twice => now.scene() == :sold
    _ if have_all_moved(was.bidders) => now.scene() == :going_once
    else => now.scene() is :gesture(seat) and 0 <= seat < now.bidders.size
  }

  is_in_order
    and is_same_lot(was, now)
    and now.turns_taken == was.turns_taken + 1
    and now.auctions == was.auctions
    and every seat, bidder in now.bidders {
      before = was.bidders[seat]
      if now.scene() == :gesture(seat) {
        has_moved(before, bidder)
          and recorded(lots_in_play(bidder)).size == recorded(lots_in_play(before)).size + 1
      } else if now.scene() == :sold {
        has_heard_hammer(before, bidder)
      } else {
        bidder == before
      }
    }
}

// The question or the call is recorded, and no time passes. A call moves this lot's price and lead.
spec fn has_addressed(was: Evening, now: Evening, seat: Int) -> Bool {
  (before, after) = (was.bidders[seat], now.bidders[seat])
  is_caught = before.secret.rule().stands(recorded(before.sale_lots))
  is_same_lot(was, now)
    and now.scene() == was.scene()
    and now.turns_taken == was.turns_taken
    and (if was.stage == :practice {
      has_answered(before, after)
    } else {
      has_been_called(before, after)
    })
    and every at, auction in was.auctions {
      if at == was.lot_number - 1 {
        has_heard_call(auction, now.auctions[at], seat, is_caught)
      } else {
        now.auctions[at] == auction
      }
    }
}

// No time passes, and that collector's turns to come are dropped. The others' keep their order.
spec fn has_excused(was: Evening, now: Evening, seat: Int) -> Bool {
  taken = was.turns_taken
  has_been_excused(was.bidders[seat], now.bidders[seat])
    and now.stage == was.stage
    and now.lot_number == was.lot_number
    and now.scene() == was.scene()
    and now.turns_taken == taken
    and now.turns == was.turns[..taken] + was.turns[taken..].filter(turn => turn != seat)
}

spec fn is_same_lot(was: Evening, now: Evening) -> Bool {
  now.stage == was.stage and now.lot_number == was.lot_number and now.turns == was.turns
}

spec fn has_begun_lot(was: Evening, now: Evening) -> Bool {
  now.scene() == :waiting
    and if now.stage == :practice {
      every seat, bidder in now.bidders { has_begun_practice_lot(was.bidders[seat], bidder) }
    } else {
      now.auctions[..now.lot_number - 1] == was.auctions
        and now.auctions[now.lot_number - 1].leader is none
        and every seat, bidder in now.bidders { has_begun_sale_lot(was.bidders[seat], bidder) }
    }
}

// Makes the move if it's allowed, and otherwise does nothing.
pub fn Evening.play(edit self, move: Move) {
  claim if not (old self).allows(move) { identical(self, old self) }

  claim if (old self).allows(move) {
    match move {
      :advance => has_taken_turn(old self, self)
      :address(seat) => has_addressed(old self, self, seat)
      :excuse(seat) => has_excused(old self, self, seat)
      :next_lot if old @stage == :sale and old @lot_number == 3 =>
        @stage == :over and @bidders == old @bidders and @auctions == old @auctions
      :next_lot => has_begun_lot(old self, self)
        and @stage == old @stage
        and @lot_number == old @lot_number + 1
      :open_sale => has_begun_lot(old self, self) and @stage == :sale and @lot_number == 1
    }
  }

  // A bid that's made last in a lot can still be called at "going once" and at "going twice".
  claim every seat, bidder in @bidders {
    if move == :advance and @scene() is :going_once | :going_twice {
      owes_call(bidder) == owes_call((old @bidders)[seat])
    }
  }

  // Nobody bids against themselves, whatever the player has called.
  claim if move == :advance and old @stage == :sale and not (old self).is_lot_over() {
    has_fair_bid(old self, self)
  }

  // Time passing tells the player nothing about a price or a lead.
  claim if move == :advance { @auctions == old @auctions }

  // Speaking to one collector, or excusing them, does nothing to the others.
  claim every other, bidder in @bidders {
    if move is :address(seat) | :excuse(seat) and seat != other {
      identical(bidder, (old @bidders)[other])
    }
  }

  if not @allows(move) { return }
  match move {
    :advance => {
      spec was = self
      @advance()
      proof if @stage == :sale { turns_have_fair_bids(was, self) }
    }
    :address(seat) => @address(seat)
    :excuse(seat) => @excuse(seat)
    :next_lot if @stage == :sale and @lot_number == sale_lot_count => @stage = :over
    :next_lot => @begin_lot(@stage, @lot_number + 1)
    :open_sale => @begin_lot(:sale, 1)
  }
}

fn Evening.advance(edit self) {
  proved require not @is_lot_over()
  claim has_taken_turn(old self, self)

  proof all_have_moved_when_turns_end(self)
  @turns_taken += 1
  match scene_after(@turns_taken, @turns) {
    :gesture(seat) => @bidders[seat].make_gesture()
    :sold => for edit bidder in @bidders { bidder.close_sale_lot() }
    else => {}
  }
}

fn Evening.address(edit self, seat: Int) {
  if @stage == :practice {
    _ = @bidders[seat].ask()
  } else if @bidders[seat].call() is some(is_caught) {
    @auctions[@lot_number - 1].hear_call(seat, is_caught)
  }
}

fn Evening.excuse(edit self, seat: Int) {
  proved require @allows(:excuse(seat))
  claim has_excused(old self, self, seat)

  @bidders[seat].excuse()
  @turns = @turns[..@turns_taken] + @turns[@turns_taken..].filter(turn => turn != seat)
}

fn Evening.begin_lot(edit self, stage: Stage, lot_number: Int) {
  proved require if stage == @stage {
    @allows(:next_lot)
      and lot_number == @lot_number + 1
      and (stage == :practice or lot_number <= sale_lot_count)
  } else {
    @allows(:open_sale) and stage == :sale and lot_number == 1
  }

  claim has_begun_lot(old self, self) and @stage == stage and @lot_number == lot_number

  (@stage, @lot_number) = (stage, lot_number)
  if stage == :practice {
    begin_practice_lots(edit @bidders, edit @rng)
    @turns = draw_turns(@bidders.size, edit @rng).filter(seat => not @bidders[seat].is_excused)
  } else {
    (scripts, turns) = draw_contest(@bidders, lot_number == sale_lot_count, edit @rng)
    begin_sale_lots(edit @bidders, scripts)
    @turns = turns
    @auctions.push(Auction(lot_number, @bidders.size))
  }

  @turns_taken = 0
}

fn begin_practice_lots(edit bidders: [Bidder], edit rng: Rng) {
  proved require every bidder in bidders { bidder.sale_lots.is_empty() }
  claim every seat, bidder in bidders {
    was = (old bidders)[seat]
    has_begun_practice_lot(was, bidder) and keeps_record(was, bidder)
  }

  for edit bidder in bidders { bidder.begin_practice_lot(edit rng) }
}

fn begin_sale_lots(edit bidders: [Bidder], scripts: [List<Habit>]) {
  proved require scripts.size == bidders.size
  proved require every seat, bidder in bidders { suits_sale(scripts[seat], bidder) }
  claim every seat, bidder in bidders {
    was = (old bidders)[seat]
    has_begun_sale_lot(was, bidder)
      and keeps_record(was, bidder)
      and bidder.sale_lots[was.sale_lots.size].script == scripts[seat]
  }

  for seat, script in scripts { bidders[seat].begin_sale_lot(script) }
}
