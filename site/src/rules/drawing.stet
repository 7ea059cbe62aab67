// The luck of a lot: the order in which the collectors move, and in the sale, scripts that make it
// a contest.
import random { Rng }
import ./bidder { Bidder, is_rehearsed, suits_sale }
import ./bidding { bids_in, is_contest }
import ./practice { lot_length }
import ./sale
import ./signals { Habit, Rule }

// Trying scripts together is far cheaper than finding them, so each new one gets this many tries.
const tries_per_script = 30

// Each seat has a turn for each gesture in a script, there are no other turns, and nobody who has
// company moves twice running.
pub spec fn is_fair_order(turns: [Int], seat_count: Int) -> Bool {
  (every turn in turns { 0 <= turn < seat_count })
    and every seat in 0..seat_count { turns.count_of(seat) == lot_length }
    and every at in 1..turns.size { seat_count == 1 or turns[at] != turns[at - 1] }
}

pub spec fn rules_of(bidders: [Bidder]) -> [Rule] { bidders.map(bidder => bidder.secret.rule()) }

// A script for each seat and an order of turns, which together make a contest. Everyone proposes
// more and more scripts, and they're tried in random combinations until one will do.
pub fn draw_contest(
  bidders: [Bidder],
  is_last: Bool,
  edit rng: Rng,
) -> (List<List<Habit>>, List<Int>) {
  proved require every bidder in bidders { is_rehearsed(bidder) }
  claim result.0.size == bidders.size and is_fair_order(result.1, bidders.size)
  claim every seat, script in result.0 {
    is_playable(script, bidders[seat]) and sale.has_bid(bidders[seat].secret.rule(), script)
  }

  claim is_contest(bids_in(rules_of(bidders), result.0, result.1), bidders.size)

  rules = bidders.map(bidder => bidder.secret.rule())
  var proposals = List.filled(bidders.size, List<List<Habit>>())
  loop {
    invariant are_playable(proposals, bidders)

    for seat, bidder in bidders {
      proposals[seat].push(bidder.propose_sale_script(is_last, edit rng))
    }

    for _ in 0..tries_per_script {
      scripts = one_of_each(proposals, edit rng)
      turns = draw_turns(bidders.size, edit rng)
      if not bidding.is_contested(rules, scripts, turns) { continue }
      prove every seat, script in scripts { sale.has_bid(rules[seat], script) } by {
        bidding.bids_are_scripted(rules, scripts, turns, seat)
      }

      return (scripts, turns)
    }
  }
}

spec fn is_playable(script: [Habit], bidder: Bidder) -> Bool {
  script.size == lot_length and suits_sale(script, bidder)
}

spec fn are_playable(proposals: [List<List<Habit>>], bidders: [Bidder]) -> Bool {
  proposals.size == bidders.size and every seat, scripts in proposals {
    every script in scripts { is_playable(script, bidders[seat]) }
  }
}

fn one_of_each(proposals: [List<List<Habit>>], edit rng: Rng) -> List<List<Habit>> {
  claim result.size == proposals.size
  claim every seat, script in result { proposals[seat].has(script) }

  var picked = List<List<Habit>>()
  for scripts in proposals { picked.push(scripts[rng.below(scripts.size)]) }
  picked
}

// Everyone moves once in each round. Nobody moves twice running, so a bid stands for two turns at
// least.
pub fn draw_turns(seat_count: Size, edit rng: Rng) -> List<Int> {
  claim is_fair_order(result, seat_count)

  var turns = List<Int>()
  for round_count in 0..lot_length {
    invariant every seat in 0..seat_count { turns.count_of(seat) == round_count }

    var round = draw_round(seat_count, edit rng)
    if round.first() == turns.last() { round.reverse() }
    turns.append(round)
  }

  turns
}

fn draw_round(seat_count: Size, edit rng: Rng) -> List<Int> {
  claim result.size == seat_count and every seat in result { 0 <= seat < seat_count }
  claim every seat in 0..seat_count { result.count_of(seat) == 1 }
  claim every later in 0..result.size {
    every earlier in 0..later { result[earlier] != result[later] }
  }

  var round = List.filled_by(seat_count, seat => Int(seat))
  rng.shuffle(edit round)
  round
}
