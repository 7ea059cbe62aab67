// Who bids when in a lot of the sale, whether or not the player catches them. Each seat has a rule
// and a script, and makes the script's next gesture at each of its turns.
import ./signals { Habit, Rule }

// The seats whose gestures at these turns are bids, in order.
pub spec fn bids_in(rules: [Rule], scripts: [List<Habit>], turns: [Int]) -> [Int] {
  seat = turns.last() else return []
  earlier = bids_in(rules, scripts, turns[..turns.size - 1])
  if bids_with(rules, scripts, seat, turns.count_of(seat)) { earlier + [seat] } else { earlier }
}

// Whether a bid stands once a seat has made this many gestures.
pub spec fn bids_with(rules: [Rule], scripts: [List<Habit>], seat: Int, made: Int) -> Bool {
  rules.get(seat) is some(rule)
    and scripts.get(seat) is some(script)
    and 0 < made <= script.size
    and rule.stands(script[..made])
}

// A seat is among the bids only if its script has one.
pub proof fn bids_are_scripted(rules: [Rule], scripts: [List<Habit>], turns: [Int], seat: Int) {
  require bids_in(rules, scripts, turns).has(seat)
  claim any made in 1..=turns.size { bids_with(rules, scripts, seat, made) }

  earlier = turns[..turns.size - 1]
  if bids_in(rules, scripts, earlier).has(seat) { bids_are_scripted(rules, scripts, earlier, seat) }
}

// Later turns only add to the bids.
pub proof fn bids_accumulate(rules: [Rule], scripts: [List<Habit>], turns: [Int], taken: Int) {
  require 0 <= taken <= turns.size

  (early, all) = (bids_in(rules, scripts, turns[..taken]), bids_in(rules, scripts, turns))
  claim early.size <= all.size and all[..early.size] == early

  if taken < turns.size {
    bids_accumulate(rules, scripts, turns[..turns.size - 1], taken)
  }
}

// There are four or five bids between two collectors, and six or seven among three. Everyone bids,
// and nobody twice running.
pub spec fn is_contest(bids: [Int], seat_count: Int) -> Bool {
  (if seat_count == 2 { bids.size is 4 | 5 } else { bids.size is 6 | 7 })
    and every seat in 0..seat_count { bids.has(seat) }
    and every at in 1..bids.size { bids[at] != bids[at - 1] }
}

pub fn is_contested(rules: [Rule], scripts: [List<Habit>], turns: [Int]) -> Bool {
  claim result == is_contest(bids_in(rules, scripts, turns), rules.size)

  var bids = List<Int>()
  for at, seat in turns {
    invariant bids == bids_in(rules, scripts, turns[..at])

    made = turns[..at + 1].count(turn => turn == seat)
    if rules[seat].stands(scripts[seat][..made]) { bids.push(seat) }
  }

  for at in 1..bids.size {
    invariant every earlier in 1..at { bids[earlier] != bids[earlier - 1] }

    if bids[at] == bids[at - 1] { return false }
  }

  for seat in 0..rules.size {
    invariant every earlier in 0..seat { bids.has(earlier) }

    if not bids.has(seat) { return false }
  }

  fewest = if rules.size == 2 { 4 } else { 6 }
  fewest <= bids.size <= fewest + 1
}
