// Chooses what a collector does in a lot of the real sale, using only what practice has shown.
import random { Rng }
import ./practice { lot_length }
import ./signals { Habit, Rule, Signal }

const proposal_count = 24

// The search goes on for as long as this if it lacks a signal that's due. For a rule that cancels,
// about 1 script in 25 has both a bid and a canceled one.
const most_proposals = 500

pub spec fn keeps_to(rule: Rule, script: [Habit], shown: [Signal]) -> Bool {
  every made in 1..=script.size { shown.has(rule.signal(script[..made])) }
}

spec fn allows_anything(rule: Rule, shown: [Signal]) -> Bool {
  every gestures: List<Habit> { shown.has(rule.signal(gestures)) }
}

pub fn has_bid(rule: Rule, script: [Habit]) -> Bool {
  claim result == any made in 1..=script.size { rule.stands(script[..made]) }

  rule.signals(script).any(signal => signal.is_bid)
}

// Looks for a script with a few bids and plenty of variety. Every signal in it is one of `shown`,
// and it tries hard to have those that are `due`.
pub fn plan(rule: Rule, shown: [Signal], edit rng: Rng, due: [Signal] = []) -> List<Habit> {
  claim keeps_to(rule, result, shown)
  claim if allows_anything(rule, shown) { result.size == lot_length }

  wanted_bids = rng.between(2, 3)
  var best = wander(rule, shown, edit rng)
  var best_merit = merit(rule, best, due, wanted_bids)
  for drawn in 0..most_proposals {
    if drawn >= proposal_count and (due.is_empty() or best_merit.1) { break }
    script = wander(rule, shown, edit rng)
    script_merit = merit(rule, script, due, wanted_bids)
    if script_merit > best_merit { (best, best_merit) = (script, script_merit) }
  }

  best
}

// Picks one gesture after another at random. It stops early if any would be a new kind of signal.
fn wander(rule: Rule, shown: [Signal], edit rng: Rng) -> List<Habit> {
  claim keeps_to(rule, result, shown)
  claim if allows_anything(rule, shown) { result.size == lot_length }

  var script = List<Habit>()
  for _ in 0..lot_length {
    allowed = Habit.all.filter(habit => shown.has(rule.signal(copy script + [habit])))
    if allowed.is_empty() { break }
    script.push(allowed[rng.below(allowed.size)])
  }

  script
}

fn merit(rule: Rule, script: [Habit], due: [Signal], wanted_bids: Int) -> (Bool, Bool, Int) {
  signals = rule.signals(script)
  bid_count = signals.count(signal => signal.is_bid)
  has_all_due = due.all(signal => signals.has(signal))
  (bid_count > 0, has_all_due, Set.of(signals).size - (bid_count - wanted_bids).abs())
}
