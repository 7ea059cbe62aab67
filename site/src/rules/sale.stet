// Chooses what a collector does in a lot of the real sale, using only what practice has shown.
import random { Rng }
import ./practice { lot_length }
import ./signals { Habit, Rule, Signal }

const proposal_count = 24

pub spec fn keeps_to(rule: Rule, script: [Habit], shown: [Signal]) -> Bool {
  every made in 1..=script.size { shown.has(rule.signal(script[..made])) }
}

spec fn allows_anything(rule: Rule, shown: [Signal]) -> Bool {
  every gestures: List<Habit> { shown.has(rule.signal(gestures)) }
}

pub fn has_bid(rule: Rule, script: [Habit]) -> Bool {
  claim result == any made in 1..=script.size { rule.stands(script[..made]) }

  rule.signals(script).any(signal => signal.is_bid)
}

// Looks for a script with a few bids and plenty of variety. Every signal in it is one of `shown`.
pub fn plan(rule: Rule, shown: [Signal], edit rng: Rng) -> List<Habit> {
  claim keeps_to(rule, result, shown)
  claim if allows_anything(rule, shown) { result.size == lot_length }

  wanted_bids = rng.between(2, 3)
  var best = wander(rule, shown, edit rng)
  for _ in 0..proposal_count {
    script = wander(rule, shown, edit rng)
    if merit(rule, script, wanted_bids) > merit(rule, best, wanted_bids) { best = script }
  }

  best
}

// Picks one gesture after another at random. It stops early if any would be a new kind of signal.
fn wander(rule: Rule, shown: [Signal], edit rng: Rng) -> List<Habit> {
  claim keeps_to(rule, result, shown)
  claim if allows_anything(rule, shown) { result.size == lot_length }

  var script = List<Habit>()
  for _ in 0..lot_length {
    allowed = Habit.all.filter(habit => shown.has(rule.signal(copy script + [habit])))
    if allowed.is_empty() { break }
    script.push(allowed[rng.below(allowed.size)])
  }

  script
}

fn merit(rule: Rule, script: [Habit], wanted_bids: Int) -> (Bool, Int) {
  signals = rule.signals(script)
  bid_count = signals.count(signal => signal.is_bid)
  (bid_count > 0, Set.of(signals).size - (bid_count - wanted_bids).abs())
}
