// Chooses what a collector does in a practice lot. A random search proposes scripts, and keeps one
// only if it tells the collector's secret from every other rule that's still suspected.
import random { Rng }
import ./book { Entry, has_kind }
import ./signals { Habit, Rule, Signal }

// How many gestures each collector makes in a lot.
pub const lot_length = 8

const proposal_count = 400

// Returns a script that separates the suspects. `shown` has the signals that practice has had.
pub fn plan(secret: Entry, suspects: [Entry], shown: [Signal], edit rng: Rng) -> List<Habit> {
  claim result.size == lot_length
  claim exposes_all(result, secret, suspects)

  // Whatever kind of signal the collector has, practice has shown it already or this script does.
  claim every signal: Signal {
    if has_kind(secret.style, signal) { shown.has(signal) or shows(result, secret.rule(), signal) }
  }

  prove every suspect in suspects {
    suspect.rule() == secret.rule() or separates(showcase(secret), secret.rule(), suspect.rule())
  } by {
    showcase_separates(secret, suspect)
  }

  var best = showcase(secret)
  var best_merit = merit(best, secret, suspects, shown)
  for _ in 0..proposal_count {
    // However the search goes, the script in hand is always good enough to use.
    invariant best.size == lot_length and exposes_all(best, secret, suspects)
    invariant best_merit.0 == new_kind_count(best, secret.rule(), shown)
    invariant best_merit.0 >= new_kind_count(showcase(secret), secret.rule(), shown)

    script = vary(best, edit rng)
    if not exposes_all(script, secret, suspects) { continue }
    script_merit = merit(script, secret, suspects, shown)
    if script_merit >= best_merit { (best, best_merit) = (script, script_merit) }
  }

  proof shows_what_showcase_does(best, secret, shown)
  best
}

// Whether each wrong suspect has a moment in the script at which a question would rule it out.
pub fn exposes_all(script: [Habit], secret: Entry, suspects: [Entry]) -> Bool {
  claim result == every suspect in suspects {
    suspect.rule() == secret.rule()
      or any made in 1..=script.size { differ(script, secret.rule(), suspect.rule(), made) }
  }

  suspects.all(
    suspect => suspect.rule() == secret.rule() or separates(script, secret.rule(), suspect.rule())
  )
}

fn separates(script: [Habit], one: Rule, other: Rule) -> Bool {
  claim result
    == any made in 1..=script.size { one.stands(script[..made]) != other.stands(script[..made]) }

  for made in 1..=script.size {
    if one.stands(script[..made]) != other.stands(script[..made]) { return true }
  }

  false
}

// A script that tells this rule from every other in the book, and shows every signal that it has.
// These were found by trying all scripts. The search starts here, so it can't come up empty.
fn showcase(secret: Entry) -> List<Habit> {
  (a, b, c, d) = (secret.order.first, secret.order.second, secret.order.third, secret.order.spare)
  match secret.style {
    :plain => [b, a, b, c, d, a, c, a]
    :following => [d, a, c, a, d, b, a, a]
    :delayed => [c, a, b, a, d, a, c, b]
    :alternate => [d, a, b, a, c, a, d, a]
    :armed => [b, d, a, c, d, b, a, b]
    :covered => [a, b, a, c, d, b, c, b]
    :cancellable => [d, b, d, a, c, b, a, b]
    :disguised => [c, a, b, a, d, a, c, b]
  }
}

// Naming the eight moments lets the prover work through every pair of rules.
proof fn showcase_separates(secret: Entry, other: Entry) {
  claim other.rule() == secret.rule() or separates(showcase(secret), secret.rule(), other.rule())

  script = showcase(secret)
  (one, two) = (secret.rule(), other.rule())
  prove one == two
    or differ(script, one, two, 1)
    or differ(script, one, two, 2)
    or differ(script, one, two, 3)
    or differ(script, one, two, 4)
    or differ(script, one, two, 5)
    or differ(script, one, two, 6)
    or differ(script, one, two, 7)
    or differ(script, one, two, 8)
}

spec fn differ(script: [Habit], one: Rule, other: Rule, made: Int) -> Bool {
  one.stands(script[..made]) != other.stands(script[..made])
}

pub spec fn shows(script: [Habit], rule: Rule, signal: Signal) -> Bool {
  any made in 1..=script.size { rule.signal(script[..made]) == signal }
}

spec fn new_kind_count(script: [Habit], rule: Rule, shown: [Signal]) -> Int {
  Signal.all.count(signal => shows(script, rule, signal) and not shown.has(signal))
}

proof fn showcase_shows_every_kind(secret: Entry, signal: Signal) {
  require has_kind(secret.style, signal)
  claim shows(showcase(secret), secret.rule(), signal)

  (script, rule) = (showcase(secret), secret.rule())
  prove rule.signal(script[..1]) == signal
    or rule.signal(script[..2]) == signal
    or rule.signal(script[..3]) == signal
    or rule.signal(script[..4]) == signal
    or rule.signal(script[..5]) == signal
    or rule.signal(script[..6]) == signal
    or rule.signal(script[..7]) == signal
    or rule.signal(script[..8]) == signal
}

// The showcase has every kind, so a script with as many new kinds must have the same ones.
proof fn shows_what_showcase_does(script: [Habit], secret: Entry, shown: [Signal]) {
  require new_kind_count(script, secret.rule(), shown)
    >= new_kind_count(showcase(secret), secret.rule(), shown)
  claim every signal: Signal {
    if has_kind(secret.style, signal) { shown.has(signal) or shows(script, secret.rule(), signal) }
  }

  prove every signal: Signal {
    if has_kind(secret.style, signal) { shows(showcase(secret), secret.rule(), signal) }
  } by {
    showcase_shows_every_kind(secret, signal)
  }

  prove every signal: Signal {
    if shows(script, secret.rule(), signal) { has_kind(secret.style, signal) }
  }
}

// A script is better if it shows more signals that are new, then if it confuses fewer suspects, and
// then if they disagree more often, which makes a single question worth more.
fn merit(script: [Habit], secret: Entry, suspects: [Entry], shown: [Signal]) -> (Int, Int, Int) {
  claim result.0 == new_kind_count(script, secret.rule(), shown)

  signals = secret.rule().signals(script)
  new_count = Signal.all.count(signal => signals.has(signal) and not shown.has(signal))
  answers = answers_to(script, suspects)
  (new_count, -confused_pairs(answers), disagreements(answers))
}

// What one suspect would answer at each moment of a script.
type Answers = [Bool; lot_length]

fn answers_to(script: [Habit], suspects: [Entry]) -> List<Answers> {
  suspects.map(suspect => {
    var answers = [false; lot_length]
    for at in 0..script.size { answers[at] = suspect.rule().stands(script[..at + 1]) }
    answers
  })
}

// How many pairs of suspects would give the same answer at every moment.
fn confused_pairs(answers: [Answers]) -> Int {
  var alike = Map<Answers, Int>(), pairs = 0
  for row in answers {
    edit count = alike.get_or_insert(row, 0)
    pairs += count
    count += 1
  }

  pairs
}

// How many pairs of suspects would give different answers, added up over the moments.
fn disagreements(answers: [Answers]) -> Int {
  var total = 0
  for at in 0..lot_length {
    for_bid = answers.count(row => row[at])
    total += for_bid * (answers.size - for_bid)
  }

  total
}

// Changes one gesture, moves one, or starts afresh.
fn vary(script: [Habit], edit rng: Rng) -> List<Habit> {
  require script.size == lot_length
  claim result.size == lot_length

  var varied: List<Habit> = script.list()
  match rng.below(3) {
    0 => varied[rng.below(lot_length)] = any_habit(edit rng)
    1 => {
      moved = varied.remove(rng.below(lot_length))
      varied.insert(rng.below(lot_length), moved)
    }
    else => varied = List.filled_by(lot_length, _ => any_habit(edit rng))
  }

  varied
}

fn any_habit(edit rng: Rng) -> Habit { Habit.all[rng.below(Habit.all.size)] }
