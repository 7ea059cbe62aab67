// Chooses what a collector does in a practice lot. Scripts are drawn at random, and one is kept
// only if it tells the collector's secret from every other rule that's still suspected.
import random { Rng }
import ./book { Entry, has_kind }
import ./signals { Habit, Rule, Signal }

// How many gestures each collector makes in a lot.
pub const lot_length = 8

// The best of this many scripts is played. A harder search would keep finding the same few, and a
// regular could read the secret from them. Of the 65,536 scripts, at most 24 have any one pattern,
// so no pattern is among these more than about 4 times in 100.
const proposal_count = 100

// If none of those will do, the next that will is played. For some rules that's only 1 script in
// 350, and even they get this far in less than one lot in a million.
const most_proposals = 5000

// Returns a script that separates the suspects. `shown` has the signals that practice has had.
pub fn plan(secret: Entry, suspects: [Entry], shown: [Signal], edit rng: Rng) -> List<Habit> {
  claim result.size == lot_length
  claim exposes_all(result, secret, suspects)

  // Whatever kind of signal the collector has, practice has shown it already or this script does.
  claim every signal: Signal {
    if has_kind(secret.style, signal) { shown.has(signal) or shows(result, secret.rule(), signal) }
  }

  prove every suspect in suspects {
    suspect.rule() == secret.rule() or separates(showcase(secret), secret.rule(), suspect.rule())
  } by {
    showcase_separates(secret, suspect)
  }

  prove every signal: Signal {
    if has_kind(secret.style, signal) { shows(showcase(secret), secret.rule(), signal) }
  } by {
    showcase_shows_every_kind(secret, signal)
  }

  var best = showcase(secret), best_merit: Merit? = none
  unshown = secret.rule().signals(best).filter(signal => not shown.has(signal))
  for drawn in 0..most_proposals {
    // However the search goes, the script in hand is always good enough to use.
    invariant best.size == lot_length and exposes_all(best, secret, suspects)
    invariant shows_all(best, secret.rule(), unshown)

    if drawn >= proposal_count and best_merit is not none { break }
    script = List.filled_by(lot_length, _ => any_habit(edit rng))
    if not shows_all(script, secret.rule(), unshown) { continue }
    if not exposes_all(script, secret, suspects) { continue }
    script_merit = merit(script, suspects)
    if best_merit is some(to_beat) and script_merit <= to_beat { continue }
    (best, best_merit) = (script, script_merit)
  }

  best
}

fn shows_all(script: [Habit], rule: Rule, signals: [Signal]) -> Bool {
  claim result == every signal in signals { shows(script, rule, signal) }

  made = rule.signals(script)
  signals.all(signal => made.has(signal))
}

// Whether each wrong suspect has a moment in the script at which a question would rule it out.
pub fn exposes_all(script: [Habit], secret: Entry, suspects: [Entry]) -> Bool {
  claim result == every suspect in suspects {
    suspect.rule() == secret.rule()
      or any made in 1..=script.size { differ(script, secret.rule(), suspect.rule(), made) }
  }

  suspects.all(
    suspect => suspect.rule() == secret.rule() or separates(script, secret.rule(), suspect.rule())
  )
}

fn separates(script: [Habit], one: Rule, other: Rule) -> Bool {
  claim result
    == any made in 1..=script.size { one.stands(script[..made]) != other.stands(script[..made]) }

  for made in 1..=script.size {
    if one.stands(script[..made]) != other.stands(script[..made]) { return true }
  }

  false
}

// A script that tells this rule from every other in the book, and shows every signal that it has.
// These were found by trying all scripts, and are played only if the search comes up empty.
fn showcase(secret: Entry) -> List<Habit> {
  (a, b, c, d) = (secret.order.first, secret.order.second, secret.order.third, secret.order.spare)
  match secret.style {
    :plain => [b, a, b, c, d, a, c, a]
    :following => [d, a, c, a, d, b, a, a]
    :delayed => [c, a, b, a, d, a, c, b]
    :alternate => [d, a, b, a, c, a, d, a]
    :armed => [b, d, a, c, d, b, a, b]
    :covered => [a, b, a, c, d, b, c, b]
    :cancellable => [d, b, d, a, c, b, a, b]
    :disguised => [c, a, b, a, d, a, c, b]
  }
}

// Naming the eight moments lets the prover work through every pair of rules.
proof fn showcase_separates(secret: Entry, other: Entry) {
  claim other.rule() == secret.rule() or separates(showcase(secret), secret.rule(), other.rule())

  script = showcase(secret)
  (one, two) = (secret.rule(), other.rule())
  prove one == two
    or differ(script, one, two, 1)
    or differ(script, one, two, 2)
    or differ(script, one, two, 3)
    or differ(script, one, two, 4)
    or differ(script, one, two, 5)
    or differ(script, one, two, 6)
    or differ(script, one, two, 7)
    or differ(script, one, two, 8)
}

spec fn differ(script: [Habit], one: Rule, other: Rule, made: Int) -> Bool {
  one.stands(script[..made]) != other.stands(script[..made])
}

pub spec fn shows(script: [Habit], rule: Rule, signal: Signal) -> Bool {
  any made in 1..=script.size { rule.signal(script[..made]) == signal }
}

proof fn showcase_shows_every_kind(secret: Entry, signal: Signal) {
  require has_kind(secret.style, signal)
  claim shows(showcase(secret), secret.rule(), signal)

  (script, rule) = (showcase(secret), secret.rule())
  prove rule.signal(script[..1]) == signal
    or rule.signal(script[..2]) == signal
    or rule.signal(script[..3]) == signal
    or rule.signal(script[..4]) == signal
    or rule.signal(script[..5]) == signal
    or rule.signal(script[..6]) == signal
    or rule.signal(script[..7]) == signal
    or rule.signal(script[..8]) == signal
}

// A script is better if it confuses fewer suspects, and then if they disagree more often, which
// makes a single question worth more.
type Merit = (Int, Int)

fn merit(script: [Habit], suspects: [Entry]) -> Merit {
  answers = answers_to(script, suspects)
  (-confused_pairs(answers), disagreements(answers))
}

// What one suspect would answer at each moment of a script.
type Answers = [Bool; lot_length]

fn answers_to(script: [Habit], suspects: [Entry]) -> List<Answers> {
  suspects.map(suspect => {
    var answers = [false; lot_length]
    for at in 0..script.size { answers[at] = suspect.rule().stands(script[..at + 1]) }
    answers
  })
}

// How many pairs of suspects would give the same answer at every moment.
fn confused_pairs(answers: [Answers]) -> Int {
  var alike = Map<Answers, Int>(), pairs = 0
  for row in answers {
    edit count = alike.get_or_insert(row, 0)
    pairs += count
    count += 1
  }

  pairs
}

// How many pairs of suspects would give different answers, added up over the moments.
fn disagreements(answers: [Answers]) -> Int {
  var total = 0
  for at in 0..lot_length {
    for_bid = answers.count(row => row[at])
    total += for_bid * (answers.size - for_bid)
  }

  total
}

fn any_habit(edit rng: Rng) -> Habit { Habit.all[rng.below(Habit.all.size)] }
