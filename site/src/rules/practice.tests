import random
import ./book { Style }
import ./helpers { bids, habits }

const whole_book = book.entries(Style.all)

test "each rule's showcase tells it from the 87 others" {
  for secret in whole_book {
    script = showcase(secret)
    answers = bids(secret.rule(), script)
    expect whole_book.count(entry => bids(entry.rule(), script) == answers) == 1
  }
}

test "a showcase has a bid, and every signal that its rule can give" (
  secret: Entry,
  gestures: List<Habit>,
) {
  shown = secret.rule().signals(showcase(secret))
  expect shown.any(signal => signal.is_bid)
  expect secret.rule().signals(gestures).all(signal => shown.has(signal))
}

test "the first lot shows all that the showcase does" {
  var rng = random.new(1)
  for style in Style.all {
    secret = Entry { style, order: book.usual_order }
    script = plan(secret, whole_book, [], edit rng)
    shown = secret.rule().signals(script)
    expect secret.rule().signals(showcase(secret)).all(signal => shown.has(signal))
  }
}

// Thousands of scripts expose these rules, so the search has a choice.
test "the first lot confuses fewer suspects than most scripts that would do" {
  secret = Entry {
    style: each(:following, :delayed, :alternate, :covered),
    order: book.usual_order,
  }

  var rng = random.new(1), others = List<Int>()
  while others.size < 41 {
    script = List.filled_by(lot_length, _ => any_habit(edit rng))
    if exposes_all(script, secret, whole_book) {
      others.push(confused_pairs(answers_to(script, whole_book)))
    }
  }

  for _ in 0..5 {
    script = plan(secret, whole_book, [], edit rng)
    expect confused_pairs(answers_to(script, whole_book)) < others.sorted()[20]
  }
}

test "when a few suspects are left, a lot tells each of them from each other" (seed: u8) {
  var rng = random.new(seed)
  suspects = rng.sample(whole_book, 4)
  script = plan(suspects[0], suspects, Signal.all, edit rng)
  expect Set.of(suspects.map(suspect => bids(suspect.rule(), script))).size == 4
}

test "suspects are confused when they agree at every moment" {
  plain_rules = book.entries([:plain])
  expect confused_pairs(answers_to(habits("aaaa"), plain_rules)) == 3
  expect confused_pairs(answers_to(habits("abab"), plain_rules)) == 1
  expect confused_pairs(answers_to(habits("abca"), plain_rules)) == 0
}

test "an even split counts for more than a lopsided one" {
  expect disagreements(answers_to(habits("ab"), book.entries([:plain]))) == 1 * 3 + 1 * 3
  expect disagreements(answers_to(habits("ab"), book.entries([:plain, :following])))
    == 1 * 7 + 2 * 6
}

test "lots vary from one seed to the next" {
  secret = Entry { style: :delayed, order: book.usual_order }
  var scripts = Set<List<Habit>>()
  for seed in 0..10 {
    var rng = random.new(seed)
    scripts.add(plan(secret, book.entries([:plain, :delayed]), [], edit rng))
  }

  expect scripts.size == 10
}
